// The fields for a day's working hours.
import editing { Draft }
import ../../share/clock { Minute, Span, minutes_in_day, quarter_hour, time_text }

const usual_break = Span { start: 13 * 60, end: 13 * 60 + 30 }

pub view HoursFields(edit shift: Draft<Span>, edit break_time: Draft<Span?>) {
  <div class="field-row">
    <TimeSelect label="Starts" minute={edit @shift.start}/>
    <TimeSelect label="Finishes" minute={edit @shift.end}/>
  </div>
  <label>
    <input
      type="checkbox"
      checked={edit @break_time}
      on.change={if checked and @break_time.value() is none { @break_time.set(usual_break) }}
    />
    "Takes a break"
  </label>
  if @break_time.is_on() {
    <div class="field-row">
      <TimeSelect label="Break starts" minute={edit @break_time.start}/>
      <TimeSelect label="Break ends" minute={edit @break_time.end}/>
    </div>
  }
}

view TimeSelect(label: Str, edit minute: Draft<Minute>) {
  <div>
    <label>
      {label}
      <select value={edit @minute}>
        for choice in 0..=minutes_in_day by quarter_hour {
          <option value={choice}>{time_text(choice)}</option>
        }
      </select>
    </label>
  </div>
}
