// The fields for a day's working hours.
import editing { Draft }
import ../../share/clock { Minute, Span, minutes_in_day, quarter_hour, time_text }
import ../../share/hours { Hours }

const usual_break = Span { start: 13 * 60, end: 13 * 60 + 30 }

pub view HoursFields(edit hours: Draft<Hours>) {
  <div class="field-row">
    <TimeSelect label="Starts" minute={edit @hours.shift.start}/>
    <TimeSelect label="Finishes" minute={edit @hours.shift.end}/>
  </div>
  <label>
    <input
      type="checkbox"
      checked={edit @hours.break_time}
      on.change={
        if checked and @hours.break_time.value() is none { @hours.break_time.set(usual_break) }
      }
    />
    "Takes a break"
  </label>
  if @hours.break_time.is_on() {
    <div class="field-row">
      <TimeSelect label="Break starts" minute={edit @hours.break_time.start}/>
      <TimeSelect label="Break ends" minute={edit @hours.break_time.end}/>
    </div>
  }
}

view TimeSelect(label: Str, edit minute: Draft<Minute>) {
  <div>
    <label>
      {label}
      <select value={edit @minute}>
        for choice in 0..=minutes_in_day by quarter_hour {
          <option value={choice}>{time_text(choice)}</option>
        }
      </select>
    </label>
  </div>
}
