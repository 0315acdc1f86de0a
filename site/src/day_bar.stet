// A therapist's shift as one thin bar, for comparing a day before and after a move or a way.
import ../../share/clock { Span }
import ../../share/hours { Hours }

pub view DayBar(hours: Hours, others: [Span], moving: Span, largest: Span?) {
  <Bar
    hours={hours}
    others={others}
    moving={[moving]}
    aria-label="Appointment {moving.text()}, largest free stretch {largest?.text() else "none"}"
  >
    if largest is some(stretch) { <Part span={stretch} shift={hours.shift} class="free"/> }
  </Bar>
}

// The same for a way to fit a caller in.
pub view WayBar(hours: Hours, others: [Span], moving: [Span], caller: Span? = none, ...div) {
  <Bar hours={hours} others={others} moving={moving} ...>
    if caller is some(taken) { <Part span={taken} shift={hours.shift} class="caller"/> }
  </Bar>
}

view Bar(hours: Hours, others: [Span], moving: [Span], children: view(), ...div) {
  <div class="day-bar" role="img" ...>
    if hours.break_time is some(taken) {
      <Part span={taken} shift={hours.shift} class="on-break"/>
    }
    for other in others key other.start { <Part span={other} shift={hours.shift} class="booked"/> }
    for mover in moving key mover.start { <Part span={mover} shift={hours.shift} class="moving"/> }
    children()
  </div>
}

view Part(span: Span, shift: Span, ...div) {
  <div
    style.left="{percent(span.start - shift.start, shift)}%"
    style.width="{percent(span.minutes(), shift)}%"
    ...
  ></div>
}

fn percent(minutes: Int, shift: Span) -> F64 { F64(minutes) * 100.0 / F64(shift.minutes()) }
