// A therapist's shift as one thin bar, for comparing a day before and after a move.
import ../../share/clock { Span }
import ../../share/hours { Hours }

pub view DayBar(hours: Hours, others: [Span], moving: Span, largest: Span?) {
  <div
    class="day-bar"
    role="img"
    aria-label="Appointment {moving.text()}, largest free stretch {largest?.text() else "none"}"
  >
    if hours.break_time is some(taken) {
      <Part span={taken} shift={hours.shift} class="on-break"/>
    }
    for other in others key other.start { <Part span={other} shift={hours.shift} class="booked"/> }
    <Part span={moving} shift={hours.shift} class="moving"/>
    if largest is some(stretch) { <Part span={stretch} shift={hours.shift} class="free"/> }
  </div>
}

view Part(span: Span, shift: Span, ...div) {
  <div
    style.left="{percent(span.start - shift.start, shift)}%"
    style.width="{percent(span.minutes(), shift)}%"
    ...
  ></div>
}

fn percent(minutes: Int, shift: Span) -> F64 { F64(minutes) * 100.0 / F64(shift.minutes()) }
