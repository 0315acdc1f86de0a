// The moves behind an appointment's discount, oldest first.
import ../../share/clock { time_text }
import ../../share/history { Callers, Line }
import ../../share/money { Currency }

// Only the desk has `callers`.
pub view MoveHistory(history: [Line], currency: Currency, callers: Callers? = none) {
  if history.is_empty() { return }

  <ol class="history" aria-label="Moves">
    for position, line in history key position {
      <li>
        <span>
          "{time_text(line.from)} to {time_text(line.to)} "
          if line.is_earlier { <span class="badge">"Earlier"</span> " " }
        </span>
        <b>
          if line.discount > 0.00 { "{currency.text(line.discount)} off" } else { "Nothing off" }
        </b>
        if callers?.get(position) is some(caller) {
          <small>
            " Made room for {caller.name}'s {caller.treatment} at {time_text(caller.start)}"
          </small>
        }
      </li>
    }
  </ol>
}
