// One client's suggested move: what it gains, what it costs, and the button that accepts it.
import calls
import icons { Icon }
import widgets/dialog
import widgets/toasts
import ../../share/clock { Minute, length_text, time_text }
import ../../share/money { Currency, Money }
import ../../src/board { Column }
import ../../src/moves
import ../../src/suggestions { Move, RuledOut, Suggestion, TriedOffer }
import ./day_bar { DayBar }
import ./preview

pub view MoveCard(tried: TriedOffer, column: Column, currency: Currency) {
  var picked: Minute? = none
  live appointment = tried.booking.appointment
  live name = @appointment.details.client_name

  chosen = tried.suggestions.first_where(it => it.move.start == @picked)
    else tried.suggestions.first()
    else return

  <div
    class="card move"
    role="group"
    aria-label="{@name}'s move"
    on.pointerenter={preview.show(tried.booking.id, chosen.move.start)}
    on.focusin={preview.show(tried.booking.id, chosen.move.start)}
    on.pointerleave={preview.hide()}
    on.focusout={preview.hide()}
  >
    <header>
      <div>
        <h3>{@name}</h3>
        <p class="muted">"{@appointment.details.treatment} with {column.therapist}"</p>
      </div>
      <strong class="gain">"+{length_text(chosen.move.gain)}"</strong>
    </header>
    <div class="times">
      <b>{time_text(@appointment.start)}</b>
      <Icon name={icons.arrow_right}/>
      if tried.suggestions.size == 1 {
        <b>{time_text(chosen.move.start)}</b>
      } else {
        <select
          aria-label="New time for {@name}"
          value={chosen.move.start}
          on.change={
            @picked = value
            preview.show(tried.booking.id, value)
          }
        >
          for other in tried.suggestions key other.move.start {
            <option value={other.move.start}>
              "{time_text(other.move.start)} (+{length_text(other.move.gain)})"
            </option>
          }
        </select>
      }
    </div>
    <Comparison suggestion={chosen} column={column}/>
    if chosen.makes_room_for is some(treatment) {
      <p class="room">
        <Icon name={icons.sparkles}/>
        "Makes room for {treatment.name} ({currency.text(treatment.price)})"
      </p>
    }
    <footer>
      <AcceptButton key={chosen.move.start} move={chosen.move} currency={currency}/>
      <small class="muted rate">"{currency.text(per_hour(chosen.move))} per hour gained"</small>
    </footer>
    if not tried.ruled_out.is_empty() {
      <details>
        <summary>"Times that wouldn't help"</summary>
        <RuledOutList ruled_out={tried.ruled_out}/>
      </details>
    }
  </div>
}

// The therapist's day as it is and as it would be, each with its largest free stretch.
view Comparison(suggestion: Suggestion, column: Column) {
  live booking = suggestion.move.booking
  live others = column.bookings.filter(it => it.id != @booking.id).map(it => it.appointment.span())
  live landing = @booking.appointment.span_from(suggestion.move.start)

  hours = column.hours else return

  <dl class="comparison">
    <dt>"Now"</dt>
    <dd>
      <DayBar
        hours={hours}
        others={@others}
        moving={@booking.appointment.span()}
        largest={column.largest}
      />
    </dd>
    <dd class="length">{length_text(column.largest?.minutes() else 0)}</dd>
    <dt>"After"</dt>
    <dd><DayBar hours={hours} others={@others} moving={@landing} largest={suggestion.stretch}/></dd>
    <dd class="length better">{length_text(suggestion.stretch.minutes())}</dd>
  </dl>
}

// A move can't be undone, since the client no longer offers their old time. So this asks first.
view AcceptButton(move: Move, currency: Currency) {
  live decision = calls.deciding_on(move)
  live appointment = move.booking.appointment
  live name = @appointment.details.client_name
  live discount = currency.text(@appointment.asked())

  <button
    class="primary"
    aria-label="Accept for {@discount}, and move {@name}"
    on.click={
      times = "from {time_text(@appointment.start)} to {time_text(move.start)}"
      done = "{@name} is moved {times}."
      detail = "They get {@discount} off, and we'll email them. This can't be undone unless they offer again."
      if await dialog.confirm("Move {@name} {times}?", detail: detail, accept: "Move") {
        await Server.moves.accept(@decision.seen)
        toasts.show(done, kind: :success)
      }
    }
  >
    "Accept for {@discount}"
  </button>
}

pub view RuledOutList(ruled_out: [RuledOut]) {
  <ul class="ruled-out">
    for group in ruled_out key group.reason {
      <li><b>{group.starts.map(time_text).join(", ")}</b> " {group.reason}"</li>
    }
  </ul>
}

// To the nearest penny. A suggested move always gains at least a minute.
fn per_hour(move: Move) -> Money {
  Money.units((move.booking.appointment.asked().units * 60 + move.gain / 2) / move.gain)
}
