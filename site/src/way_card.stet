// The ways to fit a caller into one therapist's day.
import ../../share/clock { Minute, Span, time_text }
import ../../share/dates { date_text }
import ../../share/money { Amount, Currency }
import ../../share/way { Step, Way }
import ../../src/fitting { Group }
import ./day_bar { WayBar }

pub view WayCard(group: Group, price: Amount, currency: Currency, on.choose: Way) {
  var picked: Minute? = none
  live name = "{group.therapist} on {date_text(group.place.date)}"

  way = group.ways.first_where(it => it.span.start == @picked) else group.ways.first() else return

  <div class="card way" role="group" aria-label={@name}>
    <header>
      <div>
        <h3>{date_text(group.place.date)}</h3>
        <p class="muted">"with {group.therapist}"</p>
      </div>
      if group.ways.size == 1 {
        <b class="start">{time_text(way.span.start)}</b>
      } else {
        <select
          class="start"
          aria-label="Start with {@name}"
          value={way.span.start}
          on.change={@picked = value}
        >
          for other in group.ways key other.span.start {
            <option value={other.span.start}>
              "{time_text(other.span.start)} ({cost_text(other, currency)})"
            </option>
          }
        </select>
      }
    </header>
    <WayDetails group={group} way={way} price={price} currency={currency}/>
    <footer>
      <button
        aria-label="Choose {time_text(way.span.start)} with {@name}"
        on.click={on.choose(way)}
      >
        "Choose {time_text(way.span.start)}"
      </button>
    </footer>
  </div>
}

fn cost_text(way: Way, currency: Currency) -> Text {
  if way.moves is :no_move { "no move" } else { currency.text(way.moves.cost()) }
}

// Who would move, the day before and after, and what's left of the price.
pub view WayDetails(group: Group, way: Way, price: Amount, currency: Currency) {
  live steps = way.moves.steps()
  live leaving = @steps.map(it => it.mover.span)
  live landing = @steps.map(it => it.landing())
  live others = group.booked.filter(it => not @leaving.has(it))

  <ul class="steps">
    if @steps.is_empty() { <li class="muted">"Nobody moves."</li> }
    for Step { mover, to } in @steps key mover.id {
      <li>
        <b>{mover.name}</b>
        " moves from {time_text(mover.span.start)} to {time_text(to)}, for {currency.text(mover.discount)} off."
      </li>
    }
  </ul>
  <dl class="days">
    <dt>"Now"</dt>
    <dd>
      <WayBar
        hours={group.hours}
        others={@others}
        moving={@leaving}
        aria-label="Booked {spans_text(group.booked)}"
      />
    </dd>
    <dt>"After"</dt>
    <dd>
      <WayBar
        hours={group.hours}
        others={@others}
        moving={@landing}
        caller={way.span}
        aria-label="The caller has {way.span.text()}. Also booked {spans_text(@others + @landing)}"
      />
      <div class="ends" aria-hidden="true">
        <span>{time_text(group.hours.shift.start)}</span>
        <b>"Caller {way.span.text()}"</b>
        <span>{time_text(group.hours.shift.end)}</span>
      </div>
    </dd>
  </dl>
  <p class="cost">
    "Costs {currency.text(way.moves.cost())}, which leaves "
    <b>{currency.text(price - way.moves.cost())}</b>
    " of {currency.text(price)}."
  </p>
}

fn spans_text(spans: [Span]) -> Text {
  if spans.is_empty() { return "for nobody" }
  spans.sorted_by(it => it.start).map(it => it.text()).join(", ")
}
