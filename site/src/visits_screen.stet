// A client's appointments.
import calls
import icons { Icon }
import time
import ../../share/clock { time_text }
import ../../share/dates { date_text, relative_text }
import ../../share/money { Currency, Money }
import ../../src/visits { ListedVisit }
import ./layout { Shell }
import ./move_history { MoveHistory }
import ./offer_dialog { OfferDialog }

view VisitsScreen() at "/appointments" in Shell {
  live mine = await Server.visits.mine()
  live upcoming = @mine.visits.filter(it => not it.is_over)
  live earlier = @mine.visits.filter(it => it.is_over).reversed()
  live saved = @mine.visits.sum(it => it.visit.appointment.discount.units)

  <title>"Your appointments"</title>
  <div class="visits stack">
    <hgroup>
      <h1>"Your appointments"</h1>
      <p>
        "At {@mine.studio}."
        if @saved > 0 {
          " Being flexible has saved you {@mine.currency.text(Money.units(@saved))}."
        }
      </p>
    </hgroup>
    if @upcoming.is_empty() {
      <p class="empty">
        "You have nothing coming up. When you book, give the studio {@mine.email}, and your appointment will appear here."
      </p>
    }
    for listed in @upcoming key listed.visit.id {
      <VisitCard listed={listed} today={@mine.today} currency={@mine.currency}/>
    }
    if not @earlier.is_empty() {
      <h2>"Earlier"</h2>
      <ul class="list earlier">
        for listed in @earlier key listed.visit.id {
          <EarlierRow listed={listed} currency={@mine.currency}/>
        }
      </ul>
    }
  </div>
}

view VisitCard(listed: ListedVisit, today: time.Date, currency: Currency) {
  live appointment = listed.visit.appointment
  live date = listed.visit.place.date

  <div
    class="card visit"
    role="group"
    aria-label="{date_text(@date)}, {time_text(@appointment.start)}"
  >
    <div class="summary">
      <div>
        <p class="muted">"{date_text(@date)} · {relative_text(@date, today)}"</p>
        <h2>{@appointment.span().text()}</h2>
        <p>"{@appointment.details.treatment} with {listed.therapist}"</p>
      </div>
      <p class="price">
        if @appointment.discount > 0.00 {
          <del class="muted">{currency.text(@appointment.details.price)}</del>
        }
        <b>{currency.text(@appointment.to_pay())}</b>
      </p>
    </div>
    if @appointment.has_recorded_moves() {
      <div class="earned">
        <p class="moved">
          <Icon name={icons.circle_check}/>
          "First booked for {time_text(@appointment.booked_start)}. You get {currency.text(@appointment.discount)} off for moving."
        </p>
        <MoveHistory history={@appointment.history} currency={currency}/>
      </div>
    }
    <OfferSection listed={listed} currency={currency}/>
  </div>
}

view OfferSection(listed: ListedVisit, currency: Currency) {
  live appointment = listed.visit.appointment
  live decision = calls.deciding_on(listed.visit)
  live is_open = not listed.on_offer.is_empty()
  var is_editing = false

  <div class="offer" class.open={@is_open}>
    if not listed.takes_offers {
      <p class="muted">"This appointment can't be moved here."</p>
    } else if @is_open {
      <div>
        <p><b>"You'd move for {currency.text(@appointment.asked())} off"</b></p>
        <ul class="offered">
          for start in listed.on_offer { <li>{time_text(start)}</li> }
        </ul>
        <small>"Come at {time_text(@appointment.start)} unless we move you."</small>
      </div>
      <div class="row">
        <button on.click={@is_editing = true}>"Change offer"</button>
        <button class="ghost" on.click={await Server.visits.withdraw(@decision.seen)}>
          "Withdraw"
        </button>
      </div>
    } else if listed.choices.is_empty() {
      <p class="muted">"This time is settled. See you then!"</p>
    } else {
      <p class="muted">
        if @appointment.offer is none {
          "Could you come at another time that day? Name your discount."
        } else {
          "The times that you offered have run out."
        }
      </p>
      <button class="primary" on.click={@is_editing = true}>"Offer to move"</button>
    }
  </div>
  if @is_editing {
    <OfferDialog listed={listed} currency={currency} on.close={@is_editing = false}/>
  }
}

view EarlierRow(listed: ListedVisit, currency: Currency) {
  live appointment = listed.visit.appointment
  live date = listed.visit.place.date

  <li>
    <div>
      "{@appointment.details.treatment} with {listed.therapist}"
      <small>"{date_text(@date)} {@date.year}, {time_text(@appointment.start)}"</small>
    </div>
    if @appointment.discount > 0.00 {
      <span class="badge success">"{currency.text(@appointment.discount)} off"</span>
    }
    <span class="number">{currency.text(@appointment.to_pay())}</span>
    <MoveHistory history={@appointment.history} currency={currency}/>
  </li>
}
