// What each letter to a client says.
import ../share/appointment { Appointment }
import ../share/clock { Minute, time_text }
import ../share/dates { date_text }
import ../share/money { Currency }
import ./access { Own }
import ./state { Place, State }

pub type News = booked | moved(from_start: Minute) | changed(offer_ended: Bool) | cancelled

pub data Wording { subject: Text, text: Text }

const call_for_offers = "\nCould you come at another time that day? Sign in with this address, and name the discount that you'd want for moving."
const end_of_offer = "\nThe offer to move that you made earlier has ended."

pub fn for_news(db: State, place: Place, appointment: Appointment, news: News) -> Wording {
  what = "{appointment.details.treatment} with {db.therapist_name(place)}"
  when = "{time_text(appointment.start)} on {date_text(place.date)}"
  terms = terms_text(appointment, db.settings.currency)
  (subject, text) = match news {
    :booked => (
      "You're booked for {when}",
      "{what} is booked for {when}.{if db.therapist_has_left(place) { "" } else { call_for_offers }}",
    )
    :moved(from_start) => (
      "We've moved you to {when}",
      "{what} has moved from {time_text(from_start)} to {when}, as you offered.\n{terms}",
    )
    :changed(offer_ended) => (
      "Your appointment at {when} has changed",
      "You're now booked for {what} at {when}.\n{terms}{if offer_ended { end_of_offer } else { "" }}",
    )

    // The address may have been mistyped, so this gives only the day and the time.
    :cancelled =>
      ("Your appointment at {when} is cancelled", "Your appointment at {when} is cancelled.")
  }

  Wording { subject, text: signed(db, text) }
}

// For a cancellation whose address still has appointments that day. It opens with the subject that
// the plain one would have had. With nothing `standing`, there's no more to say.
pub fn for_still_booked(db: State, plain_subject: Str, standing: [Own]) -> Wording? {
  day = date_text((try standing.first()).place.date)
  times =
    standing.map(it => "for {time_text(it.appointment.start)} with {db.therapist_name(it.place)}")
  Wording {
    subject: "You're still booked on {day}, but one appointment is cancelled",
    text: signed(
      db,
      "{plain_subject}.\nThat was a separate booking. You're still booked {times.join(", and ")}.",
    ),
  }
}

// A letter can be overtaken once it has left, so each points to the page, which is always right.
pub fn with_link(text: Str, site_url: Href) -> Text {
  link: Href = "{site_url}/appointments"
  "{text}\nYour current time and discount are always at {link}\n"
}

fn signed(db: State, text: Str) -> Text { "{text}\n\n{db.settings.name}" }

// A move's letter and an edit's may each replace the other, so both give all of these.
fn terms_text(appointment: Appointment, currency: Currency) -> Text {
  Appointment { details, discount, .. } = appointment
  """
    It takes {details.minutes} minutes, and the price is {currency.text(details.price)}.
    You get {currency.text(discount)} off, and pay {currency.text(appointment.to_pay())}.
    """
}
