// Tells a client when they're booked, moved or cancelled. A letter is queued in the change that it
// reports, so neither is saved without the other.
import error
import json { Json }
import smtp
import server/backend { Tx }
import server/jobs
import server/mail
import ../share/appointment { Appointment }
import ../share/clock { Minute, time_text }
import ../share/dates { date_text }
import ./mail_settings { Mailer }
import ./state { Place, State, database }

pub type News = booked | moved(from_start: Minute) | cancelled

data Letter { to: Text, subject: Text, text: Text }

Letter is Json { is_saved = true }

data Letters {}

Letters is jobs.Queue {
  name = "client_letters"
  Value = Letter
}

// This replaces any letter about the appointment that's still waiting, since that has the old time
// or address. Nothing is sent without an address, or about an appointment that has begun.
pub fn queue(db: State, edit tx: Tx, place: Place, id: Str, appointment: Appointment, news: News) {
  Letters {}.remove_for(edit tx, id)
  to = appointment.details.client_email else return
  if appointment.start <= db.settings.elapsed(place.date, tx.now) { return }
  (subject, text) = wording(db, place, appointment, news)
  Letters {}.add(edit tx, id, Letter { to, subject, text: "{text}\n\n{db.settings.name}" })
}

const call_for_offers = "\nCould you come at another time that day? Sign in with this address, and name the discount that you'd want for moving."

fn wording(db: State, place: Place, appointment: Appointment, news: News) -> (Text, Text) {
  what = "{appointment.details.treatment} with {db.therapist_name(place)}"
  when = "{time_text(appointment.start)} on {date_text(place.date)}"
  currency = db.settings.currency
  match news {
    :booked => (
      "You're booked for {when}",
      "{what} is booked for {when}.{if db.therapist_has_left(place) { "" } else { call_for_offers }}",
    )
    :moved(from_start) => (
      "We've moved you to {when}",
      "{what} has moved from {time_text(from_start)} to {when}, as you offered.\nYou get {currency.text(appointment.discount)} off, and pay {currency.text(appointment.to_pay())}.",
    )
    :cancelled => ("Your appointment at {when} is cancelled", "{what} at {when} is cancelled.")
  }
}

// Sends the letters until the server stops. account_mail.stet logs what's wrong with the settings.
pub fn send_letters() {
  (mailer, site_url) = (mail_settings.mailer(), mail_settings.site_url()) catch _ { return }
  Letters {}.run_calls(database, :one_peer, job => send(mailer, site_url, job))
}

fn send(mailer: Mailer, site_url: Href, job: jobs.Job<Letter>) {
  address = smtp.Address.parse_international(job.value.to)
    else fail jobs.give_up(error.other("bad address"))

  // A letter can be overtaken once it has left, so each points to the page, which is always right.
  link: Href = "{site_url}/appointments"
  message = smtp.Mail {
    sender: smtp.Mailbox { name: "", address: mailer.sender },
    to: [smtp.Mailbox { name: "", address }],
    subject: job.value.subject,
    text: "{job.value.text}\nYour current time and discount are always at {link}\n",
  }

  jobs.require_sent(mail.try_send_smtp(mailer.relay, job.idempotency_key, message))
}
