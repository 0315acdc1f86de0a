// Tells a client when their appointment is booked, moved, edited or cancelled. A letter is queued
// in the change that it reports, so neither is saved without the other.
import error
import json { Json }
import smtp
import time
import server/backend { Tx }
import server/jobs
import server/mail
import server/slots
import ../share/appointment { Appointment }
import ../share/clock { Minute, time_text }
import ../share/dates { date_text }
import ../share/money { Currency }
import ./access { Own }
import ./mail_settings { Mailer }
import ./state { Place, State, database }

pub type News = booked | moved(from_start: Minute) | changed(offer_ended: Bool) | cancelled

// Only a cancellation has a `cancelled_day`, and not one that an earlier release queued.
data Letter {
  to: Text,
  subject: Text,
  text: Text,
  says_offer_ended: Bool = false,
  cancelled_day: time.Date? = none,
}

Letter is Json { is_saved = true }

fn Letter.is_cancellation(self) -> Bool { @subject.ends_with(" is cancelled") }

fn Letter.cancels_on(self, date: time.Date) -> Bool {
  if @cancelled_day is some(day) { return day == date }
  @subject.ends_with(" on {date_text(date)} is cancelled")
}

data Letters {}

Letters is jobs.Queue {
  name = "client_letters"
  Value = Letter
}

// An address has at most one waiting letter about each appointment.
fn owner_for(id: Str, address: Str) -> Text { "{id} {address}" }

fn has_begun(db: State, now: Moment, place: Place, appointment: Appointment) -> Bool {
  appointment.start <= db.settings.elapsed(place.date, now)
}

// This replaces the letter about the appointment that's still waiting for its address, if any.
// Nothing is sent without an address, or about an appointment that has begun.
pub fn queue(db: State, edit tx: Tx, place: Place, id: Str, appointment: Appointment, news: News) {
  to = appointment.details.client_email else return
  Letters {}.remove_for(edit tx, owner_for(id, to))
  Letters {}.remove_for(edit tx, id)  // An earlier release queued its letters under the id alone.
  if has_begun(db, tx.now, place, appointment) { return }
  (subject, text) = wording(db, place, appointment, news)
  Letters {}.add(edit tx, owner_for(id, to), Letter {
    to,
    subject,
    text: "{text}\n\n{db.settings.name}",
    says_offer_ended: news is :changed(true),
    cancelled_day: if news is :cancelled { place.date } else { none },
  })
}

// Tells whoever is affected that the desk has edited `was` into `new`.
pub fn queue_edit(
  db: State,
  edit tx: Tx,
  place: Place,
  id: Str,
  was: Appointment,
  new: Appointment,
) {
  if new.details.client_email != was.details.client_email {
    queue(db, edit tx, place, id, was, :cancelled)
    queue(db, edit tx, place, id, new, :booked)
    return
  }

  to = new.details.client_email else return
  if new.details.has_same_terms(was.details) or has_begun(db, tx.now, place, new) { return }

  // If this replaces the news that their offer has ended, it has to give that too.
  waiting = Letters {}.first_for(tx, owner_for(id, to))
  offer_ended = was.offer is not none or waiting?.value.says_offer_ended == true
  queue(db, edit tx, place, id, new, :changed(offer_ended))
}

const call_for_offers = "\nCould you come at another time that day? Sign in with this address, and name the discount that you'd want for moving."
const end_of_offer = "\nThe offer to move that you made earlier has ended."

fn what_text(db: State, place: Place, appointment: Appointment) -> Text {
  "{appointment.details.treatment} with {db.therapist_name(place)}"
}

fn when_text(place: Place, appointment: Appointment) -> Text {
  "{time_text(appointment.start)} on {date_text(place.date)}"
}

fn wording(db: State, place: Place, appointment: Appointment, news: News) -> (Text, Text) {
  (what, when) = (what_text(db, place, appointment), when_text(place, appointment))
  terms = terms_text(appointment, db.settings.currency)
  match news {
    :booked => (
      "You're booked for {when}",
      "{what} is booked for {when}.{if db.therapist_has_left(place) { "" } else { call_for_offers }}",
    )
    :moved(from_start) => (
      "We've moved you to {when}",
      "{what} has moved from {time_text(from_start)} to {when}, as you offered.\n{terms}",
    )
    :changed(offer_ended) => (
      "Your appointment at {when} has changed",
      "You're now booked for {what} at {when}.\n{terms}{if offer_ended { end_of_offer } else { "" }}",
    )

    // The address may have been mistyped, so this gives only the day and the time.
    :cancelled =>
      ("Your appointment at {when} is cancelled", "Your appointment at {when} is cancelled.")
  }
}

// A move's letter and an edit's may each replace the other, so both give all of these.
fn terms_text(appointment: Appointment, currency: Currency) -> Text {
  Appointment { details, discount, .. } = appointment
  """
    It takes {details.minutes} minutes, and the price is {currency.text(details.price)}.
    You get {currency.text(discount)} off, and pay {currency.text(appointment.to_pay())}.
    """
}

// What a cancellation has to say is still booked, earliest first.
fn still_booked(db: State, now: Moment, letter: Letter) -> List<Own> {
  // It names nothing that's under another address, and leaves out nothing that's coming that day.
  claim every own: Own {
    result.has(own)
      == (access.is_under(db, letter.to, own)
        and letter.cancels_on(own.place.date)
        and own.appointment.start > db.settings.elapsed(own.place.date, now))
  }

  access.appointments_under(db, letter.to).filter(
    own => letter.cancels_on(own.place.date) and not has_begun(db, now, own.place, own.appointment)
  )
}

// The letter to send in place of a cancellation, if its address still has appointments that day.
fn with_still_booked(db: State, now: Moment, letter: Letter) -> Letter? {
  if not letter.is_cancellation() { return none }
  standing = still_booked(db, now, letter)
  day = date_text((try standing.first()).place.date)
  times =
    standing.map(it => "for {time_text(it.appointment.start)} with {db.therapist_name(it.place)}")
  Letter {
    ..letter,
    subject: "You're still booked on {day}, but one appointment is cancelled",
    text: "{letter.subject}.\nThat was a separate booking. You're still booked {times.join(", and ")}.\n\n{db.settings.name}",
  }
}

// Sends the letters until the server stops. account_mail.stet logs what's wrong with the settings.
pub fn send_letters() {
  (mailer, site_url) = (mail_settings.mailer(), mail_settings.site_url()) catch _ { return }

  // A letter that has left can't be replaced, so the next one waits for it, and arrives last.
  options = jobs.Options { max_concurrent_per_owner: 1 }
  Letters {}.run_calls(
    database,
    :one_peer,
    job => send_in_turn(mailer, site_url, job),
    options: options,
  )
}

// A cancellation is only true of the other appointments as it leaves, so their later news mustn't
// overtake it. A letter that can't have its turn soon makes way for other addresses' letters.
fn send_in_turn(mailer: Mailer, site_url: Href, job: jobs.Job<Letter>) {
  slots.run_when_free("mail to {job.value.to}", () => 1, 5s, () => send(mailer, site_url, job))
    else fail jobs.again_in(10s)
}

fn send(mailer: Mailer, site_url: Href, job: jobs.Job<Letter>) {
  // A mailbox may hide a second letter with the same key, so one that's written anew has none.
  (letter, key) = match with_still_booked(database.state().value, Clock.now(), job.value) {
    some(rewritten) => (rewritten, "")
    none => (copy job.value, copy job.idempotency_key)
  }

  address =
    smtp.Address.parse_international(letter.to) else fail jobs.give_up(error.other("bad address"))

  // A letter can be overtaken once it has left, so each points to the page, which is always right.
  link: Href = "{site_url}/appointments"
  message = smtp.Mail {
    sender: smtp.Mailbox { name: "", address: mailer.sender },
    to: [smtp.Mailbox { name: "", address }],
    subject: letter.subject,
    text: "{letter.text}\nYour current time and discount are always at {link}\n",
  }

  jobs.require_sent(mail.try_send_smtp(mailer.relay, key, message))
}

// ## Letters from the first two releases

// Those filed every letter under the studio, where later news couldn't replace it. This files each
// under its appointment, before any is sent.
pub fn refile_old_letters(db: State, edit tx: Tx) {
  var by_address = Map<Text, List<jobs.Job<Letter>>>()
  while Letters {}.first_for(tx, "studio") is some(job) {
    Letters {}.cancel(edit tx, job)
    by_address.get_or_insert(job.value.to, []).push(job)
  }

  for address, waiting in by_address {
    owned = access.appointments_under(db, address)
    for job in reverse waiting.sorted_by(it => it.added_at) {
      refile(db, edit tx, job.value, owned)
    }
  }
}

// An old letter has only its words to show what it's about. It's dropped if its address has nothing
// at the time that it gives, or if a later letter is waiting about that.
fn refile(db: State, edit tx: Tx, letter: Letter, owned: [Own]) {
  if letter.is_cancellation() { return Letters {}.add(edit tx, letter.to, letter) }

  at_that_time = owned.filter(it => letter.subject.ends_with(when_text(it.place, it.appointment)))
  named =
    at_that_time.filter(it => letter.text.starts_with("{what_text(db, it.place, it.appointment)} "))
  for Own { place, id, appointment, .. } in if named.is_empty() { at_that_time } else { named } {
    owner = owner_for(id, letter.to)
    if Letters {}.count_for(tx, owner) > 0 or Letters {}.count_for(tx, id) > 0 { continue }
    if named.size == 1 {
      Letters {}.add(edit tx, owner, letter)
    } else {
      queue(db, edit tx, place, id, appointment, :changed(false))
    }
  }
}
