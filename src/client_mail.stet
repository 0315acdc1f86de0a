// Queues a letter when a client's appointment is booked, moved, edited or cancelled. That's done in
// the change that it reports, so neither is saved without the other. letter_wording.stet words the
// letters, and letter_sending.stet sends them.
import json { Json }
import time
import server/backend { Tx }
import server/jobs
import ../share/appointment { Appointment }
import ./letter_wording { News, Wording }
import ./old_letters
import ./state { Place, State }

// A cancellation is a letter that has a `cancelled_day`.
pub data Letter {
  to: Text,
  subject: Text,
  text: Text,
  says_offer_ended: Bool = false,
  cancelled_day: time.Date? = none,
}

pub Letter is Json { is_saved = true }

pub data Letters {}

pub Letters is jobs.Queue {
  name = "client_letters"
  Value = Letter
}

// An address has at most one waiting letter about each appointment.
pub fn owner_for(id: Str, address: Str) -> Text { "{id} {address}" }

pub fn has_begun(db: State, now: Moment, place: Place, appointment: Appointment) -> Bool {
  appointment.start <= db.settings.elapsed(place.date, now)
}

// This replaces the letter about the appointment that's still waiting for its address, if any.
// Nothing is sent without an address, or about an appointment that has begun.
pub fn queue(db: State, edit tx: Tx, place: Place, id: Str, appointment: Appointment, news: News) {
  to = appointment.details.client_email else return
  Letters {}.remove_for(edit tx, owner_for(id, to))
  old_letters.drop_any_about(edit tx, id)
  if has_begun(db, tx.now, place, appointment) { return }
  Wording { subject, text } = letter_wording.for_news(db, place, appointment, news)
  Letters {}.add(edit tx, owner_for(id, to), Letter {
    to,
    subject,
    text,
    says_offer_ended: news is :changed(true),
    cancelled_day: if news is :cancelled { place.date } else { none },
  })
}

// Tells whoever is affected that the desk has edited `was` into `new`.
pub fn queue_edit(
  db: State,
  edit tx: Tx,
  place: Place,
  id: Str,
  was: Appointment,
  new: Appointment,
) {
  if new.details.client_email != was.details.client_email {
    queue(db, edit tx, place, id, was, :cancelled)
    queue(db, edit tx, place, id, new, :booked)
    return
  }

  to = new.details.client_email else return
  if new.details.has_same_terms(was.details) or has_begun(db, tx.now, place, new) { return }

  // If this replaces the news that their offer has ended, it has to give that too.
  waiting = Letters {}.first_for(tx, owner_for(id, to))
  offer_ended = was.offer is not none or waiting?.value.says_offer_ended == true
  queue(db, edit tx, place, id, new, :changed(offer_ended))
}
