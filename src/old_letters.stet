// Deals with the letters that earlier releases may have left waiting. Today's letters need none of
// this. It reads the words that those releases wrote, so don't reword it along with today's.
import time
import server/backend { Tx }
import server/jobs { Queue }
import ../share/clock { time_text }
import ../share/dates { date_text }
import ./access { Own }
import ./client_mail { Letter, Letters, has_begun, owner_for }
import ./state { State }

// ## Cancellations from before `cancelled_day` (saved/0007)
// Only the subject shows that a letter is one, and it gives the day without a year.

fn is_cancellation(letter: Letter) -> Bool { letter.subject.ends_with(" is cancelled") }

fn cancels_on(letter: Letter, date: time.Date) -> Bool {
  letter.subject.ends_with(" on {date_text(date)} is cancelled")
}

// What such a cancellation has to say is still booked, earliest first. Any other letter has
// nothing.
pub fn still_booked(db: State, now: Moment, letter: Letter) -> List<Own> {
  // It names nothing that's under another address, and leaves out nothing that's coming that day.
  claim every own: Own {
    result.has(own)
      == (is_cancellation(letter)
        and access.is_under(db, letter.to, own)
        and cancels_on(letter, own.place.date)
        and own.appointment.start > db.settings.elapsed(own.place.date, now))
  }

  if not is_cancellation(letter) { return [] }
  access.appointments_under(db, letter.to).filter(
    own => cancels_on(letter, own.place.date) and not has_begun(db, now, own.place, own.appointment)
  )
}

// ## Letters that were filed under the appointment's id, with no address

// Later news of the appointment replaces one.
pub fn drop_any_about(edit tx: Tx, id: Str) { Letters {}.remove_for(edit tx, id) }

fn is_any_about(tx: Tx, id: Str) -> Bool { Letters {}.count_for(tx, id) > 0 }

// ## Letters from the first two releases (up to ffc8412)

// Those filed every letter under the studio, where later news couldn't replace it. This files each
// under its appointment, before any is sent.
pub fn refile_all(db: State, edit tx: Tx) {
  var by_address = Map<Text, List<jobs.Job<Letter>>>()
  while Letters {}.first_for(tx, "studio") is some(job) {
    Letters {}.cancel(edit tx, job)
    by_address.get_or_insert(job.value.to, []).push(job)
  }

  for address, waiting in by_address {
    owned = access.appointments_under(db, address)
    for job in reverse waiting.sorted_by(it => it.added_at) {
      refile(db, edit tx, job.value, owned)
    }
  }
}

// An old letter has only its words to show what it's about. It's dropped if its address has nothing
// at the time that it gives, or if a later letter is waiting about that. If the treatment and the
// therapist don't match just one appointment, each that it may be about gets a new letter instead.
fn refile(db: State, edit tx: Tx, letter: Letter, owned: [Own]) {
  if is_cancellation(letter) { return Letters {}.add(edit tx, letter.to, letter) }

  at_that_time = owned.filter(own => gives_time_of(letter, own))
  named = at_that_time.filter(own => gives_treatment_and_therapist_of(db, letter, own))
  for Own { place, id, appointment, .. } in if named.is_empty() { at_that_time } else { named } {
    owner = owner_for(id, letter.to)
    if Letters {}.count_for(tx, owner) > 0 or is_any_about(tx, id) { continue }
    if named.size == 1 {
      Letters {}.add(edit tx, owner, letter)
    } else {
      client_mail.queue(db, edit tx, place, id, appointment, :changed(false))
    }
  }
}

fn gives_time_of(letter: Letter, own: Own) -> Bool {
  letter.subject.ends_with("{time_text(own.appointment.start)} on {date_text(own.place.date)}")
}

fn gives_treatment_and_therapist_of(db: State, letter: Letter, own: Own) -> Bool {
  letter.text.starts_with(
    "{own.appointment.details.treatment} with {db.therapist_name(own.place)} "
  )
}
