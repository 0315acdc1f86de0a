// Sends the letters that client_mail.stet has queued.
import error
import smtp
import time
import server/jobs { Queue }
import server/mail
import server/slots
import ./access { Own }
import ./client_mail { Letter, Letters, has_begun }
import ./letter_wording { Wording }
import ./mail_settings { Mailer }
import ./old_letters
import ./state { State, database }

// Sends the letters until the server stops. account_mail.stet logs what's wrong with the settings.
pub fn send_letters() {
  (mailer, site_url) = (mail_settings.mailer(), mail_settings.site_url()) catch _ { return }

  // A letter that has left can't be replaced, so the next one waits for it, and arrives last.
  options = jobs.Options { max_concurrent_per_owner: 1 }
  Letters {}.run_calls(
    database,
    :one_peer,
    job => send_in_turn(mailer, site_url, job),
    options: options,
  )
}

// A cancellation is only true of the other appointments as it leaves, so their later news mustn't
// overtake it. A letter that can't have its turn soon makes way for other addresses' letters.
fn send_in_turn(mailer: Mailer, site_url: Href, job: jobs.Job<Letter>) {
  slots.run_when_free("mail to {job.value.to}", () => 1, 5s, () => send(mailer, site_url, job))
    else fail jobs.again_in(10s)
}

fn send(mailer: Mailer, site_url: Href, job: jobs.Job<Letter>) {
  letter = job.value

  // A mailbox may hide a second letter with the same key, so one that's written anew has none.
  (wording, key) = match rewritten(database.state().value, Clock.now(), letter) {
    some(anew) => (anew, "")
    none => (Wording { subject: letter.subject, text: letter.text }, copy job.idempotency_key)
  }

  address =
    smtp.Address.parse_international(letter.to) else fail jobs.give_up(error.other("bad address"))
  message = smtp.Mail {
    sender: smtp.Mailbox { name: "", address: mailer.sender },
    to: [smtp.Mailbox { name: "", address }],
    subject: wording.subject,
    text: letter_wording.with_link(wording.text, site_url),
  }

  jobs.require_sent(mail.try_send_smtp(mailer.relay, key, message))
}

// What to send in place of a cancellation, if its address still has appointments that day.
fn rewritten(db: State, now: Moment, letter: Letter) -> Wording? {
  standing = match letter.cancelled_day {
    some(day) => still_booked(db, now, letter.to, day)
    none => old_letters.still_booked(db, now, letter)
  }

  letter_wording.for_still_booked(db, letter.subject, standing)
}

// Earliest first.
fn still_booked(db: State, now: Moment, address: Str, day: time.Date) -> List<Own> {
  // It names nothing that's under another address, and leaves out nothing that's coming that day.
  claim every own: Own {
    result.has(own)
      == (access.is_under(db, address, own)
        and own.place.date == day
        and own.appointment.start > db.settings.elapsed(day, now))
  }

  access.appointments_under(db, address)
    .filter(own => own.place.date == day and not has_begun(db, now, own.place, own.appointment))
}
