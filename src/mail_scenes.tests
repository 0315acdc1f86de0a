// Changes two appointments at random while the mail relay comes and goes.
import calls { Seen }
import random
import time
import server/scenarios { Checkpoint, TestClient, checkpoint, set_peer, wait }
import ../share/clock { time_text }
import ../share/dates { date_text }
import ./account { joined }
import ./bookings { Booking }
import ./main { play }
import ./salon { Salon, accepting, offer_call, salon, tuesday }
import ./visits { Visit }

with scenarios

const names: List<Text> = ["ann", "bo"]

data Letter { to: Text, subject: Text }

// A day with at most one appointment. `news` is the only letter about it that's true now.
data Story { diary: Salon, news: Letter? = none, was_told: Bool = false }

fn Story.expect_news(edit self, booking: Booking, wording: fn(Str) -> Text) {
  when = "{time_text(booking.appointment.start)} on {date_text(booking.place.date)}"
  @news = booking.appointment.details.client_email.map(to => Letter { to, subject: wording(when) })
  @was_told = false
}

fn Story.book(edit self) {
  @diary.book("Ann", "12:00", 30)
  @expect_news(@diary.booking_of("Ann"), when => "You're booked for {when}")
}

fn Story.change_address(edit self, name: Text?) {
  was = @diary.booking_of("Ann").appointment
  address = name.map(it => "{it}@example.com")
  if was.has_moved() or was.details.client_email == address { return }
  @diary.change_address("Ann", address.map(it => it))
  @expect_news(@diary.booking_of("Ann"), when => "You're booked for {when}")
}

fn Story.move(edit self, clients: [TestClient]) {
  Booking { id, place, appointment } = @diary.booking_of("Ann")
  owner = names.find_where(name => appointment.is_for("{name}@example.com")) else return
  if appointment.has_moved() { return }
  clients[owner].send(offer_call(Visit { id, place, appointment }, ["09:00"], 5.00))
  @diary.desk.send(accepting(@diary.best_move("Ann")))
  @expect_news(@diary.booking_of("Ann"), when => "We've moved you to {when}")
}

fn Story.cancel(edit self) {
  booking = @diary.booking_of("Ann")
  @diary.desk.send(Server.bookings.cancel(Seen.of(booking)))
  @expect_news(booking, when => "Your appointment at {when} is cancelled")
}

fn Story.check_letters(edit self, since: Checkpoint) {
  for name in names {
    for sent in since.outgoing_calls("MAIL {name}@example.com") {
      letter = Letter { to: "{name}@example.com", subject: sent.header("subject") }
      if not letter.subject.contains(date_text(@diary.place.date)) { continue }
      expect letter == @news
      @was_told = true
    }
  }
}

test "every letter is true when it's sent, and the latest news always arrives" (seed: u32) {
  set_time_limit(3m)
  play(() => {
    (mia, clients) = (salon(), names.map(name => joined(name)))
    dates = [tuesday, time.Date { year: 2027, month: 3, day: 3 }]
    var rng = random.new(seed), stories = dates.map(date => Story { diary: mia.on(date) })
    set_peer("smtp", :down)
    for edit story in stories { story.book() }

    for _ in 0..12 {
      // A letter that's already on its way can't be called back, so none is during a change.
      set_peer("smtp", :down)
      since = checkpoint()
      edit story = stories[rng.below(2)]
      if not story.diary.lines().is_empty() {
        match rng.below(8) {
          0..=2 => story.change_address(copy names.get(rng.below(3)))
          3..=4 => story.move(clients)
          5 => story.cancel()
          else => {}
        }
      }

      set_peer("smtp", if rng.below(3) == 0 { :ok } else { :down })
      wait([5s, 1m, 15m][rng.below(3)])
      for edit each_story in stories { each_story.check_letters(since) }
    }

    since = checkpoint()
    set_peer("smtp", :ok)
    wait(30m)
    for edit story in stories {
      story.check_letters(since)
      expect story.was_told == (story.news is not none)
    }
  })
}
