// Changes two appointments at random while the mail relay comes and goes.
import random { Rng }
import server/scenarios { Checkpoint, TestClient, checkpoint, set_peer, wait }
import ../share/appointment { Appointment }
import ../share/clock { time_text }
import ../share/dates { date_text }
import ../share/money { Money }
import ./bookings { Booking }
import ./helpers/mailbox { wait_for_retries }
import ./helpers/salon { Salon, offer_call, salon }
import ./helpers/samples { tuesday, wednesday }
import ./helpers/users { joined }
import ./main { play }
import ./visits { Visit }

with scenarios

const names: List<Text> = ["ann", "bo"]

// The only letter that's true now for one address. Its text has everything in `says`.
data News { subject: Text, says: List<Text>, is_offer_ended: Bool = false, was_told: Bool = false }

// A day with at most one appointment, and the news for each address that it has had.
data Story { diary: Salon, news: Map<Text, News> = Map() }

fn Story.booking(self) -> Booking { copy @diary.column().bookings[0] }

fn when(booking: Booking) -> Text {
  "{time_text(booking.appointment.start)} on {date_text(booking.place.date)}"
}

fn Story.expect_news(edit self, booking: Booking, news: News) {
  if booking.appointment.details.client_email is some(address) { @news[address] = news }
}

fn booked(booking: Booking) -> News {
  says: List<Text> = ["{booking.appointment.details.treatment} with Mia"]
  News { subject: "You're booked for {when(booking)}", says }
}

fn cancelled(booking: Booking) -> News {
  News { subject: "Your appointment at {when(booking)} is cancelled", says: [] }
}

fn in_full(booking: Booking) -> List<Text> {
  Appointment { details, discount, .. } = booking.appointment
  (price, off) = (details.price.units / 100, discount.units / 100)
  [
    "{details.treatment} with Mia",
    when(booking),
    "{details.minutes} minutes",
    "price is £{price}.",
    "£{off} off",
    "pay £{price - off}.",
  ]
}

fn Story.book(edit self) {
  @diary.book("Ann", "12:00", 30)
  @expect_news(@booking(), booked(@booking()))
}

// Changes any of the details at once, or none.
fn Story.correct(edit self, edit rng: Rng) {
  was = @booking()
  var details = copy was.appointment.details
  if rng.below(2) == 0 { details.client_name = "Client {rng.below(9)}" }
  if rng.below(4) == 0 { details.treatment = "Wax {rng.below(9)}" }
  if rng.below(4) == 0 { details.minutes = 20 + rng.below(40) }
  if rng.below(4) == 0 { details.price = Money.units(100 * (20 + rng.below(40))) }
  if rng.below(2) == 0 and not was.appointment.is_moved_or_discounted() {
    details.client_email = names.get(rng.below(3)).map(name => "{name}@example.com")
  }

  earlier = was.appointment.details
  @diary.correct(earlier.client_name, _ => copy details)
  now = @booking()
  if details.client_email != earlier.client_email {
    @expect_news(was, cancelled(was))
    @expect_news(now, booked(now))
  } else if (details.treatment, details.minutes, details.price)
      != (earlier.treatment, earlier.minutes, earlier.price) {
    last = @news.get(details.client_email else return) else panic("they were booked")
    @expect_news(now, News {
      subject: "Your appointment at {when(now)} has changed",
      says: in_full(now),
      is_offer_ended: was.appointment.offer is not none
        or (last.is_offer_ended and not last.was_told),
    })
  }
}

fn Story.offer(self, clients: [TestClient]) {
  Booking { id, place, appointment } = @booking()
  owner = names.find_where(name => appointment.is_for("{name}@example.com")) else return
  start = if appointment.is_moved_or_discounted() { "16:00" } else { "09:00" }
  clients[owner].send(offer_call(Visit { id, place, appointment }, [start], 5.00))
}

fn Story.move(edit self) {
  if not @diary.accept_any() { return }
  now = @booking()
  @expect_news(now, News { subject: "We've moved you to {when(now)}", says: in_full(now) })
}

fn Story.cancel(edit self) {
  booking = @booking()
  @diary.cancel(booking.appointment.details.client_name)
  @expect_news(booking, cancelled(booking))
}

fn Story.check_letters(edit self, since: Checkpoint) {
  for address in names.map(name => "{name}@example.com") {
    for sent in since.outgoing_calls("MAIL {address}") {
      if not sent.header("subject").contains(date_text(@diary.place.date)) { continue }
      news = copy @news.get(address) else panic("it was never booked under {address}")
      expect sent.header("subject") == news.subject
      expect news.says.all(part => sent.body.contains(part))
      expect sent.body.contains("has ended") == news.is_offer_ended

      // The appointment may be someone else's by now.
      expect not ["Ann", "Client"].any(name => sent.body.contains(name))
      if news.says.is_empty() {
        expect not ["Half leg", "Wax", "Mia", "£"].any(part => sent.body.contains(part))
      }

      @news[address].was_told = true
    }
  }
}

test "every letter is true when it's sent, and the latest news always arrives" (seed: u32) {
  set_time_limit(3m)
  play(() => {
    (mia, clients) = (salon(), names.map(name => joined(name)))
    dates = [tuesday, wednesday]
    var rng = random.new(seed), stories = dates.map(date => Story { diary: mia.on(date) })
    set_peer("smtp", :down)
    for edit story in stories { story.book() }

    for _ in 0..16 {
      // A letter that's already on its way can't be called back, so none is during a change.
      set_peer("smtp", :down)
      since = checkpoint()
      edit story = stories[rng.below(2)]
      if not story.diary.lines().is_empty() {
        if rng.below(2) == 0 { story.offer(clients) }
        match rng.below(12) {
          0..=6 => story.correct(edit rng)
          7..=9 => story.move()
          10 => story.cancel()
          else => {}
        }
      }

      set_peer("smtp", if rng.below(3) == 0 { :ok } else { :down })
      wait([5s, 1m, 15m][rng.below(3)])
      for edit each_story in stories { each_story.check_letters(since) }
    }

    since = checkpoint()
    set_peer("smtp", :ok)
    wait_for_retries()
    for edit story in stories {
      story.check_letters(since)
      expect story.news.all((_, news) => news.was_told)
    }
  })
}
