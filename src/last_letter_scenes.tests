// What a client is left believing by her last letter about a day.
import random { Rng }
import time
import server/scenarios {
  Checkpoint, OutgoingCall, PeerResponse, TestClient, checkpoint, set_peer, wait,
}
import ../share/appointment { Details }
import ../share/clock { time_text }
import ./bookings { Booking }
import ./client_mail {
  OldLetter, end_outage, play_with_old_letters, upgrade_with, whole_letters_to,
}
import ./helpers/days { mia_alone, works_only }
import ./helpers/salon { Salon, offer_call, offer_times }
import ./helpers/samples { details_for, tuesday }
import ./helpers/users { joined }
import ./main { play }
import ./state { Profile }
import ./visits { Visit }

with scenarios

// Mia has Ann at 10:00 and Bo at 11:30, and both have been told. Eve has nobody.
pub fn mia_and_eve() -> (Salon, Salon) {
  (mia, eve) = (mia_alone(), works_only("Eve", :tuesday, "13:00"))
  mia.book("Ann", "10:00", 30)
  mia.book("Bo", "11:30", 30)
  wait(20s)
  (mia, eve)
}

// Her last letter, once all mail is through.
pub fn last_to(name: Str, since: Checkpoint) -> Text {
  wait(30m)
  whole_letters_to(name, since).last() else panic("they've had no letter")
}

const ten_is_cancelled = "Your appointment at 10:00 on Tuesday 2 March is cancelled"

pub fn cancelled_but_booked(standing: Str) -> Text {
  """
    You're still booked on Tuesday 2 March, but one appointment is cancelled
    {ten_is_cancelled}.
    That was a separate booking. You're still booked for {standing}.
    """
}

// The relay defers the letter that this change sends.
fn deferred_once(change: fn()) {
  set_peer("smtp", :status(450))
  change()
  wait(5s)
  set_peer("smtp", :ok)
}

test "a cancellation says what's still booked that day, until nothing is" {
  play(() => {
    ((mia, eve), since) = (mia_and_eve(), checkpoint())
    eve.book("Ann", "10:00", 30)
    mia.cancel("Ann")
    expect last_to("ann", since) == cancelled_but_booked("10:00 with Eve")
    eve.cancel("Ann")
    expect last_to("ann", since) == "{ten_is_cancelled}\n{ten_is_cancelled}."
  })
}

test "a cancellation that's deferred past a move gives the new time" {
  play(() => {
    ((mia, eve), ann, since) = (mia_and_eve(), joined("ann"), checkpoint())
    eve.book("Ann", "10:00", 30)
    wait(20s)
    deferred_once(() => mia.cancel("Ann"))
    offer_times(ann, ["09:00"], 5.00)
    eve.accept("Ann")
    expect last_to("ann", since) == cancelled_but_booked("09:00 with Eve")
  })
}

test "a cancellation that's deferred past a new booking gives that booking" {
  play(() => {
    ((mia, _), since) = (mia_and_eve(), checkpoint())
    deferred_once(() => mia.cancel("Ann"))
    mia.book("Ann", "10:00", 30)
    expect last_to("ann", since) == cancelled_but_booked("10:00 with Mia")
  })
}

test "a new booking's letter waits for a cancellation that's slow on its way" {
  play(() => {
    ((mia, eve), since) = (mia_and_eve(), checkpoint())
    set_peer("smtp", :slow(30s))
    mia.cancel("Ann")
    wait(1s)
    set_peer("smtp", :ok)
    eve.book("Ann", "10:00", 30)
    eve.book("Cy", "12:00", 30)
    expect whole_letters_to("ann", since).size == 1
    expect since.outgoing_calls("MAIL cy@example.com").size == 1
    expect last_to("ann", since).contains("Half leg with Eve is booked for 10:00")
  })
}

test "a cancellation lists each coming appointment that day, and no other" {
  play(() => {
    ((mia, eve), since) = (mia_and_eve(), checkpoint())
    eve.book("Ann", "12:00", 30)
    eve.book("Ann", "09:00", 30)
    eve.book("Ann", "09:45", 30)
    mia.book("Ann", "11:00", 30)
    eve.on(tuesday.plus_days(7) else never).book("Ann", "10:30", 30)
    wait(24h + 15m)
    if each(true, false) { mia.cancel("Ann") } else { mia.change_address("Ann", "cy@example.com") }
    expect last_to("ann", since)
      == cancelled_but_booked("09:45 with Eve, and for 11:00 with Mia, and for 12:00 with Eve")
  })
}

// Ann also has 11:00 with Eve, and has been told. The relay has gone down since.
fn booked_twice_in_outage() -> (Salon, Salon) {
  (mia, eve) = mia_and_eve()
  eve.book("Ann", "11:00", 30)
  wait(20s)
  set_peer("smtp", :down)
  (mia, eve)
}

test "a cancellation that waited gives the name that a therapist has as it's sent" {
  play(() => {
    ((mia, eve), since) = (booked_twice_in_outage(), checkpoint())
    mia.cancel("Ann")
    eve.change_week(was => Profile { ..was, name: "Evie" })
    end_outage()
    expect whole_letters_to("ann", since) == [cancelled_but_booked("11:00 with Evie")]
  })
}

test "two cancellations that waited don't call each other's appointment still booked" {
  play(() => {
    ((mia, eve), since) = (booked_twice_in_outage(), checkpoint())
    mia.cancel("Ann")
    eve.cancel("Ann")
    end_outage()
    subjects =
      ["10:00", "11:00"].map(it => "Your appointment at {it} on Tuesday 2 March is cancelled")
    expect whole_letters_to("ann", since).sorted() == subjects.map(it => "{it}\n{it}.")
  })
}

// ## Random days

data Arrival { at: Int, id: Text, subject: Text, text: Text }

// A slow letter arrives when the relay confirms it or hangs up, and a mailbox hides an id that it
// has seen.
fn deliver(edit inbox: List<Arrival>, name: Str, since: Checkpoint, relay: PeerResponse) {
  if relay is :down {
    for edit earlier in inbox { earlier.at = min(earlier.at, scenarios.now()) }
  }

  for sent in since.outgoing_calls("MAIL {name}@example.com") {
    id = sent.header("message-id")
    if inbox.any(it => it.id == id) { continue }
    at = sent.at + if relay is :slow(delay) { delay.ms() } else { 0 }
    inbox.push(Arrival { at, id, subject: sent.header("subject"), text: sent.body })
  }
}

// As in "10:00 with Eve".
fn standing_for(name: Str, diaries: [Salon]) -> List<Text> {
  diaries.map(it => it.column()).flat_map(column => {
    own = column.bookings.filter(it => it.appointment.is_for("{name}@example.com"))
    own.map(it => "{time_text(it.appointment.start)} with {column.therapist}")
  })
}

fn check_last_letter(name: Str, diaries: [Salon], subject: Str, text: Str) {
  standing = standing_for(name, diaries)
  if not subject.contains("cancelled") {
    expect standing.any(it => subject.contains(it[..5]) and text.contains(it[5..]))
    return
  }

  expect subject.contains("still booked") == not standing.is_empty()
  expect standing.all(it => text.contains(it))
  expect text.split_text(" with ").list().size == standing.size + 1
}

const names: List<Text> = ["ann", "bo"]

// Books, cancels, hands on, edits or moves an appointment. The client's name tells them apart.
fn change_at_random(diary: Salon, clients: [TestClient], label: Str, edit rng: Rng) {
  (bookings, address) = (diary.column().bookings, "{names[rng.below(2)]}@example.com")
  start = time_text(540 + 60 * rng.below(4))
  Booking { id, place, appointment } = bookings.get(rng.below(bookings.size + 1)) else {
    details = Details { ..details_for("Ann", 30), client_name: label, client_email: address }
    of_day = time.TimeOfDay.parse(start) else never
    _ = diary.desk.post_call(Server.bookings.add(diary.place, of_day, details))
    return
  }

  name = appointment.details.client_name
  match rng.below(6) {
    0..=2 => diary.cancel(name)
    3 => if not appointment.has_moved() { diary.change_address(name, address) }
    4 => diary.correct(name, was => Details { ..was, price: was.price + 1.00 })
    else => {
      offer = offer_call(Visit { id, place, appointment }, ["09:15", "12:30"], 1.00)
      for client in clients { _ = client.post_call(offer) }
      _ = diary.accept_any()
    }
  }
}

test "once mail is through, each client's last letter agrees with the diaries" (seed: u32) {
  set_time_limit(1m)
  play(() => {
    ((mia, eve), clients) = (mia_and_eve(), names.map(name => joined(name)))
    (diaries, relays) = ([mia, eve], [PeerResponse.ok, :status(450), :slow(40s), :drop, :down])
    var rng = random.new(seed), inboxes = names.map(_ => List<Arrival>())
    for step in 1..=24 {
      (since, is_settling) = (checkpoint(), step % 6 == 0)
      relay = if is_settling { :ok } else { relays[rng.below(relays.size)] }
      set_peer("smtp", relay, optional: true)
      if not is_settling {
        change_at_random(diaries[rng.below(2)], clients, "No. {step}", edit rng)
      }

      wait(if is_settling { 30m } else { 2s })
      for i, name in names {
        deliver(edit inboxes[i], name, since, relay)
        if is_settling and inboxes[i].sorted_by(it => it.at).last() is some(last) {
          check_last_letter(name, diaries, last.subject, last.text)
        }
      }
    }
  })
}

// What the first two releases would have queued in place of this. They didn't mail edits.
fn as_first_sent(name: Str, sent: OutgoingCall) -> OldLetter? {
  (subject, text) = (sent.header("subject"), sent.body.lines()[0])
  if subject.ends_with("has changed") { return none }
  to = "{name}@example.com"
  OldLetter {
    to,
    subject: text.strip_suffix(" is cancelled.").map(it => "{it} is cancelled") else subject,
    text,
  }
}

test "the same holds whichever letters the first two releases left waiting" (
  seed: u32,
  all_wait: Bool,
) {
  set_time_limit(1m)
  play_with_old_letters(() => {
    clients = names.map(name => joined(name))
    (diaries, at_first) = ([mia_alone(), works_only("Eve", :tuesday, "13:00")], checkpoint())
    var rng = random.new(seed), waiting = List<OldLetter>()
    for step in 0..10 {
      change_at_random(diaries[rng.below(2)], clients, "No. {step}", edit rng)
      wait(2s)
    }

    for name in names {
      for sent in at_first.outgoing_calls("MAIL {name}@example.com") {
        if all_wait or rng.below(2) == 0 { waiting.push(as_first_sent(name, sent) else continue) }
      }
    }

    since = upgrade_with(waiting)
    for step in 0..rng.below(4) {
      change_at_random(diaries[rng.below(2)], clients, "New {step}", edit rng)
    }

    wait(30m)
    for name in names {
      letters = since.outgoing_calls("MAIL {name}@example.com")
      if letters.last() is some(last) {
        check_last_letter(name, diaries, last.header("subject"), last.body)
      }

      // Nobody goes untold.
      for standing in standing_for(name, diaries) {
        expect not all_wait
          or letters.any(it => it.body.contains(standing[..5]) and it.body.contains(standing[5..]))
      }
    }
  })
}
