// What a client is left believing by her last letter about a day.
import random
import server/scenarios { Checkpoint, PeerResponse, checkpoint, set_peer, wait }
import ./helpers/days { mia_and_eve }
import ./helpers/last_letters { change_at_random, check_last_letter, client_names }
import ./helpers/mailbox {
  cancelled_but_booked, end_outage, last_to, ten_is_cancelled, wait_for_mail, wait_for_retries,
  whole_letters_to,
}
import ./helpers/salon { Salon, offer_times }
import ./helpers/samples { tuesday }
import ./helpers/users { joined }
import ./main { play }
import ./state { Profile }

with scenarios

// The relay defers the letter that this change sends.
fn deferred_once(change: fn()) {
  set_peer("smtp", :status(450))
  change()
  wait(5s)
  set_peer("smtp", :ok)
}

test "a cancellation says what's still booked that day, until nothing is" {
  play(() => {
    ((mia, eve), since) = (mia_and_eve(), checkpoint())
    eve.book("Ann", "10:00", 30)
    mia.cancel("Ann")
    expect last_to("ann", since) == cancelled_but_booked("10:00 with Eve")
    eve.cancel("Ann")
    expect last_to("ann", since) == "{ten_is_cancelled}\n{ten_is_cancelled}."
  })
}

test "a cancellation that's deferred past a move gives the new time" {
  play(() => {
    ((mia, eve), ann, since) = (mia_and_eve(), joined("ann"), checkpoint())
    eve.book("Ann", "10:00", 30)
    wait_for_mail()
    deferred_once(() => mia.cancel("Ann"))
    offer_times(ann, ["09:00"], 5.00)
    eve.accept("Ann")
    expect last_to("ann", since) == cancelled_but_booked("09:00 with Eve")
  })
}

test "a cancellation that's deferred past a new booking gives that booking" {
  play(() => {
    ((mia, _), since) = (mia_and_eve(), checkpoint())
    deferred_once(() => mia.cancel("Ann"))
    mia.book("Ann", "10:00", 30)
    expect last_to("ann", since) == cancelled_but_booked("10:00 with Mia")
  })
}

test "a new booking's letter waits for a cancellation that's slow on its way" {
  play(() => {
    ((mia, eve), since) = (mia_and_eve(), checkpoint())
    set_peer("smtp", :slow(30s))
    mia.cancel("Ann")
    wait(1s)
    set_peer("smtp", :ok)
    eve.book("Ann", "10:00", 30)
    eve.book("Cy", "12:00", 30)
    expect whole_letters_to("ann", since).size == 1
    expect since.outgoing_calls("MAIL cy@example.com").size == 1
    expect last_to("ann", since).contains("Half leg with Eve is booked for 10:00")
  })
}

test "a cancellation lists each coming appointment that day, and no other" {
  play(() => {
    ((mia, eve), since) = (mia_and_eve(), checkpoint())
    eve.book("Ann", "12:00", 30)
    eve.book("Ann", "09:00", 30)
    eve.book("Ann", "09:45", 30)
    mia.book("Ann", "11:00", 30)
    eve.on(tuesday.plus_days(7) else never).book("Ann", "10:30", 30)
    wait(24h + 15m)
    if each(true, false) { mia.cancel("Ann") } else { mia.change_address("Ann", "cy@example.com") }
    expect last_to("ann", since)
      == cancelled_but_booked("09:45 with Eve, and for 11:00 with Mia, and for 12:00 with Eve")
  })
}

// Ann also has 11:00 with Eve, and has been told. The relay has gone down since.
fn booked_twice_in_outage() -> (Salon, Salon) {
  (mia, eve) = mia_and_eve()
  eve.book("Ann", "11:00", 30)
  wait_for_mail()
  set_peer("smtp", :down)
  (mia, eve)
}

test "a cancellation that waited gives the name that a therapist has as it's sent" {
  play(() => {
    ((mia, eve), since) = (booked_twice_in_outage(), checkpoint())
    mia.cancel("Ann")
    eve.change_week(was => Profile { ..was, name: "Evie" })
    end_outage()
    expect whole_letters_to("ann", since) == [cancelled_but_booked("11:00 with Evie")]
  })
}

test "two cancellations that waited don't call each other's appointment still booked" {
  play(() => {
    ((mia, eve), since) = (booked_twice_in_outage(), checkpoint())
    mia.cancel("Ann")
    eve.cancel("Ann")
    end_outage()
    subjects =
      ["10:00", "11:00"].map(it => "Your appointment at {it} on Tuesday 2 March is cancelled")
    expect whole_letters_to("ann", since).sorted() == subjects.map(it => "{it}\n{it}.")
  })
}

// ## Random days

data Arrival { at: Int, id: Text, subject: Text, text: Text }

// A slow letter arrives when the relay confirms it or hangs up, and a mailbox hides an id that it
// has seen.
fn deliver(edit inbox: List<Arrival>, name: Str, since: Checkpoint, relay: PeerResponse) {
  if relay is :down {
    for edit earlier in inbox { earlier.at = min(earlier.at, scenarios.now()) }
  }

  for sent in since.outgoing_calls("MAIL {name}@example.com") {
    id = sent.header("message-id")
    if inbox.any(it => it.id == id) { continue }
    at = sent.at + if relay is :slow(delay) { delay.ms() } else { 0 }
    inbox.push(Arrival { at, id, subject: sent.header("subject"), text: sent.body })
  }
}

test "once mail is through, each client's last letter agrees with the diaries" (seed: u32) {
  set_time_limit(1m)
  play(() => {
    ((mia, eve), clients) = (mia_and_eve(), client_names.map(name => joined(name)))
    (diaries, relays) = ([mia, eve], [PeerResponse.ok, :status(450), :slow(40s), :drop, :down])
    var rng = random.new(seed), inboxes = client_names.map(_ => List<Arrival>())
    for step in 1..=24 {
      (since, is_settling) = (checkpoint(), step % 6 == 0)
      relay = if is_settling { :ok } else { relays[rng.below(relays.size)] }
      set_peer("smtp", relay, optional: true)
      if not is_settling {
        change_at_random(diaries[rng.below(2)], clients, "No. {step}", edit rng)
      }

      if is_settling { wait_for_retries() } else { wait(2s) }
      for i, name in client_names {
        deliver(edit inboxes[i], name, since, relay)
        if is_settling and inboxes[i].sorted_by(it => it.at).last() is some(last) {
          check_last_letter(name, diaries, last.subject, last.text)
        }
      }
    }
  })
}
