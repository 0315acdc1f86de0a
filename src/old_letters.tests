import codec
import json { Json }
import random
import server/rules
import server/saved_state
import server/scenarios { Checkpoint, OutgoingCall, checkpoint, set_peer, wait }
import ../share/appointment { Details }
import ./helpers/days { mia_alone, mia_and_eve, with_flexible_bo, works_only }
import ./helpers/last_letters { change_at_random, check_last_letter, client_names, standing_for }
import ./helpers/mailbox {
  cancelled_but_booked, end_outage, last_to, letters_to, once_mailed, wait_for_retries,
}
import ./helpers/salon { offer_times, salon }
import ./helpers/samples { wednesday }
import ./helpers/upgrades { upgrade }
import ./helpers/users { joined }
import ./main { play_beside }
import ./state { database }

with scenarios

// ## Letters that were filed under the appointment's id

fn queue_under_the_id_alone(_name: Str) -> u8 {
  id = Env.get("ID") else panic("the scene gives one")
  with saved_state.Store = database.open(state.store_options) {
    database.change(rules.no_caller(), (_, tx) => {
      Letters {}.add(edit tx, id, Letter {
        to: "bo@example.com",
        subject: "Booked",
        text: "Old news",
      })
    })
  } catch e {
    panic("{e}")
  }

  0
}

test "a letter that an earlier release left waiting is replaced too" {
  play_beside(queue_under_the_id_alone, () => {
    ((mia, _), since) = (with_flexible_bo(), checkpoint())
    set_peer("smtp", :down)
    upgrade("ID={mia.booking_of("Bo").id}")
    is_edited = each(true, false)
    mia.correct("Bo", was => if is_edited {
      Details { ..was, price: 45.00 }
    } else {
      Details { ..was, client_name: "Beau" }
    })

    end_outage()
    expect letters_to("bo", since) == [
      if is_edited {
        "You're now booked for Legs with Mia at 12:00 on Tuesday 2 March."
      } else {
        "Old news"
      },
    ]
  })
}

// ## Letters from the first two releases

data OldLetter { to: Text, subject: Text, text: Text }

OldLetter is Json

fn queue_under_the_studio(_name: Str) -> u8 {
  bytes = codec.from_hex(Env.get("LETTERS") else "") else panic("the scene gives them")
  with saved_state.Store = database.open(state.store_options) {
    for OldLetter { to, subject, text } in json.decode<List<OldLetter>>(bytes) {
      letter = Letter { to, subject, text: "{text}\n\nYour studio" }
      database.change(rules.no_caller(), (_, tx) => Letters {}.add(edit tx, "studio", letter))
    }
  } catch e {
    panic("{e}")
  }

  0
}

fn play_with_old_letters(scene: fn()) { play_beside(queue_under_the_studio, scene) }

// Starts this release with these letters waiting, and the relay defers each once more.
fn upgrade_with(letters: List<OldLetter>) -> Checkpoint {
  since = once_mailed()
  set_peer("smtp", :status(451), optional: true)
  upgrade("LETTERS={codec.hex(json.encode(letters))}")
  wait(5s)
  set_peer("smtp", :ok)
  since
}

fn old_booking(name: Str, start: Str, therapist: Str = "Mia") -> OldLetter {
  OldLetter {
    to: "{name}@example.com",
    subject: "You're booked for {start} on Tuesday 2 March",
    text: "Half leg with {therapist} is booked for {start} on Tuesday 2 March.",
  }
}

fn OldLetter.whole(self) -> Text { "{@subject}\n{@text}" }

test "a first release's letter doesn't follow a move, and another client's still arrives" {
  play_with_old_letters(() => {
    ((mia, _), ann) = (mia_and_eve(), joined("ann"))
    since = upgrade_with([old_booking("ann", "10:00"), old_booking("bo", "11:30")])
    offer_times(ann, ["09:00"], 5.00)
    mia.accept("Ann")
    expect last_to("ann", since).starts_with("We've moved you to 09:00")
    expect last_to("bo", since) == old_booking("bo", "11:30").whole()
  })
}

test "an earlier release's cancellation says what's still booked, and otherwise keeps its words" {
  play_with_old_letters(() => {
    (mia, is_rebooked) = (salon(), each(true, false))
    cancelled = OldLetter {
      to: "ann@example.com",
      subject: "Your appointment at 10:00 on Tuesday 2 March is cancelled",
      text: "Half leg with Eve at 10:00 on Tuesday 2 March is cancelled.",
    }

    mia.on(wednesday).book("Ann", "10:00", 30)
    since = upgrade_with([cancelled])
    if is_rebooked { mia.book("Ann", "10:00", 30) }
    expect last_to("ann", since)
      == if is_rebooked { cancelled_but_booked("10:00 with Mia") } else { cancelled.whole() }
  })
}

test "an old letter goes by its therapist too, and gives way to one that's true" {
  play_with_old_letters(() => {
    (_, eve) = mia_and_eve()
    eve.book("Ann", "10:00", 30)
    since = upgrade_with([
      old_booking("ann", "10:00"),
      old_booking("ann", "10:00", "Eve"),
      old_booking("ann", "11:30"),
      old_booking("bo", "11:30", "Zoe"),
    ])

    eve.correct("Ann", was => Details { ..was, price: 45.00 })
    wait_for_retries()
    expect letters_to("ann", since).sorted() == [
      "Half leg with Mia is booked for 10:00 on Tuesday 2 March.",
      "You're now booked for Half leg with Eve at 10:00 on Tuesday 2 March.",
    ]
    expect letters_to("bo", since)
      == ["You're now booked for Half leg with Mia at 11:30 on Tuesday 2 March."]
  })
}

test "an old letter doesn't displace a later one that's waiting" {
  play_with_old_letters(() => {
    (mia, _) = mia_and_eve()
    set_peer("smtp", :down)
    mia.correct("Ann", was => Details { ..was, price: 45.00 })
    since = upgrade_with([old_booking("ann", "10:00")])
    expect last_to("ann", since).contains("£45") and letters_to("ann", since).size == 1
  })
}

// What the first two releases would have queued in place of this. They didn't mail edits.
fn as_first_sent(name: Str, sent: OutgoingCall) -> OldLetter? {
  (subject, text) = (sent.header("subject"), sent.body.lines()[0])
  if subject.ends_with("has changed") { return none }
  to = "{name}@example.com"
  OldLetter {
    to,
    subject: text.strip_suffix(" is cancelled.").map(it => "{it} is cancelled") else subject,
    text,
  }
}

test "each client's last letter agrees with the diaries, whichever old ones were waiting" (
  seed: u32,
  all_wait: Bool,
) {
  set_time_limit(1m)
  play_with_old_letters(() => {
    clients = client_names.map(name => joined(name))
    (diaries, at_first) = ([mia_alone(), works_only("Eve", :tuesday, "13:00")], checkpoint())
    var rng = random.new(seed), waiting = List<OldLetter>()
    for step in 0..10 {
      change_at_random(diaries[rng.below(2)], clients, "No. {step}", edit rng)
      wait(2s)
    }

    for name in client_names {
      for sent in at_first.outgoing_calls("MAIL {name}@example.com") {
        if all_wait or rng.below(2) == 0 { waiting.push(as_first_sent(name, sent) else continue) }
      }
    }

    since = upgrade_with(waiting)
    for step in 0..rng.below(4) {
      change_at_random(diaries[rng.below(2)], clients, "New {step}", edit rng)
    }

    wait_for_retries()
    for name in client_names {
      letters = since.outgoing_calls("MAIL {name}@example.com")
      if letters.last() is some(last) {
        check_last_letter(name, diaries, last.header("subject"), last.body)
      }

      // Nobody goes untold.
      for standing in standing_for(name, diaries) {
        expect not all_wait
          or letters.any(it => it.body.contains(standing[..5]) and it.body.contains(standing[5..]))
      }
    }
  })
}
