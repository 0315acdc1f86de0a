import calls { Edit, Seen }
import server/scenarios { Checkpoint, checkpoint, set_peer, wait }
import ./account { joined }
import ./bookings
import ./diary { details_for }
import ./main { play }
import ./moves { with_offer }
import ./salon { accepting, monday, offer_times, salon }

with scenarios

// The first line of each mail that they've been sent.
fn letters_to(name: Str, since: Checkpoint) -> List<Text> {
  wait(20s)
  since.outgoing_calls("MAIL {name}@example.com").map(sent => Text(sent.body.lines()[0]))
}

test "a client who is moved is told their new time and what they'll pay, and nobody else is" {
  play(() => {
    (mia, _) = with_offer()
    wait(20s)
    since = checkpoint()
    mia.desk.send(accepting(mia.best_move("Ann")))
    expect letters_to("ann", since)
      == ["Half leg with Mia has moved from 12:00 to 09:00 on Tuesday 2 March, as you offered."]
    body = copy since.outgoing_calls("MAIL ann@example.com")[0].body
    expect body.contains("You get £5 off, and pay £25.")
    expect body.contains("https://app.example/appointments")
    expect letters_to("bo", since).is_empty()
  })
}

test "a booking, a corrected address and a cancellation are each mailed once" {
  play(() => {
    (mia, since) = (salon(), checkpoint())
    mia.book("Anm", "10:00", 30)
    id = mia.booking_of("Anm").id
    for (was, now) in [(("Anm", 30), ("Ann", 30)), (("Ann", 30), ("Ann", 45))] {
      change = Edit.of(details_for(was.0, was.1), details_for(now.0, now.1))
      _ = mia.desk.send(Server.bookings.correct(mia.place, id, change))
    }

    wait(20s)
    mia.desk.send(Server.bookings.cancel(Seen.of(mia.booking_of("Ann"))))
    expect letters_to("anm", since).size == 1
    expect letters_to("ann", since) == [
      "Half leg with Mia is booked for 10:00 on Tuesday 2 March.",
      "Half leg with Mia at 10:00 on Tuesday 2 March is cancelled.",
    ]
  })
}

test "an appointment that has already begun isn't mailed" {
  play(() => {
    (mia, since) = (salon(date: monday), checkpoint())
    mia.book("Ann", "09:00", 30)
    expect letters_to("ann", since).is_empty()
  })
}

test "a booking's letter that was held up doesn't follow the move's, with the old time" {
  play(() => {
    (mia, ann, since) = (salon(), joined("ann"), checkpoint())
    set_peer("smtp", :down)
    mia.book("Ann", "12:00", 30)
    offer_times(ann, ["09:00"], 5.00)
    wait(30m)
    set_peer("smtp", :ok)
    mia.desk.send(accepting(mia.best_move("Ann")))
    wait(30m)
    expect letters_to("ann", since)
      == ["Half leg with Mia has moved from 12:00 to 09:00 on Tuesday 2 March, as you offered."]
  })
}

test "a letter that's still waiting doesn't go to an address that has been corrected" {
  play(() => {
    (mia, since) = (salon(), checkpoint())
    set_peer("smtp", :down)
    mia.book("Anm", "12:00", 30)
    mia.change_address("Anm", each(some("ann@example.com"), none))
    wait(30m)
    set_peer("smtp", :ok)
    wait(30m)
    expect letters_to("anm", since).is_empty()
  })
}

test "a booking's letter asks for an offer, unless the therapist has been removed" {
  play(() => {
    (mia, since) = (salon(), checkpoint())
    mia.book("Anm", "12:00", 30)
    wait(20s)
    expect since.outgoing_calls("MAIL anm@example.com")[0].contains("name the discount")
    mia.remove_therapist()
    mia.change_address("Anm", "ann@example.com")
    expect letters_to("ann", since) == ["Half leg with Mia is booked for 12:00 on Tuesday 2 March."]
    expect not since.outgoing_calls("MAIL ann@example.com")[0].contains("name the discount")
  })
}
