import calls { Edit }
import server/scenarios { checkpoint, set_peer, wait }
import ../share/appointment { Details }
import ./bookings
import ./helpers/days { with_flexible_bo, with_offer }
import ./helpers/mailbox {
  end_outage, letters_to, once_mailed, wait_for_mail, wait_for_retries, whole_letters_to,
}
import ./helpers/salon { Salon, offer_times, salon }
import ./helpers/samples { details_for, monday }
import ./helpers/users { joined }
import ./main { play }

with scenarios

test "a client who is moved is told their new time and what they'll pay, and nobody else is" {
  play(() => {
    (mia, _) = with_offer()
    since = once_mailed()
    mia.accept("Ann")
    expect letters_to("ann", since)
      == ["Half leg with Mia has moved from 12:00 to 09:00 on Tuesday 2 March, as you offered."]
    body = copy since.outgoing_calls("MAIL ann@example.com")[0].body
    expect body.contains("You get £5 off, and pay £25.")
    expect body.contains("https://app.example/appointments")
    expect letters_to("bo", since).is_empty()
  })
}

test "a booking, a corrected address, a new length and a cancellation are each mailed once" {
  play(() => {
    (mia, since) = (salon(), checkpoint())
    mia.book("Anm", "10:00", 30)
    id = mia.booking_of("Anm").id
    wait_for_mail()
    for (was, now) in [(("Anm", 30), ("Ann", 30)), (("Ann", 30), ("Ann", 45))] {
      change = Edit.of(details_for(was.0, was.1), details_for(now.0, now.1))
      _ = mia.desk.send(Server.bookings.correct(mia.place, id, change))
      wait_for_mail()
    }

    mia.cancel("Ann")
    expect letters_to("anm", since) == [
      "Half leg with Mia is booked for 10:00 on Tuesday 2 March.",
      "Your appointment at 10:00 on Tuesday 2 March is cancelled.",
    ]
    expect letters_to("ann", since) == [
      "Half leg with Mia is booked for 10:00 on Tuesday 2 March.",
      "You're now booked for Half leg with Mia at 10:00 on Tuesday 2 March.",
      "Your appointment at 10:00 on Tuesday 2 March is cancelled.",
    ]
  })
}

test "an appointment that has already begun isn't mailed" {
  play(() => {
    (mia, since) = (salon(date: monday), checkpoint())
    mia.book("Ann", "09:00", 30)
    expect letters_to("ann", since).is_empty()
  })
}

test "a booking's letter that was held up doesn't follow the move's, with the old time" {
  play(() => {
    (mia, ann, since) = (salon(), joined("ann"), checkpoint())
    set_peer("smtp", :down)
    mia.book("Ann", "12:00", 30)
    offer_times(ann, ["09:00"], 5.00)
    wait(30m)
    set_peer("smtp", :ok)
    mia.accept("Ann")
    wait_for_retries()
    expect letters_to("ann", since)
      == ["Half leg with Mia has moved from 12:00 to 09:00 on Tuesday 2 March, as you offered."]
  })
}

test "a booking's letter that's still waiting doesn't go to an address that has been corrected" {
  play(() => {
    (mia, since) = (salon(), checkpoint())
    set_peer("smtp", :down)
    mia.book("Anm", "12:00", 30)
    mia.change_address("Anm", each(some("ann@example.com"), none))
    end_outage()
    expect whole_letters_to("anm", since) == [cancellation]
  })
}

test "a booking's letter asks for an offer, unless the therapist has been removed" {
  play(() => {
    (mia, since) = (salon(), checkpoint())
    mia.book("Anm", "12:00", 30)
    wait_for_mail()
    expect since.outgoing_calls("MAIL anm@example.com")[0].contains("name the discount")
    mia.remove_therapist()
    mia.change_address("Anm", "ann@example.com")
    expect letters_to("ann", since) == ["Half leg with Mia is booked for 12:00 on Tuesday 2 March."]
    expect not since.outgoing_calls("MAIL ann@example.com")[0].contains("name the discount")
  })
}

// ## The desk's edits

test "a new price is mailed in full, with the offer that it ended, and a new name isn't" {
  play(() => {
    (mia, bo) = with_flexible_bo()
    mia.accept("Bo")
    offer_times(bo, ["16:00"], 2.00)
    since = once_mailed()
    mia.correct("Bo", was => Details { ..was, price: 45.00 })
    expect whole_letters_to("bo", since) == [
      """
        Your appointment at 09:00 on Tuesday 2 March has changed
        You're now booked for Legs with Mia at 09:00 on Tuesday 2 March.
        It takes 60 minutes, and the price is £45.
        You get £5 off, and pay £40.
        The offer to move that you made earlier has ended.
        """,
    ]

    mia.correct("Bo", was => Details { ..was, client_name: "Beau" })
    mia.correct("Beau", was => copy was)
    expect whole_letters_to("bo", since).size == 1
  })
}

test "a new treatment is mailed too, with no word of an offer if there was none" {
  play(() => {
    mia = salon()
    mia.book_legs("Bo")
    since = once_mailed()
    mia.correct("Bo", was => Details { ..was, treatment: "Brows" })
    expect whole_letters_to("bo", since) == [
      """
        Your appointment at 12:00 on Tuesday 2 March has changed
        You're now booked for Brows with Mia at 12:00 on Tuesday 2 March.
        It takes 60 minutes, and the price is £40.
        You get £0 off, and pay £40.
        """,
    ]
  })
}

test "an edit of an appointment that has begun isn't mailed" {
  play(() => {
    mia = salon(date: monday)
    mia.book_legs("Bo", "09:15")
    wait(15m)
    since = checkpoint()
    mia.correct("Bo", was => Details { ..was, price: 45.00 })
    mia.change_address("Bo", "cy@example.com")
    wait_for_mail()
    expect since.outgoing_calls("MAIL").is_empty()
  })
}

test "an edit's letter is complete when it replaces a move's" {
  play(() => {
    ((mia, _), since) = (with_flexible_bo(), checkpoint())
    set_peer("smtp", :down)
    mia.accept("Bo")
    mia.correct("Bo", was => Details { ..was, minutes: 45 })
    end_outage()
    expect whole_letters_to("bo", since) == [
      """
        Your appointment at 09:00 on Tuesday 2 March has changed
        You're now booked for Legs with Mia at 09:00 on Tuesday 2 March.
        It takes 45 minutes, and the price is £40.
        You get £5 off, and pay £35.
        """,
    ]
  })
}

test "a move's letter is complete when it replaces an edit's" {
  play(() => {
    ((mia, bo), since) = (with_flexible_bo(), checkpoint())
    set_peer("smtp", :down)
    mia.correct("Bo", was => Details { ..was, minutes: 45, price: 32.50 })
    offer_times(bo, ["09:00"], 5.00)
    mia.accept("Bo")
    end_outage()
    expect whole_letters_to("bo", since) == [
      """
        We've moved you to 09:00 on Tuesday 2 March
        Legs with Mia has moved from 12:00 to 09:00 on Tuesday 2 March, as you offered.
        It takes 45 minutes, and the price is £32.50.
        You get £5 off, and pay £27.50.
        """,
    ]
  })
}

test "a client still hears that their offer has ended, if a second edit replaces that letter" {
  play(() => {
    ((mia, _), since) = (with_flexible_bo(), checkpoint())
    set_peer("smtp", :down)
    mia.correct("Bo", was => Details { ..was, price: 45.00 })
    mia.correct("Bo", was => Details { ..was, minutes: 45 })
    end_outage()
    mia.correct("Bo", was => Details { ..was, minutes: 30 })
    expect whole_letters_to("bo", since).map(it => it.contains("has ended")) == [true, false]
  })
}

const cancellation = """
  Your appointment at 12:00 on Tuesday 2 March is cancelled
  Your appointment at 12:00 on Tuesday 2 March is cancelled.
  """

fn hand_to_cy(mia: Salon) {
  mia.correct("Bo", _ => Details { ..details_for("Cy", 60), treatment: "Brows" })
}

test "an address that loses its appointment gets the same letter, however it was lost" {
  play(() => {
    ((mia, _), since, way) =
      (with_flexible_bo(), checkpoint(), each("cancelled", "removed", "handed on"))
    match way {
      "cancelled" => mia.cancel("Bo")
      "removed" => mia.change_address("Bo", none)
      else => hand_to_cy(mia)
    }

    expect whole_letters_to("bo", since) == [cancellation]
    expect letters_to("cy", since)
      == if way == "handed on" {
        ["Brows with Mia is booked for 12:00 on Tuesday 2 March."]
      } else {
        []
      }
  })
}

test "an appointment that's handed on and back while mail is down sends each address one letter" {
  play(() => {
    ((mia, _), since) = (with_flexible_bo(), checkpoint())
    set_peer("smtp", :down)
    hand_to_cy(mia)
    mia.change_address("Cy", "bo@example.com")
    end_outage()
    expect letters_to("bo", since) == ["Brows with Mia is booked for 12:00 on Tuesday 2 March."]
    expect whole_letters_to("cy", since) == [cancellation]
  })
}

// Until the relay has confirmed a letter, a second could get ahead of it.
test "later news waits for a letter that's slow on its way" {
  play(() => {
    ((mia, _), since) = (with_flexible_bo(), checkpoint())
    set_peer("smtp", :slow(30s))
    mia.correct("Bo", was => Details { ..was, price: 45.00 })
    wait(1s)
    set_peer("smtp", :ok)
    mia.correct("Bo", was => Details { ..was, price: 50.00 })
    expect letters_to("bo", since).size == 1
    expect whole_letters_to("bo", since).map(it => it.contains("£50")) == [false, true]
  })
}
