import calls { Edit }
import codec
import server/rules
import server/saved_state
import server/scenarios { Checkpoint, TestClient, checkpoint, set_peer, wait }
import ../share/appointment { Details }
import ./bookings
import ./helpers/days { with_offer }
import ./helpers/salon { Salon, offer_times, salon }
import ./helpers/samples { details_for, monday, wednesday }
import ./helpers/users { joined }
import ./last_letter_scenes { cancelled_but_booked, last_to, mia_and_eve }
import ./main { play, play_beside }
import ./state { database }
import ./upgrade_scenes { upgrade }

with scenarios

// The first line of each mail that they've been sent.
fn letters_to(name: Str, since: Checkpoint) -> List<Text> {
  wait(20s)
  since.outgoing_calls("MAIL {name}@example.com").map(sent => Text(sent.body.lines()[0]))
}

test "a client who is moved is told their new time and what they'll pay, and nobody else is" {
  play(() => {
    (mia, _) = with_offer()
    wait(20s)
    since = checkpoint()
    mia.accept("Ann")
    expect letters_to("ann", since)
      == ["Half leg with Mia has moved from 12:00 to 09:00 on Tuesday 2 March, as you offered."]
    body = copy since.outgoing_calls("MAIL ann@example.com")[0].body
    expect body.contains("You get £5 off, and pay £25.")
    expect body.contains("https://app.example/appointments")
    expect letters_to("bo", since).is_empty()
  })
}

test "a booking, a corrected address, a new length and a cancellation are each mailed once" {
  play(() => {
    (mia, since) = (salon(), checkpoint())
    mia.book("Anm", "10:00", 30)
    id = mia.booking_of("Anm").id
    wait(20s)
    for (was, now) in [(("Anm", 30), ("Ann", 30)), (("Ann", 30), ("Ann", 45))] {
      change = Edit.of(details_for(was.0, was.1), details_for(now.0, now.1))
      _ = mia.desk.send(Server.bookings.correct(mia.place, id, change))
      wait(20s)
    }

    mia.cancel("Ann")
    expect letters_to("anm", since) == [
      "Half leg with Mia is booked for 10:00 on Tuesday 2 March.",
      "Your appointment at 10:00 on Tuesday 2 March is cancelled.",
    ]
    expect letters_to("ann", since) == [
      "Half leg with Mia is booked for 10:00 on Tuesday 2 March.",
      "You're now booked for Half leg with Mia at 10:00 on Tuesday 2 March.",
      "Your appointment at 10:00 on Tuesday 2 March is cancelled.",
    ]
  })
}

test "an appointment that has already begun isn't mailed" {
  play(() => {
    (mia, since) = (salon(date: monday), checkpoint())
    mia.book("Ann", "09:00", 30)
    expect letters_to("ann", since).is_empty()
  })
}

test "a booking's letter that was held up doesn't follow the move's, with the old time" {
  play(() => {
    (mia, ann, since) = (salon(), joined("ann"), checkpoint())
    set_peer("smtp", :down)
    mia.book("Ann", "12:00", 30)
    offer_times(ann, ["09:00"], 5.00)
    wait(30m)
    set_peer("smtp", :ok)
    mia.accept("Ann")
    wait(30m)
    expect letters_to("ann", since)
      == ["Half leg with Mia has moved from 12:00 to 09:00 on Tuesday 2 March, as you offered."]
  })
}

test "a booking's letter that's still waiting doesn't go to an address that has been corrected" {
  play(() => {
    (mia, since) = (salon(), checkpoint())
    set_peer("smtp", :down)
    mia.book("Anm", "12:00", 30)
    mia.change_address("Anm", each(some("ann@example.com"), none))
    wait(30m)
    set_peer("smtp", :ok)
    wait(30m)
    expect whole_letters_to("anm", since) == [cancellation]
  })
}

test "a booking's letter asks for an offer, unless the therapist has been removed" {
  play(() => {
    (mia, since) = (salon(), checkpoint())
    mia.book("Anm", "12:00", 30)
    wait(20s)
    expect since.outgoing_calls("MAIL anm@example.com")[0].contains("name the discount")
    mia.remove_therapist()
    mia.change_address("Anm", "ann@example.com")
    expect letters_to("ann", since) == ["Half leg with Mia is booked for 12:00 on Tuesday 2 March."]
    expect not since.outgoing_calls("MAIL ann@example.com")[0].contains("name the discount")
  })
}

// ## The desk's edits

// The subject of each mail that they've been sent, and its text down to the studio's name.
pub fn whole_letters_to(name: Str, since: Checkpoint) -> List<Text> {
  wait(20s)
  since.outgoing_calls("MAIL {name}@example.com").map(sent => {
    "{sent.header("subject")}\n{sent.body.lines().join("\n").cut_text("\n\nYour studio").0}"
  })
}

pub fn end_outage() {
  wait(30m)
  set_peer("smtp", :ok)
  wait(30m)
}

// Bo has Legs at 12:00, has been told so, and offers 09:00 for £5.
fn with_flexible_bo() -> (Salon, TestClient) {
  (mia, bo) = (salon(), joined("bo"))
  mia.book_legs("Bo")
  offer_times(bo, ["09:00"], 5.00)
  wait(20s)
  (mia, bo)
}

test "a new price is mailed in full, with the offer that it ended, and a new name isn't" {
  play(() => {
    (mia, bo) = with_flexible_bo()
    mia.accept("Bo")
    offer_times(bo, ["16:00"], 2.00)
    wait(20s)
    since = checkpoint()
    mia.correct("Bo", was => Details { ..was, price: 45.00 })
    expect whole_letters_to("bo", since) == [
      """
        Your appointment at 09:00 on Tuesday 2 March has changed
        You're now booked for Legs with Mia at 09:00 on Tuesday 2 March.
        It takes 60 minutes, and the price is £45.
        You get £5 off, and pay £40.
        The offer to move that you made earlier has ended.
        """,
    ]

    mia.correct("Bo", was => Details { ..was, client_name: "Beau" })
    mia.correct("Beau", was => copy was)
    expect whole_letters_to("bo", since).size == 1
  })
}

test "a new treatment is mailed too, with no word of an offer if there was none" {
  play(() => {
    mia = salon()
    mia.book_legs("Bo")
    wait(20s)
    since = checkpoint()
    mia.correct("Bo", was => Details { ..was, treatment: "Brows" })
    expect whole_letters_to("bo", since) == [
      """
        Your appointment at 12:00 on Tuesday 2 March has changed
        You're now booked for Brows with Mia at 12:00 on Tuesday 2 March.
        It takes 60 minutes, and the price is £40.
        You get £0 off, and pay £40.
        """,
    ]
  })
}

test "an edit of an appointment that has begun isn't mailed" {
  play(() => {
    mia = salon(date: monday)
    mia.book_legs("Bo", "09:15")
    wait(15m)
    since = checkpoint()
    mia.correct("Bo", was => Details { ..was, price: 45.00 })
    mia.change_address("Bo", "cy@example.com")
    wait(20s)
    expect since.outgoing_calls("MAIL").is_empty()
  })
}

test "an edit's letter is complete when it replaces a move's" {
  play(() => {
    ((mia, _), since) = (with_flexible_bo(), checkpoint())
    set_peer("smtp", :down)
    mia.accept("Bo")
    mia.correct("Bo", was => Details { ..was, minutes: 45 })
    end_outage()
    expect whole_letters_to("bo", since) == [
      """
        Your appointment at 09:00 on Tuesday 2 March has changed
        You're now booked for Legs with Mia at 09:00 on Tuesday 2 March.
        It takes 45 minutes, and the price is £40.
        You get £5 off, and pay £35.
        """,
    ]
  })
}

test "a move's letter is complete when it replaces an edit's" {
  play(() => {
    ((mia, bo), since) = (with_flexible_bo(), checkpoint())
    set_peer("smtp", :down)
    mia.correct("Bo", was => Details { ..was, minutes: 45, price: 32.50 })
    offer_times(bo, ["09:00"], 5.00)
    mia.accept("Bo")
    end_outage()
    expect whole_letters_to("bo", since) == [
      """
        We've moved you to 09:00 on Tuesday 2 March
        Legs with Mia has moved from 12:00 to 09:00 on Tuesday 2 March, as you offered.
        It takes 45 minutes, and the price is £32.50.
        You get £5 off, and pay £27.50.
        """,
    ]
  })
}

test "a client still hears that their offer has ended, if a second edit replaces that letter" {
  play(() => {
    ((mia, _), since) = (with_flexible_bo(), checkpoint())
    set_peer("smtp", :down)
    mia.correct("Bo", was => Details { ..was, price: 45.00 })
    mia.correct("Bo", was => Details { ..was, minutes: 45 })
    end_outage()
    mia.correct("Bo", was => Details { ..was, minutes: 30 })
    expect whole_letters_to("bo", since).map(it => it.contains("has ended")) == [true, false]
  })
}

const cancellation = """
  Your appointment at 12:00 on Tuesday 2 March is cancelled
  Your appointment at 12:00 on Tuesday 2 March is cancelled.
  """

fn hand_to_cy(mia: Salon) {
  mia.correct("Bo", _ => Details { ..details_for("Cy", 60), treatment: "Brows" })
}

test "an address that loses its appointment gets the same letter, however it was lost" {
  play(() => {
    ((mia, _), since, way) =
      (with_flexible_bo(), checkpoint(), each("cancelled", "removed", "handed on"))
    match way {
      "cancelled" => mia.cancel("Bo")
      "removed" => mia.change_address("Bo", none)
      else => hand_to_cy(mia)
    }

    expect whole_letters_to("bo", since) == [cancellation]
    expect letters_to("cy", since)
      == if way == "handed on" {
        ["Brows with Mia is booked for 12:00 on Tuesday 2 March."]
      } else {
        []
      }
  })
}

test "an appointment that's handed on and back while mail is down sends each address one letter" {
  play(() => {
    ((mia, _), since) = (with_flexible_bo(), checkpoint())
    set_peer("smtp", :down)
    hand_to_cy(mia)
    mia.change_address("Cy", "bo@example.com")
    end_outage()
    expect letters_to("bo", since) == ["Brows with Mia is booked for 12:00 on Tuesday 2 March."]
    expect whole_letters_to("cy", since) == [cancellation]
  })
}

fn queue_under_the_id_alone(_name: Str) -> u8 {
  id = Env.get("ID") else panic("the scene gives one")
  with saved_state.Store = database.open(state.store_options) {
    database.change(rules.no_caller(), (_, tx) => {
      Letters {}.add(edit tx, id, Letter {
        to: "bo@example.com",
        subject: "Booked",
        text: "Old news",
      })
    })
  } catch e {
    panic("{e}")
  }

  0
}

test "a letter that an earlier release left waiting is replaced too" {
  play_beside(queue_under_the_id_alone, () => {
    ((mia, _), since) = (with_flexible_bo(), checkpoint())
    set_peer("smtp", :down)
    upgrade("ID={mia.booking_of("Bo").id}")
    is_edited = each(true, false)
    mia.correct("Bo", was => if is_edited {
      Details { ..was, price: 45.00 }
    } else {
      Details { ..was, client_name: "Beau" }
    })

    end_outage()
    expect letters_to("bo", since) == [
      if is_edited {
        "You're now booked for Legs with Mia at 12:00 on Tuesday 2 March."
      } else {
        "Old news"
      },
    ]
  })
}

// Until the relay has confirmed a letter, a second could get ahead of it.
test "later news waits for a letter that's slow on its way" {
  play(() => {
    ((mia, _), since) = (with_flexible_bo(), checkpoint())
    set_peer("smtp", :slow(30s))
    mia.correct("Bo", was => Details { ..was, price: 45.00 })
    wait(1s)
    set_peer("smtp", :ok)
    mia.correct("Bo", was => Details { ..was, price: 50.00 })
    expect letters_to("bo", since).size == 1
    expect whole_letters_to("bo", since).map(it => it.contains("£50")) == [false, true]
  })
}

// ## Letters from the first two releases

pub data OldLetter { to: Text, subject: Text, text: Text }

pub OldLetter is Json

fn queue_under_the_studio(_name: Str) -> u8 {
  bytes = codec.from_hex(Env.get("LETTERS") else "") else panic("the scene gives them")
  with saved_state.Store = database.open(state.store_options) {
    for OldLetter { to, subject, text } in json.decode<List<OldLetter>>(bytes) {
      letter = Letter { to, subject, text: "{text}\n\nYour studio" }
      database.change(rules.no_caller(), (_, tx) => Letters {}.add(edit tx, "studio", letter))
    }
  } catch e {
    panic("{e}")
  }

  0
}

pub fn play_with_old_letters(scene: fn()) { play_beside(queue_under_the_studio, scene) }

// Starts this release with these letters waiting, and the relay defers each once more.
pub fn upgrade_with(letters: List<OldLetter>) -> Checkpoint {
  wait(20s)
  since = checkpoint()
  set_peer("smtp", :status(451), optional: true)
  upgrade("LETTERS={codec.hex(json.encode(letters))}")
  wait(5s)
  set_peer("smtp", :ok)
  since
}

fn old_booking(name: Str, start: Str, therapist: Str = "Mia") -> OldLetter {
  OldLetter {
    to: "{name}@example.com",
    subject: "You're booked for {start} on Tuesday 2 March",
    text: "Half leg with {therapist} is booked for {start} on Tuesday 2 March.",
  }
}

fn OldLetter.whole(self) -> Text { "{@subject}\n{@text}" }

test "a first release's letter doesn't follow a move, and another client's still arrives" {
  play_with_old_letters(() => {
    ((mia, _), ann) = (mia_and_eve(), joined("ann"))
    since = upgrade_with([old_booking("ann", "10:00"), old_booking("bo", "11:30")])
    offer_times(ann, ["09:00"], 5.00)
    mia.accept("Ann")
    expect last_to("ann", since).starts_with("We've moved you to 09:00")
    expect last_to("bo", since) == old_booking("bo", "11:30").whole()
  })
}

test "an earlier release's cancellation says what's still booked, and otherwise keeps its words" {
  play_with_old_letters(() => {
    (mia, is_rebooked) = (salon(), each(true, false))
    cancelled = OldLetter {
      to: "ann@example.com",
      subject: "Your appointment at 10:00 on Tuesday 2 March is cancelled",
      text: "Half leg with Eve at 10:00 on Tuesday 2 March is cancelled.",
    }

    mia.on(wednesday).book("Ann", "10:00", 30)
    since = upgrade_with([cancelled])
    if is_rebooked { mia.book("Ann", "10:00", 30) }
    expect last_to("ann", since)
      == if is_rebooked { cancelled_but_booked("10:00 with Mia") } else { cancelled.whole() }
  })
}

test "an old letter goes by its therapist too, and gives way to one that's true" {
  play_with_old_letters(() => {
    (_, eve) = mia_and_eve()
    eve.book("Ann", "10:00", 30)
    since = upgrade_with([
      old_booking("ann", "10:00"),
      old_booking("ann", "10:00", "Eve"),
      old_booking("ann", "11:30"),
      old_booking("bo", "11:30", "Zoe"),
    ])

    eve.correct("Ann", was => Details { ..was, price: 45.00 })
    wait(30m)
    expect letters_to("ann", since).sorted() == [
      "Half leg with Mia is booked for 10:00 on Tuesday 2 March.",
      "You're now booked for Half leg with Eve at 10:00 on Tuesday 2 March.",
    ]
    expect letters_to("bo", since)
      == ["You're now booked for Half leg with Mia at 11:30 on Tuesday 2 March."]
  })
}

test "an old letter doesn't displace a later one that's waiting" {
  play_with_old_letters(() => {
    (mia, _) = mia_and_eve()
    set_peer("smtp", :down)
    mia.correct("Ann", was => Details { ..was, price: 45.00 })
    since = upgrade_with([old_booking("ann", "10:00")])
    expect last_to("ann", since).contains("£45") and letters_to("ann", since).size == 1
  })
}
