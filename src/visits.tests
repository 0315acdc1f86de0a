import calls { Edit }
import test_tabs { css }
import server/scenarios { TestClient, anonymous, becomes_true, wait }
import ../share/appointment { Details }
import ../share/hours { Hours }
import ./bookings
import ./helpers/days { with_offer }
import ./helpers/salon { offer_call, offer_times, salon, visit_of }
import ./helpers/samples { at, details_for, monday, span }
import ./helpers/users { invited, joined }
import ./main { play }

with scenarios

test "a client sees just the appointments under their address, earliest first" {
  play(() => {
    (mia, ann) = (salon(), joined("Ann"))
    mia.book("Ann", "14:00", 30)
    mia.book("Bo", "12:00", 30)
    mia.book("Ann", "10:00", 30)
    shouted = Details { ..details_for("Ann", 30), client_email: "ANN@Example.com" }
    late = time.TimeOfDay.parse("16:00") else never
    mia.desk.send(Server.bookings.add(mia.on(monday).place, late, shouted))
    starts = ann.send(Server.visits.mine()).visits.map(it => it.visit.appointment.start)
    expect starts == ["16:00", "10:00", "14:00"].map(at)
    expect invited("bo").0.send(Server.visits.mine()).visits.size == 1
    expect joined("cy").send(Server.visits.mine()).visits.is_empty()
    expect anonymous().send(Server.visits.mine()) fails e and e.kind is :signed_out
  })
}

test "a client may offer a time that's taken, and change or withdraw the offer" {
  play(() => {
    (mia, ann) = (salon(), joined("ann"))
    mia.book("Ann", "10:00", 30)
    mia.book("Bo", "12:00", 30)
    offer_times(ann, ["12:00", "09:00", "12:00"], 5.00)
    expect mia.booking_of("Ann").appointment.offer == Offer { starts: [540, 720], discount: 5.00 }
    offer_times(ann, ["16:30"], 30.00)
    expect mia.booking_of("Ann").appointment.offer == Offer { starts: [990], discount: 30.00 }
    ann.send(Server.visits.withdraw(Seen.of(visit_of(ann))))
    expect mia.booking_of("Ann").appointment.offer is none
  })
}

test "an offer that makes no sense is explained" {
  play(() => {
    (mia, ann) = (salon(), joined("ann"))
    mia.book("Ann", "10:00", 30)
    expect offer_times(ann, [], 5.00) fails e and e.message == "Pick at least one time."
    expect offer_times(ann, ["11:00"], 30.01) fails e and e.message == "Ask for £30 or less."
    for odd in ["08:45", "10:00", "11:05", "16:45"] {
      expect offer_times(ann, ["11:00", odd], 5.00) fails e and e.message.starts_with("{odd} isn't")
    }
  })
}

// The first and last times that the client may offer for their earliest appointment.
fn range_of_choices(client: TestClient) -> Text {
  choices = copy client.send(Server.visits.mine()).visits[0].choices
  "{time_text(choices[0])}–{time_text(choices[choices.size - 1])}"
}

test "a client chooses from the usual hours as they were booked, until the day has its own" {
  play(() => {
    (mia, ann, bo, cy) = (salon(), joined("ann"), joined("bo"), joined("cy"))
    mia.book("Ann", "10:00", 30)
    mia.usually_works("09:00", "15:00")
    mia.book("Bo", "12:00", 30)
    expect [ann, bo].map(range_of_choices) == ["09:00–16:30", "09:00–14:30"]
    expect offer_times(bo, ["16:30"], 5.00) fails e and e.message.starts_with("16:30 isn't")

    mia.set_hours(Hours { shift: span("08:00", "16:00") })
    mia.book("Cy", "13:00", 30)
    expect [ann, bo, cy].map(range_of_choices).all(range => range == "08:00–15:30")
  })
}

test "a time that's in the usual hours, but not in the day's, may be offered and isn't suggested" {
  play(() => {
    (mia, bo) = (salon(), joined("bo"))
    mia.book("Ann", "10:00", 30)
    mia.usually_works("09:00", "19:00")
    mia.book("Bo", "12:00", 30)
    offer_times(bo, ["18:30"], 5.00)
    tried = copy mia.column().offers[0]
    expect tried.suggestions.is_empty()
    expect tried.ruled_out.map(it => copy it.reason) == ["The therapist isn't working then."]
  })
}

test "offered times run out an hour before they start" {
  play(() => {
    (mia, ann) = (salon(date: monday), joined("ann"))
    mia.book("Ann", "12:00", 30)
    expect offer_times(ann, ["10:00"], 5.00) fails e and e.message.starts_with("10:00 isn't")
    offer_times(ann, ["10:15", "15:00"], 5.00)
    wait(15m)
    expect ann.send(Server.visits.mine()).visits[0].on_offer == [at("15:00")]
    wait(105m)
    expect ann.send(Server.visits.mine()).visits[0].on_offer.is_empty()
    expect offer_times(ann, ["16:00"], 5.00) fails e and e.message.contains("an hour's notice")
  })
}

test "nobody else can post or withdraw a client's offer, not even the desk" {
  play(() => {
    (mia, ann, bo) = (salon(), joined("ann"), joined("bo"))
    mia.book("Ann", "10:00", 30)
    mia.book("Bo", "12:00", 30)
    offer_times(ann, ["09:00"], 5.00)
    anns = visit_of(ann)
    for other in [bo, copy mia.desk] {
      expect other.send(offer_call(anns, ["16:00"], 0.00)) fails e and e.kind is :not_found
      expect other.send(Server.visits.withdraw(Seen.of(anns))) fails e and e.kind is :not_found
    }
  })
}

test "correcting a name keeps the offer, but new terms end it" {
  play(() => {
    (mia, ann) = (salon(), joined("ann"))
    mia.book("Ann", "10:00", 30)
    offer_times(ann, ["09:00"], 5.00)
    seen = visit_of(ann)
    renamed = Details { ..seen.appointment.details, client_name: "Anne" }
    _ = mia.desk.send(
      Server.bookings.correct(mia.place, seen.id, Edit.of(seen.appointment.details, renamed))
    )
    expect mia.booking_of("Anne").appointment.offer is not none

    changed = each(
      Details { ..renamed, treatment: "Back" },
      Details { ..renamed, minutes: 45 },
      Details { ..renamed, price: 4.00 },
      Details { ..renamed, client_email: "bo@example.com" },
    )
    _ = mia.desk.send(Server.bookings.correct(mia.place, seen.id, Edit.of(renamed, changed)))
    expect mia.booking_of("Anne").appointment.offer is none
    expect ann.send(offer_call(seen, ["09:00"], 1.00)) fails _
  })
}

test "a client isn't shown someone else's first time, or given their discount" {
  play(() => {
    ((mia, ann), cy) = (with_offer(), joined("cy"))
    mia.accept("Ann")
    expect mia.change_address("Ann", each(some("cy@example.com"), none)) fails e
      and e.message.contains("cancel it and book again")
    expect cy.send(Server.visits.mine()).visits.is_empty()

    // The same address in capitals isn't another.
    mia.change_address("Ann", "ANN@example.com")
    expect visit_of(ann).appointment.discount == 5.00
  })
}

test "the desk can't borrow an appointment, move it, and hand it back" {
  play(() => {
    (mia, ann) = (salon(), joined("ann"))
    mia.book("Ann", "12:00", 30)
    mia.change_address("Ann", "admin@example.com")
    offer_times(mia.desk, ["09:00"], 0.00)
    mia.accept("Ann")
    expect mia.change_address("Ann", "ann@example.com") fails e and e.kind is :invalid
    expect ann.send(Server.visits.mine()).visits.is_empty()
  })
}

test "a client who is given someone else's appointment can't tell when that was booked" {
  play(() => {
    (mia, bo) = (salon(), joined("bo"))
    mia.book("Ann", "10:00", 30)
    mia.usually_works("09:00", "15:00")
    mia.change_address("Ann", "bo@example.com")
    expect range_of_choices(bo) == "09:00–14:30"
  })
}

// ## Through the page

test "a client picks times, names a discount, and changes their mind" with test_tabs {
  play(() => {
    (mia, ann) = (salon(), joined("ann"))
    mia.book("Ann", "10:00", 60)
    mia.book("Bo", "12:00", 30)
    tab = ann.open_tab("/")
    expect tab.texts(css(".summary :is(p, h2)"))
      == ["Tuesday 2 March · Tomorrow", "10:00–11:00", "Half leg with Mia", "£30"]

    tab.click("Offer to move")
    expect tab.count(css(".times label")) == 28 and not tab.is_visible("16:15")
    tab.type("Discount you'd want (£)", "4.50")
    expect tab.has_text(css("dialog"), "you pay £25.50 instead of £30.")
    tab.click("Post offer")
    expect tab.is_visible("Pick at least one time.")
    tab.click("Any time in the morning")
    tab.click("09:15")
    tab.click("16:00")
    tab.click("Post offer")
    expect tab.is_visible("You'd move for £4.50 off")
    expect tab.texts(css(".offered li")).join(" ")
      == "09:00 09:30 09:45 10:15 10:30 10:45 11:00 11:15 11:30 11:45 16:00"

    tab.click("Change offer")
    tab.click("09:15")
    tab.click("Clear the morning")
    tab.click("Post offer")
    expect mia.booking_of("Ann").appointment.offer
      == Offer { starts: [at("16:00")], discount: 4.50 }
    tab.click("Withdraw")
    expect mia.booking_of("Ann").appointment.offer is none and tab.is_visible("Offer to move")
    expect not tab.received_text().contains("bo@example.com")
  })
}

test "a client's open page shows their new time and discount" with test_tabs {
  play(() => {
    (mia, ann) = with_offer()
    tab = ann.open_tab("/")
    mia.accept("Ann")
    expect becomes_true(5s, () => tab.texts(css(".visit h2")) == ["09:00–09:30"])
    expect tab.texts(css(".price > *, .moved"))
      == ["£30", "£25", "First booked for 12:00. You get £5 off for moving."]
    expect tab.has_text(css("main hgroup"), "has saved you £5.")
    tab.click("Offer to move")
    tab.type("Discount you'd want (£)", "3")
    expect tab.has_text(css("dialog"), "you pay £22 instead of £25.")
    tab.click("Cancel")

    tab.close()
    wait(23h + 30m)
    later = ann.open_tab("/")
    expect later.is_visible("This time is settled. See you then!")
    later.close()
    wait(1h)
    expect ann.open_tab("/").texts(css(".earlier :is(small, span)"))
      == ["Tuesday 2 March 2027, 09:00", "£5 off", "£25", "12:00 to 09:00"]
  })
}

test "a client who is moved while editing their offer doesn't post another unawares"
    with test_tabs {
  play(() => {
    (mia, ann) = with_offer()
    tab = ann.open_tab("/")
    tab.click("Change offer")
    tab.click("16:00")
    mia.accept("Ann")
    wait(5s)
    tab.click("Post offer")
    expect visit_of(ann).appointment.offer is none and tab.has_text(css("body"), "changed")
  })
}

test "a client with no appointments is told how to get one" with test_tabs {
  play(() => {
    expect joined("ann").open_tab("/").has_text(css(".empty"), "give the studio ann@example.com")
  })
}
