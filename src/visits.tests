import calls { Edit }
import server/scenarios { anonymous, wait }
import ../share/appointment { Details }
import ./account { joined }
import ./bookings
import ./diary { at, details_for, span }
import ./main { play }
import ./people { invited }
import ./salon { monday, offer_call, offer_times, salon, visit_of }

with scenarios

test "a client sees just the appointments under their address, earliest first" {
  play(() => {
    (mia, ann) = (salon(), joined("Ann"))
    mia.book("Ann", "14:00", 30)
    mia.book("Bo", "12:00", 30)
    mia.book("Ann", "10:00", 30)
    shouted = Details { ..details_for("Ann", 30), client_email: "ANN@Example.com" }
    late = time.TimeOfDay.parse("16:00") else never
    mia.desk.send(Server.bookings.add(mia.on(monday).place, late, shouted))
    starts = ann.send(Server.visits.mine()).visits.map(it => it.visit.appointment.start)
    expect starts == ["16:00", "10:00", "14:00"].map(at)
    expect invited("bo").0.send(Server.visits.mine()).visits.size == 1
    expect joined("cy").send(Server.visits.mine()).visits.is_empty()
    expect anonymous().send(Server.visits.mine()) fails e and e.kind is :signed_out
  })
}

test "a client may offer a time that's taken, and change or withdraw the offer" {
  play(() => {
    (mia, ann) = (salon(), joined("ann"))
    mia.book("Ann", "10:00", 30)
    mia.book("Bo", "12:00", 30)
    offer_times(ann, ["12:00", "09:00", "12:00"], 5.00)
    expect mia.booking_of("Ann").appointment.offer == Offer { starts: [540, 720], discount: 5.00 }
    offer_times(ann, ["16:30"], 30.00)
    expect mia.booking_of("Ann").appointment.offer == Offer { starts: [990], discount: 30.00 }
    ann.send(Server.visits.withdraw(Seen.of(visit_of(ann))))
    expect mia.booking_of("Ann").appointment.offer is none
  })
}

test "an offer that makes no sense is explained" {
  play(() => {
    (mia, ann) = (salon(), joined("ann"))
    mia.book("Ann", "10:00", 30)
    expect offer_times(ann, [], 5.00) fails e and e.message == "Pick at least one time."
    expect offer_times(ann, ["11:00"], 30.01) fails e and e.message == "Ask for £30 or less."
    for odd in ["08:45", "10:00", "11:05", "16:45"] {
      expect offer_times(ann, ["11:00", odd], 5.00) fails e and e.message.starts_with("{odd} isn't")
    }
  })
}

test "offered times run out an hour before they start" {
  play(() => {
    (mia, ann) = (salon(date: monday), joined("ann"))
    mia.book("Ann", "12:00", 30)
    expect offer_times(ann, ["10:00"], 5.00) fails e and e.message.starts_with("10:00 isn't")
    offer_times(ann, ["10:15", "15:00"], 5.00)
    wait(15m)
    expect ann.send(Server.visits.mine()).visits[0].on_offer == [at("15:00")]
    wait(105m)
    expect ann.send(Server.visits.mine()).visits[0].on_offer.is_empty()
    expect offer_times(ann, ["16:00"], 5.00) fails e and e.message.contains("an hour's notice")
  })
}

test "nobody else can post or withdraw a client's offer, not even the desk" {
  play(() => {
    (mia, ann, bo) = (salon(), joined("ann"), joined("bo"))
    mia.book("Ann", "10:00", 30)
    mia.book("Bo", "12:00", 30)
    offer_times(ann, ["09:00"], 5.00)
    anns = visit_of(ann)
    for other in [bo, copy mia.desk] {
      expect other.send(offer_call(anns, ["16:00"], 0.00)) fails e and e.kind is :not_found
      expect other.send(Server.visits.withdraw(Seen.of(anns))) fails e and e.kind is :not_found
    }
  })
}

test "correcting a name keeps the offer, but new terms end it" {
  play(() => {
    (mia, ann) = (salon(), joined("ann"))
    mia.book("Ann", "10:00", 30)
    offer_times(ann, ["09:00"], 5.00)
    seen = visit_of(ann)
    renamed = Details { ..seen.appointment.details, client_name: "Anne" }
    _ = mia.desk.send(
      Server.bookings.correct(mia.place, seen.id, Edit.of(seen.appointment.details, renamed))
    )
    expect mia.booking_of("Anne").appointment.offer is not none

    changed = each(
      Details { ..renamed, minutes: 45 },
      Details { ..renamed, price: 4.00 },
      Details { ..renamed, client_email: "bo@example.com" },
    )
    _ = mia.desk.send(Server.bookings.correct(mia.place, seen.id, Edit.of(renamed, changed)))
    expect mia.booking_of("Anne").appointment.offer is none
    expect ann.send(offer_call(seen, ["09:00"], 1.00)) fails _
  })
}
