import calls { Edit }
import tasks
import server/scenarios { wait }
import ../share/appointment { Details }
import ./helpers/days { with_offer }
import ./helpers/salon { accepting, offer_call, offer_times, salon, visit_of }
import ./helpers/samples { at, monday, span }
import ./helpers/users { invited, joined }
import ./main { play }
import ./visits

with scenarios

const first_times: List<Text> = ["Ann 12:00–12:30", "Bo 14:00–15:00"]

test "an accepted move gives the client their time and discount, and uses up the offer" {
  play(() => {
    ((mia, ann), (receptionist, _)) = (with_offer(), invited("rae", :receptionist))
    expect mia.best_move("Ann").gain == 90
    receptionist.send(mia.accept_call("Ann"))
    moved = visit_of(ann).appointment
    expect (moved.start, moved.discount, moved.offer) == (at("09:00"), 5.00, none)
    expect mia.column().largest == span("09:30", "14:00") and mia.column().offers.is_empty()
  })
}

test "a client isn't moved on an offer that they've withdrawn or changed" {
  play(() => {
    (mia, ann) = with_offer()
    stale = mia.accept_call("Ann")
    offer_times(ann, ["09:00"], 9.00)
    expect mia.desk.send(stale) fails e
      and e.message.starts_with("The offer or the diary has changed")
    offer_times(ann, ["16:30"], 5.00)
    expect mia.desk.send(stale) fails e
      and e.message == "Ann wasn't moved. The client doesn't offer that time."
    ann.send(Server.visits.withdraw(Seen.of(visit_of(ann))))
    expect mia.desk.send(stale) fails e and e.message.contains("doesn't offer that time")
    expect mia.lines() == first_times
  })
}

test "the desk can't make up a time or a discount, and a client can't accept their own offer" {
  play(() => {
    (mia, ann) = with_offer()
    var forged = mia.best_move("Ann")
    expect ann.send(accepting(forged)) fails e and e.kind is :forbidden
    expect mia.desk.send(accepting(Move { ..forged, start: at("16:30") })) fails _
    if edit forged.booking.appointment.offer is some(offer) { offer.discount = 1.00 }
    expect mia.desk.send(accepting(forged)) fails _
    expect mia.lines() == first_times
  })
}

test "a move is refused if a new booking has taken its time, or changed its worth" {
  play(() => {
    (mia, _) = with_offer()
    stale = mia.accept_call("Ann")
    mia.book("Cy", "13:45", 15)
    expect mia.desk.send(stale) fails e and e.code == "changed_elsewhere"
    expect mia.best_move("Ann").gain == 75
    mia.book("Di", "09:15", 30)
    expect mia.desk.send(stale) fails e and e.message == "Ann wasn't moved. That overlaps Di."
  })
}

test "a client is never moved onto their appointment with another therapist" {
  play(() => {
    ((mia, _), zoe) = (with_offer(), salon("Zoe"))
    stale = mia.accept_call("Ann")
    zoe.book("Cy", "09:00", 15)
    zoe.on(monday).book("Ann", "09:15", 30)
    expect mia.column().offers[0].suggestions.size == 1
    zoe.book("Ann", "09:15", 30)
    expect mia.column().offers[0].suggestions.is_empty()
    expect mia.desk.send(stale) fails e and e.message.ends_with("has another appointment then.")
  })
}

test "a suggestion that was left on a screen overnight is refused" {
  play(() => {
    (mia, _) = with_offer()
    stale = mia.accept_call("Ann")
    wait(23h)
    expect mia.desk.send(stale) fails e and e.message.ends_with("less than an hour's notice.")
    wait(24h)
    expect mia.desk.send(stale) fails e and e.message == "That day has already passed."
  })
}

test "a second move adds its discount, and the price covers both" {
  play(() => {
    (mia, ann) = with_offer()
    first_seen = visit_of(ann)
    mia.accept("Ann")
    expect ann.send(offer_call(first_seen, ["16:30"], 5.00)) fails e
      and e.code == "changed_elsewhere"
    expect offer_times(ann, ["16:30"], 25.01) fails e and e.message == "Ask for £25 or less."
    offer_times(ann, ["16:30"], 2.50)
    mia.accept("Ann")
    moved = visit_of(ann).appointment
    expect (moved.booked_start, moved.start, moved.to_pay()) == (at("12:00"), at("16:30"), 22.50)

    cheaper = Edit.of(moved.details, Details { ..moved.details, price: 7.00 })
    expect mia.desk.send(Server.bookings.correct(mia.place, first_seen.id, cheaper)) fails e
      and e.message.contains("less than the discount")
  })
}

test "of two moves into the same time that are accepted at once, one is made" {
  play(() => {
    simulate(only: [], () => {
      mia = salon()
      for (name, start) in [("Ann", "11:00"), ("Bo", "14:30")] {
        mia.book(name, start, 30)
        offer_times(joined(name), ["09:00"], 5.00)
      }

      both = ["Ann", "Bo"].map(name => mia.accept_call(name))
      replies = tasks.map_index(2, i => mia.desk.post_call(both[i]))
      expect replies.count(reply => reply.status() == 200) == 1
      expect mia.column().bookings.sum(it => it.appointment.discount.units) == 500
    })
  })
}

test "a move that races with its withdrawal either happens in full or not at all" {
  play(() => {
    simulate(only: [], () => {
      (mia, ann) = with_offer()
      (accept, withdraw) = (mia.accept_call("Ann"), Server.visits.withdraw(Seen.of(visit_of(ann))))
      replies = tasks.map_index(2, i => if i == 0 {
        mia.desk.post_call(accept)
      } else {
        ann.post_call(withdraw)
      })

      was_moved = replies[0].status() == 200
      expect was_moved != (replies[1].status() == 200)
      now = visit_of(ann).appointment
      expect (now.start, now.discount)
        == if was_moved { (at("09:00"), 5.00) } else { (at("12:00"), 0.00) }
    })
  })
}

test "a discount is given once, even if the server crashes or its disk fails" {
  play(() => {
    (mia, ann) = with_offer()
    (same_call, accept) = (mia.desk.with_header("idempotency-key", "k1"), mia.accept_call("Ann"))
    _ = simulate(() => same_call.post_call(accept))
    same_call.send(accept)
    expect visit_of(ann).appointment.discount == 5.00
    expect mia.desk.send(accept) fails _
  })
}
