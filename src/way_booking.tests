import calls { Seen }
import tasks
import server/scenarios { Checkpoint, TestClient, anonymous, set_peer, wait }
import ../share/hours { Hours }
import ../share/money { Amount }
import ./helpers/callers { cy_for, fitting_cy, way_at }
import ./helpers/days { flexible, made_room_for_cy, mia_alone, sold, unmoved, usual_day }
import ./helpers/histories { histories }
import ./helpers/mailbox { once_mailed, wait_for_retries, whole_letters_to }
import ./helpers/salon { Salon, offer_times, salon, visit_of, wait_until }
import ./helpers/samples { at, span }
import ./helpers/users { invited, joined }
import ./main { play }
import ./visits

with scenarios

fn letter_counts(since: Checkpoint) -> List<Int> {
  ["ann", "bo", "cy"].map(name => whole_letters_to(name, since).size)
}

test "booking a way moves the client and books the caller, and cancelling undoes no move" {
  play(() => {
    mia = mia_alone()
    ann = flexible(mia, "Ann", "10:30", 60, "09:00", 5.00)
    expect mia.column().largest?.minutes() == 90
    since = once_mailed()
    mia.desk.send(fitting_cy(mia, "10:00", 120))
    moved = visit_of(ann).appointment
    expect (moved.start, moved.discount, moved.offer) == (at("09:00"), 5.00, none)
    cy = mia.booking_of("Cy")
    expect cy.appointment.details == cy_for(120) and cy.appointment.span() == span("10:00", "12:00")
    expect cy.appointment.to_pay() == 95.00 and mia.column().largest?.minutes() == 60
    expect whole_letters_to("ann", since) == [
      """
        We've moved you to 09:00 on Tuesday 2 March
        Half leg with Mia has moved from 10:30 to 09:00 on Tuesday 2 March, as you offered.
        It takes 60 minutes, and the price is £30.
        You get £5 off, and pay £25.
        """,
    ]

    expect whole_letters_to("cy", since) == [
      """
        You're booked for 10:00 on Tuesday 2 March
        Full body with Mia is booked for 10:00 on Tuesday 2 March.
        Could you come at another time that day? Sign in with this address, and name the discount that you'd want for moving.
        """,
    ]

    mia.cancel("Cy")
    expect mia.lines() == ["Ann 09:00–10:00"] and visit_of(ann).appointment == moved
  })
}

test "booking a way with two moves makes both, and sends three letters" {
  play(() => {
    (mia, _, _) = usual_day()
    (call, since) = (fitting_cy(mia, "09:30", 180), once_mailed())
    invited("rae", :receptionist).0.send(call)
    expect mia.lines() == sold and letter_counts(since) == [1, 1, 1]
    expect mia.column().bookings.map(it => it.appointment.to_pay()) == [25.00, 95.00, 27.00]
  })
}

// All that Ann is sent and mailed after her move, apart from the ids, which are random.
fn anns_news(make_move: fn(Salon)) -> List<Text> {
  var news = List<Text>()
  play(() => {
    (mia, ann, _) = usual_day()
    since = once_mailed()
    make_move(mia)
    news = whole_letters_to("ann", since)
    page = ann.post_call(Server.visits.mine()).body
    news.push(page.replace(visit_of(ann).id, "").replace(mia.place.therapist_id, ""))
  })

  news
}

test "a client who is moved for a caller sees just what Accept would have shown them" {
  by_accept = anns_news(mia => mia.accept("Ann"))
  expect by_accept.size == 2 and by_accept[1].contains(`"start":540`)
  expect anns_news(mia => mia.desk.send(fitting_cy(mia, "09:30", 180))) == by_accept
}

table Upset      | reason: Str {
  withdrawn      | "Bo wasn't moved. The client doesn't offer that time."
  dearer         | "Bo now asks for £4 off."
  less_dear      | "Bo now asks for £2 off."
  disabled       | "Bo wasn't moved. Their account is disabled."
  busy_elsewhere | "Bo wasn't moved. The client has another appointment then."
  cancelled      | "Bo's appointment has been cancelled."
  handed_on      | "Bo's appointment has changed."
  moved_already  | "Bo's appointment has changed."
  time_taken     | "Bo wasn't moved. The largest free stretch would be no longer."
  hours_cut      | "Bo wasn't moved. The therapist isn't working then."
  therapist_gone | "That therapist no longer works here."
}

fn Upset.happen(self, mia: Salon, bo: TestClient) {
  match self {
    :withdrawn => bo.send(Server.visits.withdraw(Seen.of(visit_of(bo))))
    :dearer => offer_times(bo, ["12:30"], 4.00)
    :less_dear => offer_times(bo, ["12:30"], 2.00)
    :disabled => mia.set_disabled("bo", true)
    :busy_elsewhere => salon("Zoe").book("Bo", "12:30", 30)
    :cancelled => mia.cancel("Bo")
    :handed_on => {
      mia.change_address("Bo", "di@example.com")
      offer_times(joined("di"), ["12:30"], 3.00)
    }
    :moved_already => {
      offer_times(bo, ["12:00"], 0.00)
      mia.accept("Bo")
      offer_times(bo, ["12:30"], 3.00)
    }
    :time_taken => mia.book("Di", "11:00", 15)
    :hours_cut => mia.set_hours(Hours { shift: span("09:00", "12:45") })
    :therapist_gone => mia.remove_therapist()
  }
}

test "a way that can't be had as it was shown is refused, and nothing is saved or sent" {
  upset = each(Upset.all)
  play(() => {
    (mia, _, bo) = usual_day()
    stale = fitting_cy(mia, "09:30", 180)
    upset.happen(mia, bo)
    (before, since) = (mia.column().bookings, once_mailed())
    expect mia.desk.send(stale) fails e and e.message == upset.reason
    expect mia.column().callers.is_empty()
    expect mia.column().bookings == before and letter_counts(since) == [0, 0, 0]
    ann = before[0].appointment
    expect ann.start == at("10:00") and (ann.offer is none) == (upset is :therapist_gone)
  })
}

test "a way is refused if its moves can be made, but the caller's time has gone" {
  play(() => {
    (mia, _, _) = usual_day()
    stale = fitting_cy(mia, "09:30", 180)
    mia.book("Di", "09:30", 15)
    (before, since) = (mia.column().bookings, once_mailed())
    expect mia.desk.send(stale) fails e and e.message == "That overlaps Di, 09:30–09:45."
    expect mia.column().bookings == before and letter_counts(since) == [0, 0, 0]
  })
}

// Bo can only have 10:00 once Ann has left it.
test "a way is refused once its start has a cheaper one, but not for one that costs the same" {
  asked: Amount = each(0.00, 0.01)
  play(() => {
    (mia, ann, bo) = usual_day()
    offer_times(ann, ["09:00"], asked)
    offer_times(bo, ["10:00"], 3.00)
    shown = fitting_cy(mia, "10:30", 150)
    offer_times(bo, ["09:30", "10:00"], 3.00)
    expect way_at(mia, "10:30", 150).moves is :one(_)
    (before, since) = (mia.column().bookings, once_mailed())
    if asked == 0.00 {
      mia.desk.send(shown)
      expect mia.lines() == ["Ann 09:00–09:30", "Bo 10:00–10:30", "Cy 10:30–13:00"]
    } else {
      expect mia.desk.send(shown) fails e
        and e.message == "There's now a cheaper way to start at 10:30."
      expect mia.column().bookings == before and letter_counts(since) == [0, 0, 0]
    }
  })
}

test "other changes don't stop a way" {
  change = each(0..5)
  play(() => {
    (mia, _, bo) = usual_day()
    shown = fitting_cy(mia, "09:30", 180)
    match change {
      0 => salon("Zoe").book("Di", "11:00", 15)
      1 => offer_times(bo, ["10:30", "12:30"], 3.00)
      2 => mia.correct("Bo", was => Details { ..was, client_name: "Beau" })
      3 => mia.set_hours(Hours { shift: span("09:00", "13:15") })  // This changes Bo's gain.
      else => wait(12h)
    }

    mia.desk.send(shown)
    expect mia.lines().map(it => it.replace("Beau", "Bo")) == sold
  })
}

test "a way that was left on the screen is refused once it's too late" {
  play(() => {
    (mia, _, _) = usual_day()
    wait_until(9h + 20m)
    (by_moving_bo, with_no_move) = (fitting_cy(mia, "10:30", 120), fitting_cy(mia, "09:30", 30))
    wait_until(10h + 30m)
    expect mia.desk.send(by_moving_bo) fails e
      and e.message == "Bo wasn't moved. That's less than an hour's notice."
    expect mia.desk.send(with_no_move) fails e and e.message == "09:30 has already passed."
    wait(24h)
    expect mia.desk.send(with_no_move) fails e and e.message == "That day has already passed."
  })
}

test "only the desk can book a way, and it can't make one up" {
  play(() => {
    (mia, ann, _) = usual_day()
    (way, cy) = (way_at(mia, "09:30", 180), cy_for(180))
    expect ann.send(fitting_cy(mia, "09:30", 180)) fails e and e.kind is :forbidden
    expect anonymous().send(fitting_cy(mia, "09:30", 180)) fails e and e.kind is :signed_out

    :two(first, second) = way.moves else panic("it moves both")
    forgeries = [
      (way, Details { ..cy, price: 7.99 }),
      (way, cy_for(120)),
      (Way { ..way, moves: :one(first) }, cy),
      (Way { ..way, moves: :two(first, first) }, cy),
      (Way { ..way, moves: :two(first, Step { ..second, to: 1440 }) }, cy),
      (Way { span: span("10:35", "11:05"), moves: :no_move }, cy_for(30)),
    ]
    for (forged, details) in forgeries {
      expect mia.desk.send(Server.way_booking.book(mia.place, forged, details)) fails e
        and e.kind is :invalid
    }

    expect mia.lines() == unmoved
    mia.desk.send(Server.way_booking.book(mia.place, way, Details { ..cy, price: 8.00 }))
  })
}

test "a way that's confirmed from two screens at once, and then again, is booked once" {
  play(() => {
    simulate(only: [], () => {
      (mia, _, _) = usual_day()
      (call, since) = (fitting_cy(mia, "09:30", 180), once_mailed())
      replies = tasks.map_index(2, _ => mia.desk.post_call(call))
      expect replies.count(reply => reply.status() == 200) == 1
      expect mia.desk.send(call) fails _
      expect mia.lines() == sold and letter_counts(since) == [1, 1, 1]
      expect histories(mia) == made_room_for_cy
    })
  })
}

test "a way that races with a withdrawal is booked in full or not at all" {
  play(() => {
    simulate(only: [], () => {
      (mia, _, bo) = usual_day()
      (call, withdraw) =
        (fitting_cy(mia, "09:30", 180), Server.visits.withdraw(Seen.of(visit_of(bo))))
      replies = tasks.map_index(2, i => if i == 0 {
        mia.desk.post_call(call)
      } else {
        bo.post_call(withdraw)
      })

      was_booked = replies[0].status() == 200
      expect was_booked != (replies[1].status() == 200)
      expect mia.lines() == if was_booked { sold } else { unmoved }
    })
  })
}

test "the moves, booking and letters are saved together, even if the server or its disk fails" {
  play(() => {
    (mia, _, _) = usual_day()
    (call, since) = (fitting_cy(mia, "09:30", 180), once_mailed())
    set_peer("smtp", :down)
    _ = simulate(() => mia.desk.post_call(call))
    set_peer("smtp", :ok)
    wait_for_retries()
    expect (mia.lines(), letter_counts(since)) == (sold, [1, 1, 1])
      or (mia.lines(), letter_counts(since)) == (unmoved, [0, 0, 0])
    expect histories(mia) == if mia.lines() == sold { made_room_for_cy } else { [] }
  })
}
