// An appointment's history, as the server keeps and sends it.
import calls { Seen }
import tasks
import server/scenarios { kill, start }
import ../share/appointment { Details }
import ./bookings
import ./helpers/callers { fitting_cy }
import ./helpers/days { made_room_for_cy, there_and_back, usual_day }
import ./helpers/histories { histories, history_of, line }
import ./helpers/salon { offer_times, visit_of }
import ./helpers/samples { at }
import ./helpers/users { joined }
import ./main { play }
import ./visits

with scenarios

test "each accepted move adds a line with its own discount, and they outlast a restart" {
  play(() => {
    (mia, ann, bo) = usual_day()
    expect history_of(mia, ann).is_empty() and history_of(mia, bo).is_empty()
    mia.accept("Ann")
    expect history_of(mia, ann) == [line("10:00", "09:00", 5.00)] and history_of(mia, bo).is_empty()

    offer_times(ann, ["12:30"], 2.00)
    mia.accept("Ann")
    moved = visit_of(ann).appointment
    expect history_of(mia, ann) == [line("10:00", "09:00", 5.00), line("09:00", "12:30", 2.00)]
    expect (moved.booked_start, moved.discount, moved.to_pay()) == (at("10:00"), 7.00, 23.00)
    kill()
    start([])
    expect visit_of(ann).appointment == moved and history_of(mia, ann) == moved.history
  })
}

test "a move for nothing off adds a line too" {
  play(() => {
    (mia, _, bo) = usual_day()
    offer_times(bo, ["12:30"], 0.00)
    mia.accept("Bo")
    expect history_of(mia, bo) == [line("11:30", "12:30", 0.00)]
    expect visit_of(bo).appointment.to_pay() == 30.00
  })
}

test "corrections and offers leave the lines alone, and cancelling drops them" {
  play(() => {
    (mia, ann, _) = usual_day()
    mia.accept("Ann")
    written = [line("10:00", "09:00", 5.00)]
    mia.correct("Ann", was => Details { ..was, client_name: "Anne", price: 40.00 })
    offer_times(ann, ["12:30"], 2.00)
    expect history_of(mia, ann) == written
    ann.send(Server.visits.withdraw(Seen.of(visit_of(ann))))
    offer_times(ann, ["12:30"], 2.00)
    mia.desk.send(Server.bookings.end_offer(Seen.of(mia.booking_of("Anne"))))
    expect history_of(mia, ann) == written and visit_of(ann).appointment.to_pay() == 35.00

    mia.cancel("Anne")
    mia.book("Ann", "09:00", 30)
    expect history_of(mia, ann).is_empty()
  })
}

test "both of a way's moves record the caller, whatever then becomes of anyone" {
  play(() => {
    (mia, _, _) = usual_day()
    mia.desk.send(fitting_cy(mia, "09:30", 180))
    expect histories(mia) == made_room_for_cy
    mia.correct("Cy", was => Details { ..was, client_name: "Cyd", treatment: "Legs" })
    mia.correct("Ann", was => Details { ..was, client_name: "Anne", price: 40.00 })
    expect histories(mia) == made_room_for_cy
    mia.cancel("Cyd")
    kill()
    start([])
    expect histories(mia) == made_room_for_cy
    mia.cancel("Anne")
    expect histories(mia) == made_room_for_cy[1..] and mia.column().callers.size == 1
  })
}

test "only the move that made room has the caller, and not one before or after it" {
  play(() => {
    (mia, ann, _) = usual_day()
    offer_times(ann, ["09:30"], 1.00)
    mia.book("Di", "12:00", 60)
    mia.accept("Ann")
    offer_times(ann, ["09:00"], 2.00)
    mia.desk.send(fitting_cy(mia, "09:30", 120))
    mia.cancel("Cy")
    mia.cancel("Di")
    offer_times(ann, ["12:30"], 3.00)
    mia.accept("Ann")
    expect histories(mia) == [
      "10:00 to 09:30, 1.00",
      "09:30 to 09:00, 2.00, Cy, Full body, 09:30",
      "09:00 to 12:30, 3.00",
    ]
  })
}

test "a way that's refused adds no line, even for the move that could be made" {
  play(() => {
    (mia, _, bo) = usual_day()
    shown = fitting_cy(mia, "09:30", 180)
    bo.send(Server.visits.withdraw(Seen.of(visit_of(bo))))
    expect mia.desk.send(shown) fails _
    expect histories(mia).is_empty()
  })
}

test "an appointment that's back at its first time has its lines, which no other client gets" {
  play(() => {
    (mia, ann, _) = usual_day()
    there_and_back(mia, ann)
    expect history_of(mia, ann) == [line("10:00", "09:00", 0.00), line("09:00", "10:00", 0.00)]
    mia.change_address("Ann", "ed@example.com")
    expect history_of(mia, joined("ed")).is_empty() and mia.column().callers.is_empty()
  })
}

test "a move that two screens accept at once adds one line" {
  play(() => {
    simulate(only: [], () => {
      (mia, ann, _) = usual_day()
      call = mia.accept_call("Ann")
      replies = tasks.map_index(2, _ => mia.desk.post_call(call))
      expect replies.count(reply => reply.status() == 200) == 1
      expect history_of(mia, ann) == [line("10:00", "09:00", 5.00)]
      expect histories(mia) == ["10:00 to 09:00, 5.00"]
    })
  })
}

test "a move and its line are saved together, even if the server or its disk fails" {
  play(() => {
    (mia, ann, _) = usual_day()
    call = mia.accept_call("Ann")
    _ = simulate(() => mia.desk.post_call(call))
    was_moved = visit_of(ann).appointment.start == at("09:00")
    expect history_of(mia, ann) == if was_moved { [line("10:00", "09:00", 5.00)] } else { [] }
  })
}
