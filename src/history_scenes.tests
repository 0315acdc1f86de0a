// An appointment's history, on the ticket's usual day: Ann has 10:00 and offers 09:00 for £5, and
// Bo has 11:30 and offers 12:30 for £3.
import calls { Seen }
import tasks
import server/scenarios { TestClient, kill, start }
import ../share/appointment { Details }
import ../share/clock { time_text }
import ../share/history { Line }
import ../share/hours { Hours }
import ../share/money { Amount }
import ./bookings
import ./fitting { usual_day }
import ./helpers/salon { Salon, accepting, offer_times, visit_of }
import ./helpers/samples { at, span }
import ./helpers/users { joined }
import ./main { play }
import ./visits
import ./way_booking { fitting_cy }

with scenarios

pub fn line(from: Str, to: Str, discount: Amount) -> Line {
  Line { from: at(from), to: at(to), discount }
}

// The lines that the desk is sent, which have to be the ones that the client is.
pub fn history_of(mia: Salon, client: TestClient) -> List<Line> {
  visit = visit_of(client)
  expect mia.column().bookings.any(it => it.id == visit.id and it.appointment == visit.appointment)
  visit.appointment.history
}

// Each line in the diary with its caller, as in "11:30 to 12:30, 3.00, Cy, Full body, 09:30".
pub fn histories(mia: Salon) -> List<Text> {
  column = mia.column()
  var texts = List<Text>()
  for booking in column.bookings {
    for position, it in booking.appointment.history {
      var text = "{time_text(it.from)} to {time_text(it.to)}, {it.discount}"
      if column.callers.get(booking.id)?.get(position) is some(caller) {
        text.add(", {caller.name}, {caller.treatment}, {time_text(caller.start)}")
      }

      texts.push(text)
    }
  }

  texts
}

pub const made_room_for_cy: List<Text> = [
  "10:00 to 09:00, 5.00, Cy, Full body, 09:30",
  "11:30 to 12:30, 3.00, Cy, Full body, 09:30",
]

pub fn cancel(mia: Salon, name: Str) {
  mia.desk.send(Server.bookings.cancel(Seen.of(mia.booking_of(name))))
}

pub fn accept(mia: Salon, name: Str) { mia.desk.send(accepting(mia.best_move(name))) }

test "each accepted move adds a line with its own discount, and they outlast a restart" {
  play(() => {
    (mia, ann, bo) = usual_day()
    expect history_of(mia, ann).is_empty() and history_of(mia, bo).is_empty()
    accept(mia, "Ann")
    expect history_of(mia, ann) == [line("10:00", "09:00", 5.00)] and history_of(mia, bo).is_empty()

    offer_times(ann, ["12:30"], 2.00)
    accept(mia, "Ann")
    moved = visit_of(ann).appointment
    expect history_of(mia, ann) == [line("10:00", "09:00", 5.00), line("09:00", "12:30", 2.00)]
    expect (moved.booked_start, moved.discount, moved.to_pay()) == (at("10:00"), 7.00, 23.00)
    kill()
    start([])
    expect visit_of(ann).appointment == moved and history_of(mia, ann) == moved.history
  })
}

test "a move for nothing off adds a line too" {
  play(() => {
    (mia, _, bo) = usual_day()
    offer_times(bo, ["12:30"], 0.00)
    accept(mia, "Bo")
    expect history_of(mia, bo) == [line("11:30", "12:30", 0.00)]
    expect visit_of(bo).appointment.to_pay() == 30.00
  })
}

test "corrections and offers leave the lines alone, and cancelling drops them" {
  play(() => {
    (mia, ann, _) = usual_day()
    accept(mia, "Ann")
    written = [line("10:00", "09:00", 5.00)]
    mia.correct("Ann", was => Details { ..was, client_name: "Anne", price: 40.00 })
    offer_times(ann, ["12:30"], 2.00)
    expect history_of(mia, ann) == written
    ann.send(Server.visits.withdraw(Seen.of(visit_of(ann))))
    offer_times(ann, ["12:30"], 2.00)
    mia.desk.send(Server.bookings.end_offer(Seen.of(mia.booking_of("Anne"))))
    expect history_of(mia, ann) == written and visit_of(ann).appointment.to_pay() == 35.00

    cancel(mia, "Anne")
    mia.book("Ann", "09:00", 30)
    expect history_of(mia, ann).is_empty()
  })
}

test "both of a way's moves record the caller, whatever then becomes of anyone" {
  play(() => {
    (mia, _, _) = usual_day()
    mia.desk.send(fitting_cy(mia, "09:30", 180))
    expect histories(mia) == made_room_for_cy
    mia.correct("Cy", was => Details { ..was, client_name: "Cyd", treatment: "Legs" })
    mia.correct("Ann", was => Details { ..was, client_name: "Anne", price: 40.00 })
    expect histories(mia) == made_room_for_cy
    cancel(mia, "Cyd")
    kill()
    start([])
    expect histories(mia) == made_room_for_cy
    cancel(mia, "Anne")
    expect histories(mia) == made_room_for_cy[1..] and mia.column().callers.size == 1
  })
}

test "only the move that made room has the caller, and not one before or after it" {
  play(() => {
    (mia, ann, _) = usual_day()
    offer_times(ann, ["09:30"], 1.00)
    mia.book("Di", "12:00", 60)
    accept(mia, "Ann")
    offer_times(ann, ["09:00"], 2.00)
    mia.desk.send(fitting_cy(mia, "09:30", 120))
    cancel(mia, "Cy")
    cancel(mia, "Di")
    offer_times(ann, ["12:30"], 3.00)
    accept(mia, "Ann")
    expect histories(mia) == [
      "10:00 to 09:30, 1.00",
      "09:30 to 09:00, 2.00, Cy, Full body, 09:30",
      "09:00 to 12:30, 3.00",
    ]
  })
}

test "a way that's refused adds no line, even for the move that could be made" {
  play(() => {
    (mia, _, bo) = usual_day()
    shown = fitting_cy(mia, "09:30", 180)
    bo.send(Server.visits.withdraw(Seen.of(visit_of(bo))))
    expect mia.desk.send(shown) fails _
    expect histories(mia).is_empty()
  })
}

// Moves Ann to 09:00 for Cy, who cancels, and back, for nothing off. Going back helps once Di has
// 10:30–11:30 and the day runs from 08:00, since that leaves 08:00–10:00 free.
pub fn there_and_back(mia: Salon, ann: TestClient) {
  offer_times(ann, ["09:00"], 0.00)
  mia.desk.send(fitting_cy(mia, "09:30", 120))
  cancel(mia, "Cy")
  mia.set_hours(Hours { shift: span("08:00", "13:00") })
  mia.book("Di", "10:30", 60)
  offer_times(ann, ["10:00"], 0.00)
  accept(mia, "Ann")
}

test "an appointment that's back at its first time has its lines, which no other client gets" {
  play(() => {
    (mia, ann, _) = usual_day()
    there_and_back(mia, ann)
    expect history_of(mia, ann) == [line("10:00", "09:00", 0.00), line("09:00", "10:00", 0.00)]
    mia.change_address("Ann", "ed@example.com")
    expect history_of(mia, joined("ed")).is_empty() and mia.column().callers.is_empty()
  })
}

test "a move that two screens accept at once adds one line" {
  play(() => {
    simulate(only: [], () => {
      (mia, ann, _) = usual_day()
      call = accepting(mia.best_move("Ann"))
      replies = tasks.map_index(2, _ => mia.desk.post_call(call))
      expect replies.count(reply => reply.status() == 200) == 1
      expect history_of(mia, ann) == [line("10:00", "09:00", 5.00)]
      expect histories(mia) == ["10:00 to 09:00, 5.00"]
    })
  })
}

test "a move and its line are saved together, even if the server or its disk fails" {
  play(() => {
    (mia, ann, _) = usual_day()
    call = accepting(mia.best_move("Ann"))
    _ = simulate(() => mia.desk.post_call(call))
    was_moved = visit_of(ann).appointment.start == at("09:00")
    expect history_of(mia, ann) == if was_moved { [line("10:00", "09:00", 5.00)] } else { [] }
  })
}
