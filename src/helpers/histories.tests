// Reading appointments' histories.
import server/scenarios { TestClient }
import ../../share/clock { time_text }
import ../../share/history { Line }
import ../../share/money { Amount }
import ./salon { Salon, visit_of }
import ./samples { at }

pub fn line(from: Str, to: Str, discount: Amount) -> Line {
  Line { from: at(from), to: at(to), discount }
}

// The lines that the desk is sent, which have to be the ones that the client is.
pub fn history_of(mia: Salon, client: TestClient) -> List<Line> {
  visit = visit_of(client)
  expect mia.column().bookings.any(it => it.id == visit.id and it.appointment == visit.appointment)
  visit.appointment.history
}

// Each line in the diary with its caller, as in "11:30 to 12:30, 3.00, Cy, Full body, 09:30".
pub fn histories(mia: Salon) -> List<Text> {
  column = mia.column()
  var texts = List<Text>()
  for booking in column.bookings {
    for position, it in booking.appointment.history {
      var text = "{time_text(it.from)} to {time_text(it.to)}, {it.discount}"
      if column.callers.get(booking.id)?.get(position) is some(caller) {
        text.add(", {caller.name}, {caller.treatment}, {time_text(caller.start)}")
      }

      texts.push(text)
    }
  }

  texts
}
