// Random changes to a day, and what a client's last letter then has to agree with.
import random { Rng }
import time
import server/scenarios { TestClient }
import ../../share/appointment { Details }
import ../../share/clock { time_text }
import ../bookings { Booking }
import ../visits { Visit }
import ./salon { Salon, offer_call }
import ./samples { details_for }

pub const client_names: List<Text> = ["ann", "bo"]

// Books, cancels, hands on, edits or moves an appointment. The client's name tells them apart.
pub fn change_at_random(diary: Salon, clients: [TestClient], label: Str, edit rng: Rng) {
  (bookings, address) = (diary.column().bookings, "{client_names[rng.below(2)]}@example.com")
  start = time_text(540 + 60 * rng.below(4))
  Booking { id, place, appointment } = bookings.get(rng.below(bookings.size + 1)) else {
    details = Details { ..details_for("Ann", 30), client_name: label, client_email: address }
    of_day = time.TimeOfDay.parse(start) else never
    _ = diary.desk.post_call(Server.bookings.add(diary.place, of_day, details))
    return
  }

  name = appointment.details.client_name
  match rng.below(6) {
    0..=2 => diary.cancel(name)
    3 => if not appointment.is_moved_or_discounted() { diary.change_address(name, address) }
    4 => diary.correct(name, was => Details { ..was, price: was.price + 1.00 })
    else => {
      offer = offer_call(Visit { id, place, appointment }, ["09:15", "12:30"], 1.00)
      for client in clients { _ = client.post_call(offer) }
      _ = diary.accept_any()
    }
  }
}

// As in "10:00 with Eve".
pub fn standing_for(name: Str, diaries: [Salon]) -> List<Text> {
  diaries.map(it => it.column()).flat_map(column => {
    own = column.bookings.filter(it => it.appointment.is_for("{name}@example.com"))
    own.map(it => "{time_text(it.appointment.start)} with {column.therapist}")
  })
}

pub fn check_last_letter(name: Str, diaries: [Salon], subject: Str, text: Str) {
  standing = standing_for(name, diaries)
  if not subject.contains("cancelled") {
    expect standing.any(it => subject.contains(it[..5]) and text.contains(it[5..]))
    return
  }

  expect subject.contains("still booked") == not standing.is_empty()
  expect standing.all(it => text.contains(it))
  expect text.split_text(" with ").list().size == standing.size + 1
}
