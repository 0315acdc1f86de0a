// One client's appointment.
import ./clock { Minute, Span, minutes_in_day }
import ./entries { Address, Length, Name }
import ./money { Amount }

// What the desk enters, and may correct later. The time isn't among it, since only an accepted
// offer changes that. `client_email` is in lower case, and says whose appointment this is.
pub data Details {
  client_name: Name,
  client_email: Address? = none,
  treatment: Name,
  minutes: Length,
  price: Amount,
}

pub data Appointment { details: Details, start: Minute }
  where start + details.minutes <= minutes_in_day

pub fn Appointment.span(self) -> Span { Span { start: @start, end: @start + @details.minutes } }
