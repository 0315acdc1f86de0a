// One client's appointment, and their offer to move it.
import bytes { Bytes }
import ./clock { Minute, Span, minutes_in_day, quarter_hour }
import ./entries { Address, Length, Name }
import ./history { Line, leads }
import ./hours { Hours }
import ./money { Amount, Money }

// What the desk enters, and may correct later. The time isn't among it, since only an accepted
// offer changes that. `client_email` is in lower case, and says whose appointment this is.
pub data Details {
  client_name: Name,
  client_email: Address? = none,
  treatment: Name,
  minutes: Length,
  price: Amount,
}

// The client would start at any of these times on the same day, for this much off.
pub data Offer { starts: List<Minute>, discount: Amount }

// `discount` is what the client has earned by moving from `booked_start`, in one move or several.
// `history` has those moves, oldest first. The client is sent all of this.
// `usual_hours` is what the therapist's usual week gave this day when the appointment was booked.
pub data Appointment {
  details: Details,
  start: Minute,
  booked_start: Minute,
  discount: Amount = 0.00,
  offer: Offer? = none,
  usual_hours: Hours? = none,
  history: List<Line> = [],
}
  where start + details.minutes <= minutes_in_day
    and discount + (offer?.discount else 0.00) <= details.price
    and leads(history, booked_start, start)
    and history.sum(it => it.discount.units) == discount.units

pub Appointment is Bytes {
  version = 2

  // One that stands moved or discounted gets one line, for all that it has earned so far.
  fn upgrade(take saved: AppointmentV1) -> Appointment {
    spec was = old saved
    claim never panics
    claim (result.details, result.start, result.booked_start, result.discount)
      == (was.details, was.start, was.booked_start, was.discount)
    claim (result.offer, result.usual_hours) == (was.offer, was.usual_hours)
    claim result.history.size == (if result.is_moved_or_discounted() { 1 } else { 0 })
    claim every line in result.history { line.is_earlier }

    AppointmentV1 { details, start, booked_start, discount, offer, usual_hours } = take saved
    earlier = Line { from: booked_start, to: start, discount, is_earlier: true }
    history: List<Line> = if start != booked_start or discount > 0.00 { [earlier] } else { [] }
    Appointment { details, start, booked_start, discount, offer, usual_hours, history }
  }
}

// An appointment as it was saved before it had a history.
pub data AppointmentV1 {
  details: Details,
  start: Minute,
  booked_start: Minute,
  discount: Amount = 0.00,
  offer: Offer? = none,
  usual_hours: Hours? = none,
}
  where start + details.minutes <= minutes_in_day
    and discount + (offer?.discount else 0.00) <= details.price

pub AppointmentV1 is Bytes

pub fn Appointment.span(self) -> Span { @span_from(@start) }

pub fn Appointment.span_from(self, start: Minute) -> Span {
  claim result.start == start and result.end == start + @details.minutes

  Span { start, end: start + @details.minutes }
}

pub spec fn Appointment.is_clear_of(self, span: Span) -> Bool {
  @start + @details.minutes <= span.start or span.end <= @start
}

// This is false again once it has come back to its first time, with nothing off.
pub fn Appointment.is_moved_or_discounted(self) -> Bool {
  @start != @booked_start or @discount > 0.00
}

// This stays true even then.
pub fn Appointment.has_recorded_moves(self) -> Bool { not @history.is_empty() }

pub fn Appointment.to_pay(self) -> Money { @details.price - @discount }

// The discount in the open offer, if there is one.
pub fn Appointment.asked(self) -> Amount { @offer?.discount else 0.00 }

pub fn Appointment.is_for(self, address: Str) -> Bool {
  claim result == (@details.client_email is some(booked_under) and booked_under == address)

  @details.client_email == address
}

pub spec fn Appointment.differs_only_in_offer(self, other: Appointment) -> Bool {
  Appointment { ..self, offer: none } == Appointment { ..other, offer: none }
}

// An offer is for one person, treatment, length and price. Only the name's spelling may differ.
pub fn Details.has_same_terms(self, other: Details) -> Bool {
  Details { ..self, client_name: other.client_name } == other
}

const notice_minutes = 60

// Whether `start` is over an hour away, on a day that began `elapsed` minutes ago.
pub fn has_notice(start: Minute, elapsed: Int) -> Bool {
  claim result == (start - elapsed > 60)

  start - notice_minutes > elapsed
}

// The offered times that aren't yet too soon. An offer with none left has run out.
pub fn Appointment.on_offer(self, elapsed: Int) -> List<Minute> {
  claim every start: Minute {
    result.has(start)
      == (@offer is some(offer) and offer.starts.has(start) and min(start, @start) - elapsed > 60)
  }

  (@offer?.starts else []).filter(start => has_notice(min(start, @start), elapsed))
}

// Any other quarter hour at which the appointment fits these hours, with an hour's notice of both.
pub spec fn Appointment.may_offer(self, start: Minute, hours: Hours?, elapsed: Int) -> Bool {
  start % 15 == 0
    and start != @start
    and min(start, @start) - elapsed > 60
    and hours is some(worked)
    and worked.have_room(start, start + @details.minutes)
}

// The times that the client may offer. This isn't given the rest of the diary, so that it can't
// show which of them are taken.
pub fn Appointment.other_starts(self, hours: Hours?, elapsed: Int) -> List<Minute> {
  claim every start: Minute { result.has(start) == @may_offer(start, hours, elapsed) }

  var starts = List<Minute>()
  worked = hours else return starts
  if not has_notice(@start, elapsed) { return starts }

  for start in 0..=minutes_in_day - @details.minutes by quarter_hour {
    fits = worked.allow(@span_from(start))
    if fits and start != @start and has_notice(start, elapsed) { starts.push(start) }
  }

  starts
}
