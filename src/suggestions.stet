// What the desk is shown of each offer: the times that would help, and why the others wouldn't.
import server/backend { Staff }
import ../share/appointment { Appointment }
import ../share/clock { Minute, Span }
import ./access
import ./bookings { Booking }
import ./diary { Diary }
import ./state { Place, State }
import ./treatments { Terms }
import ./trial { try_move }

// All that the desk's decision depends on. The discount is in the booking's offer, and `gain` is
// how many minutes longer the largest free stretch would be.
pub data Move { booking: Booking, start: Minute, gain: Int }

pub data Suggestion {
  move: Move,
  stretch: Span,           // the largest free stretch afterward
  makes_room_for: Terms?,  // the dearest treatment that would then fit, and doesn't now
}

pub data RuledOut { reason: Text, starts: List<Minute> }

// `suggestions` has the greatest gain first, and then the least change for the client.
pub data TriedOffer {
  booking: Booking,
  suggestions: List<Suggestion> = [],
  ruled_out: List<RuledOut> = [],
}

// Tries each of the diary's offered moves on its own, as if no other were accepted.
pub fn for_diary(
  db: State,
  staff: Staff,
  place: Place,
  diary: Diary,
  elapsed: Int,
) -> List<TriedOffer> {
  var tried = List<TriedOffer>()
  for id, appointment in diary.appointments {
    if appointment.on_offer(elapsed).is_empty() { continue }
    tried.push(try_offer(db, staff, Booking { id, place, appointment }, diary, elapsed))
  }

  tried.sorted_by(it => it.booking.appointment.start)
}

fn try_offer(db: State, staff: Staff, booking: Booking, diary: Diary, elapsed: Int) -> TriedOffer {
  elsewhere = client_elsewhere(db, staff, booking.place, booking.appointment)
  var suggestions = List<Suggestion>(), reasons = Map<Text, List<Minute>>()
  for start in booking.appointment.offer?.starts else [] {
    match try_move(diary, booking.id, start, elsewhere, elapsed) {
      :helps(after) => suggestions.push(suggestion(db, booking, start, diary, after, elapsed))
      :ruled_out(obstacle) => reasons.get_or_insert(obstacle.text(), []).push(start)
    }
  }

  suggestions.sort_by(it => (-it.move.gain, (it.move.start - booking.appointment.start).abs()))
  TriedOffer {
    booking,
    suggestions,
    ruled_out: reasons.map((reason, starts) => RuledOut { reason, starts }),
  }
}

fn suggestion(
  db: State,
  booking: Booking,
  start: Minute,
  before: Diary,
  after: Diary,
  elapsed: Int,
) -> Suggestion {
  stretch = after.largest_stretch(elapsed) else panic("a move that helps leaves free time")
  was = before.largest_minutes(elapsed)
  newly_fit = treatments.price_list(db)
    .map(it => it.terms)
    .filter(it => was < it.minutes <= stretch.minutes())
  Suggestion {
    move: Move { booking, start, gain: stretch.minutes() - was },
    stretch,
    makes_room_for: copy newly_fit.max_by(it => it.price.units),
  }
}

// When this client is with other therapists that day. A move mustn't put them in two rooms at once.
pub fn client_elsewhere(db: State, staff: Staff, place: Place, booked: Appointment) -> List<Span> {
  claim succeeds and every span: Span {
    db.client_is_free(place, booked, span) == every other in result { not other.overlaps(span) }
  }

  var spans = List<Span>()
  address = booked.details.client_email else return spans
  places = db.other_diaries(place)
  for done, other in places {
    invariant every span: Span {
      if every taken in spans { not taken.overlaps(span) } {
        every i in 0..done { db.diary_on_file(places[i]).leaves_client_free(booked, span) }
      }
    }

    invariant every span: Span {
      if db.client_is_free(place, booked, span) {
        every taken in spans { not taken.overlaps(span) }
      }
    }

    spans.append(access.diary_at(db, staff, other).times_of(address))
  }

  spans
}
