// What the desk is shown of each offer: the times that would help, and why the others wouldn't.
import server/backend { Staff }
import ../share/appointment { Appointment }
import ../share/clock { Minute, Span }
import ./access
import ./bookings { Booking }
import ./diary { Diary }
import ./state { Place, State }
import ./treatments { Terms }
import ./trial { try_move }
import ./worth

// All that the desk's decision depends on. The discount is in the booking's offer, and `gain` is
// how many minutes longer the largest free stretch would be.
pub data Move { booking: Booking, start: Minute, gain: Int }

pub data Suggestion {
  move: Move,
  stretch: Span,           // the largest free stretch afterward
  makes_room_for: Terms?,  // the dearest treatment that would then fit, and doesn't now
}

pub data RuledOut { reason: Text, starts: List<Minute> }

// `suggestions` has the greatest gain first, and then the least change for the client.
pub data TriedOffer {
  booking: Booking,
  suggestions: List<Suggestion> = [],
  ruled_out: List<RuledOut> = [],
}

// Whether `tried` has every move that's worth suggesting in this diary, and no other, with the
// right figures.
pub spec fn lists_just_worthwhile(
  db: State,
  place: Place,
  tried: [TriedOffer],
  elapsed: Int,
) -> Bool {
  opaque
  (every it in tried {
    it.booking.place == place and is_tried_in_full(db, it, elapsed)
  })
    and every id: Text {
      every start: Minute {
        if worth.is_worth_suggesting(db, place, id, start, elapsed) {
          any it in tried { it.booking.id == id }
        }
      }
    }
}

spec fn is_tried_in_full(db: State, tried: TriedOffer, elapsed: Int) -> Bool {
  opaque
  Booking { id, place, appointment } = tried.booking
  db.appointment_on_file(place, id) == appointment
    and (every it in tried.suggestions {
      it.move.booking == tried.booking and is_right(db, it.move, it.stretch, elapsed)
    })
    and every start: Minute {
      if worth.is_worth_suggesting(db, place, id, start, elapsed) {
        any it in tried.suggestions { it.move.start == start }
      }
    }
}

// The move is worth suggesting, `stretch` would then be the largest, and the gain is the
// difference.
pub spec fn is_right(db: State, move: Move, stretch: Span, elapsed: Int) -> Bool {
  opaque
  Move { booking, start, gain } = move
  diary = db.diary_on_file(booking.place)
  worth.is_worth_suggesting(db, booking.place, booking.id, start, elapsed)
    and worth.would_be_largest(diary, booking.id, start, stretch, elapsed)
    and gain == stretch.end - stretch.start - diary.largest_minutes(elapsed)
}

// Tries each of the diary's offered moves on its own, as if no other were accepted.
pub fn for_diary(
  db: State,
  staff: Staff,
  place: Place,
  diary: Diary,
  elapsed: Int,
) -> List<TriedOffer> {
  proved require db.holds(place, diary)
  claim succeeds and lists_just_worthwhile(db, place, result, elapsed)

  var tried = List<TriedOffer>()
  for id, appointment in diary.appointments {
    invariant every it in tried {
      it.booking.place == place and is_tried_in_full(db, it, elapsed)
    }

    invariant every done_id: Text {
      every start: Minute {
        if not _rest.has(done_id)
            and worth.is_worth_suggesting(db, place, done_id, start, elapsed) {
          any it in tried { it.booking.id == done_id }
        }
      }
    }

    if appointment.on_offer(elapsed).is_empty() { continue }
    tried.push(try_offer(db, staff, Booking { id, place, appointment }, diary, elapsed))
  }

  tried.sorted_by(it => it.booking.appointment.start)
}

fn try_offer(db: State, staff: Staff, booking: Booking, diary: Diary, elapsed: Int) -> TriedOffer {
  proved require identical(diary, db.diary_on_file(booking.place))
  proved require diary.appointments.get(booking.id) == booking.appointment
  claim succeeds and result.booking == booking and is_tried_in_full(db, result, elapsed)

  elsewhere = client_elsewhere(db, staff, booking.place, booking.appointment)
  var suggestions = List<Suggestion>(), reasons = Map<Text, List<Minute>>()
  offered = booking.appointment.offer?.starts else []
  for done, start in offered {
    invariant every it in suggestions {
      it.move.booking == booking and is_right(db, it.move, it.stretch, elapsed)
    }

    invariant every earlier in offered[..done] {
      if worth.is_worth_suggesting(db, booking.place, booking.id, earlier, elapsed) {
        any it in suggestions { it.move.start == earlier }
      }
    }

    outcome = try_move(diary, booking.id, start, elsewhere, elapsed)
    prove (outcome is :helps(_))
      == worth.is_worth_suggesting(db, booking.place, booking.id, start, elapsed)
    match outcome {
      :helps(after) => suggestions.push(suggestion(db, booking, start, diary, after, elapsed))
      :ruled_out(obstacle) => reasons.get_or_insert(obstacle.text(), []).push(start)
    }
  }

  suggestions.sort_by(it => (-it.move.gain, (it.move.start - booking.appointment.start).abs()))
  TriedOffer {
    booking,
    suggestions,
    ruled_out: reasons.map((reason, starts) => RuledOut { reason, starts }),
  }
}

fn suggestion(
  db: State,
  booking: Booking,
  start: Minute,
  before: Diary,
  after: Diary,
  elapsed: Int,
) -> Suggestion {
  claim result.move.booking == booking and result.move.start == start
  claim after.largest_stretch(elapsed) == result.stretch
  claim result.move.gain
    == result.stretch.end - result.stretch.start - before.largest_minutes(elapsed)

  stretch = after.largest_stretch(elapsed) else panic("a move that helps leaves free time")
  was = before.largest_minutes(elapsed)
  newly_fit = treatments.price_list(db)
    .map(it => it.terms)
    .filter(it => was < it.minutes <= stretch.minutes())
  Suggestion {
    move: Move { booking, start, gain: stretch.minutes() - was },
    stretch,
    makes_room_for: copy newly_fit.max_by(it => it.price.units),
  }
}

// When this client is with other therapists that day. A move mustn't put them in two rooms at once.
pub fn client_elsewhere(db: State, staff: Staff, place: Place, booked: Appointment) -> List<Span> {
  claim succeeds and every span: Span {
    db.client_is_free(place, booked, span) == every other in result { not other.overlaps(span) }
  }

  var spans = List<Span>()
  address = booked.details.client_email else return spans
  places = db.other_diaries(place)
  for done, other in places {
    invariant every span: Span {
      if every taken in spans { not taken.overlaps(span) } {
        every i in 0..done { db.diary_on_file(places[i]).leaves_client_free(booked, span) }
      }
    }

    invariant every span: Span {
      if db.client_is_free(place, booked, span) {
        every taken in spans { not taken.overlaps(span) }
      }
    }

    spans.append(access.diary_at(db, staff, other).times_of(address))
  }

  spans
}
