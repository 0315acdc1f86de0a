// Which moves are worth suggesting, and what each gains, as SPEC.md and NOTES.md say it. This is
// what the trial, the board and Accept are proved against, so it mustn't call any of their code.
import ../share/clock { Minute, Span }
import ./diary { Diary }
import ./state { Place, State }

// The client offers this time, there's an hour's notice, and it overlaps nothing in the diary.
pub spec fn can_move(diary: Diary, id: Str, start: Minute, elapsed: Int) -> Bool {
  booked = diary.appointments.get(id) else return false
  end = start + booked.details.minutes
  booked.offer is some(offer)
    and offer.starts.has(start)
    and min(start, booked.start) - elapsed > 60
    and diary.hours is some(hours)
    and hours.have_room(start, end)
    and every other_id, other in diary.appointments {
      other_id == id or end <= other.start or other.start + other.details.minutes <= start
    }
}

// Whether `span` would be free if this appointment began at `start`, and no other moved.
pub spec fn would_be_free(diary: Diary, id: Str, start: Minute, span: Span, elapsed: Int) -> Bool {
  span.start / 15 * 15 >= elapsed
    and diary.hours is some(hours)
    and hours.have_room(span.start, span.end)
    and every other_id, other in diary.appointments {
      from = if other_id == id { start } else { other.start }
      span.end <= from or from + other.details.minutes <= span.start
    }
}

// Some stretch would be free that's longer than any that's free now.
pub spec fn would_lengthen(diary: Diary, id: Str, start: Minute, elapsed: Int) -> Bool {
  any span: Span {
    would_be_free(diary, id, start, span, elapsed) and every now: Span {
      if diary.is_free(now, elapsed) { now.end - now.start < span.end - span.start }
    }
  }
}

pub spec fn would_be_largest(
  diary: Diary,
  id: Str,
  start: Minute,
  stretch: Span,
  elapsed: Int,
) -> Bool {
  would_be_free(diary, id, start, stretch, elapsed) and every span: Span {
    if would_be_free(diary, id, start, span, elapsed) {
      span.end - span.start <= stretch.end - stretch.start
    }
  }
}

// The whole rule, for a move in the saved diaries.
pub spec fn is_worth_suggesting(
  db: State,
  place: Place,
  id: Str,
  start: Minute,
  elapsed: Int,
) -> Bool {
  opaque
  diary = db.diary_on_file(place)
  booked = diary.appointments.get(id) else return false
  end = start + booked.details.minutes
  end <= 1440
    and can_move(diary, id, start, elapsed)
    and would_lengthen(diary, id, start, elapsed)
    and db.client_is_free(place, booked, Span { start, end })
}
