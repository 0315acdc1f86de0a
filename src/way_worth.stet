// What a way to fit a caller in is, and which is best, as NOTES.md says it. This is what the search
// and the booking are proved against, so it mustn't call any of their code.
import ../share/clock { Span }
import ../share/way { Mover, Moves, Step, Way }
import ./diary { Diary }
import ./state { Place, State }
import ./worth

// The board would suggest this move if `diary` were the one at `place`.
pub spec fn is_suggested(db: State, place: Place, diary: Diary, step: Step, elapsed: Int) -> Bool {
  opaque
  Step { mover, to } = step
  booked = diary.appointments.get(mover.id) else return false
  end = to + booked.details.minutes
  names_truly(diary, mover)
    and end <= 1440
    and worth.can_move(diary, mover.id, to, elapsed)
    and worth.would_lengthen(diary, mover.id, to, elapsed)
    and db.client_is_free(place, booked, Span { start: to, end })
}

// The appointment has this client and this time, and its offer asks for this discount.
pub spec fn names_truly(diary: Diary, mover: Mover) -> Bool {
  diary.appointments.get(mover.id) is some(booked)
    and booked.details.client_email == mover.email
    and booked.start == mover.span.start
    and booked.offer?.discount == mover.discount
}

// Each move would be suggested in its turn, and the caller's time would then be free.
pub spec fn is_way(db: State, place: Place, diary: Diary, way: Way, elapsed: Int) -> Bool {
  opaque
  match way.moves {
    :no_move => diary.is_free(way.span, elapsed)
    :one(only) => is_suggested(db, place, diary, only, elapsed)
      and worth.would_be_free(diary, only.mover.id, only.to, way.span, elapsed)
    :two(first, second) => {
      if not is_suggested(db, place, diary, first, elapsed) { return false }
      between = diary.with_move(first.mover.id, first.to)
      is_suggested(db, place, between, second, elapsed)
        and worth.would_be_free(between, second.mover.id, second.to, way.span, elapsed)
    }
  }
}

pub spec fn pence(moves: Moves) -> Int {
  match moves {
    :no_move => 0
    :one(only) => only.mover.discount.units
    :two(first, second) => first.mover.discount.units + second.mover.discount.units
  }
}

pub spec fn count(moves: Moves) -> Int {
  match moves {
    :no_move => 0
    :one(_) => 1
    :two(_, _) => 2
  }
}

pub spec fn minutes_shifted(moves: Moves) -> Int {
  match moves {
    :no_move => 0
    :one(only) => shift(only)
    :two(first, second) => shift(first) + shift(second)
  }
}

spec fn shift(step: Step) -> Int {
  max(step.to - step.mover.span.start, step.mover.span.start - step.to)
}

// The cheapest is best, then the one with fewest moves, and then the one that shifts clients least.
pub spec fn is_as_good(a: Moves, b: Moves) -> Bool {
  if pence(a) != pence(b) { return pence(a) < pence(b) }
  if count(a) != count(b) { return count(a) < count(b) }
  minutes_shifted(a) <= minutes_shifted(b)
}
