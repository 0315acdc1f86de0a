// Finds the best way to each start in one diary. There can be 200,000 pairs of moves in a day, so
// this doesn't put each through `try_move`. It goes by the room that a client would leave behind.
import server/backend { Staff }
import ../share/appointment { Appointment, has_notice }
import ../share/clock { Minute, Span, minutes_in_day }
import ../share/entries { Length }
import ../share/way { Mover, Moves, Step, Way }
import ./diary { Diary, is_open_for }
import ./state { Place, State }
import ./suggestions { client_elsewhere }
import ./way_worth { is_as_good, is_suggested, is_way }
import ./worth { would_be_free }

// Returns the best way to each of these spans that has one, whatever it costs.
pub fn best_ways(
  db: State,
  staff: Staff,
  place: Place,
  diary: Diary,
  spans: [Span],
  elapsed: Int,
) -> List<Way> {
  claim succeeds and are_best(db, place, diary, spans, result, elapsed)

  var times = Map<Text, List<Span>>()
  for id, booked in diary.appointments {
    invariant every done_id, done in diary.appointments {
      _rest.has(done_id)
        or done.offer is none
        or (times.get(done_id) is some(busy) and is_elsewhere(db, place, done, busy))
    }

    if booked.offer is not none { times[id] = client_elsewhere(db, staff, place, booked) }
  }

  elsewhere = Elsewhere { times, db: proof_only(db), place: proof_only(place) }
  ways_in(diary, elsewhere, spans, elapsed)
}

// When the client of each appointment that has an offer is with other therapists, by its id. `db`
// and `place` tell the proofs where that came from.
data Elsewhere { times: Map<Text, List<Span>>, db: ProofOnly<State>, place: ProofOnly<Place> }

fn ways_in(diary: Diary, elsewhere: Elsewhere, spans: [Span], elapsed: Int) -> List<Way> {
  proved require elsewhere.covers(diary)
  claim are_best(elsewhere.db, elsewhere.place, diary, spans, result, elapsed)

  openings = all_openings(diary, elsewhere, elapsed)
  spans.filter_map(span => best_way(diary, elsewhere, openings, span, elapsed))
}

fn best_way(
  diary: Diary,
  elsewhere: Elsewhere,
  openings: [Opening],
  span: Span,
  elapsed: Int,
) -> Way? {
  spec db = elsewhere.db
  spec place = elsewhere.place
  proved require are_all_openings(elsewhere, diary, openings, elapsed)
  claim if result is some(found) {
    found.span == span
      and is_way(db, place, diary, found, elapsed)
      and is_best(db, place, diary, found, elapsed)
  } else {
    every way: Way {
      way.span != span or not is_way(db, place, diary, way, elapsed)
    }
  }

  if diary.has_free(span, elapsed) { return Way { span, moves: :no_move } }
  Way { span, moves: try best_moves(openings, span) }
}

// Once `earlier` was accepted, the board would suggest moving `mover` to any of `starts`, which
// are nearest first. That would free all of `room` that they don't land on.
data Opening { earlier: Step?, mover: Mover, starts: List<Minute>, room: Span }

fn all_openings(diary: Diary, elsewhere: Elsewhere, elapsed: Int) -> List<Opening> {
  proved require elsewhere.covers(diary)
  claim are_all_openings(elsewhere, diary, result, elapsed)

  firsts = openings_in(diary, none, elsewhere, elapsed)
  prove every it in firsts { it.gives_ways(elsewhere, diary, elapsed) }
  var seconds = List<Opening>()
  for done, first in firsts {
    invariant every it in seconds { it.gives_ways(elsewhere, diary, elapsed) }
    invariant every earlier in firsts[..done] {
      every to in earlier.starts {
        has_seconds(elsewhere, diary, Step { mover: earlier.mover, to }, seconds, elapsed)
      }
    }

    for tried, to in first.starts {
      invariant every it in seconds { it.gives_ways(elsewhere, diary, elapsed) }
      invariant every earlier in firsts[..done] {
        every at in earlier.starts {
          has_seconds(elsewhere, diary, Step { mover: earlier.mover, to: at }, seconds, elapsed)
        }
      }

      invariant every at in first.starts[..tried] {
        has_seconds(elsewhere, diary, Step { mover: first.mover, to: at }, seconds, elapsed)
      }

      seconds.append(openings_after(diary, Step { mover: first.mover, to }, elsewhere, elapsed))
    }
  }

  proof no_way_is_missed(elsewhere, diary, firsts, seconds, elapsed)
  firsts + seconds
}

// The openings for a second move.
fn openings_after(diary: Diary, first: Step, elsewhere: Elsewhere, elapsed: Int) -> List<Opening> {
  proved require elsewhere.covers(diary)
    and is_suggested(elsewhere.db, elsewhere.place, diary, first, elapsed)
  claim every it in result { it.gives_ways(elsewhere, diary, elapsed) }
  claim has_seconds(elsewhere, diary, first, result, elapsed)

  between = diary.with_move(first.mover.id, first.to)
  prove elsewhere.covers(between)
  seconds = openings_in(between, first, elsewhere, elapsed)
  proof no_second_is_missed(elsewhere, diary, first, between, seconds, elapsed)
  seconds
}

fn openings_in(diary: Diary, earlier: Step?, elsewhere: Elsewhere, elapsed: Int) -> List<Opening> {
  proved require elsewhere.covers(diary)
  claim every it in result {
    it.earlier == earlier and it.is_true_of(elsewhere, diary, elapsed)
  }

  claim have_every_move(elsewhere, diary, result, elapsed)

  largest = diary.largest_minutes(elapsed)
  var openings = List<Opening>()
  for id, _ in diary.appointments {
    invariant every it in openings {
      it.earlier == earlier and it.is_true_of(elsewhere, diary, elapsed)
    }

    invariant every step: Step {
      if is_suggested(elsewhere.db, elsewhere.place, diary, step, elapsed)
          and not _rest.has(step.mover.id) {
        any it in openings { it.has(diary, step, elapsed) }
      }
    }

    if opening_for(diary, id, earlier, elsewhere, largest, elapsed) is some(it) {
      openings.push(it)
    }
  }

  openings
}

fn opening_for(
  diary: Diary,
  id: Str,
  earlier: Step?,
  elsewhere: Elsewhere,
  largest: Int,
  elapsed: Int,
) -> Opening? {
  spec db = elsewhere.db
  spec place = elsewhere.place
  proved require elsewhere.covers(diary) and diary.appointments.has(id)
  proved require is_largest(diary, largest, elapsed)
  claim if result is some(it) {
    it.earlier == earlier and it.is_true_of(elsewhere, diary, elapsed)
  }

  claim every step: Step {
    if step.mover.id == id and is_suggested(db, place, diary, step, elapsed) {
      result is some(it) and it.has(diary, step, elapsed)
    }
  }

  booked = diary.appointments[id]
  offer = try booked.offer
  if not has_notice(booked.start, elapsed) { return none }

  // Only the room that they leave can become longer than the largest free stretch.
  room = diary.room_around(id, elapsed)
  prove every to: Minute {
    worth.would_lengthen(diary, id, to, elapsed)
      == (longest_left(room, to, booked.details.minutes) > largest)
  } by {
    lengthens_only_in_room(diary, id, to, room, largest, elapsed)
  }

  if room.minutes() <= largest { return none }
  busy = elsewhere.times[id]
  mover = mover_of(id, booked)
  prove is_elsewhere(db, place, booked, busy)
  var starts = List<Minute>()
  for done, to in offer.starts {
    invariant every it in starts {
      is_suggested(db, place, diary, Step { mover, to: it }, elapsed)
    }

    invariant every it in offer.starts[..done] {
      if is_suggested(db, place, diary, Step { mover, to: it }, elapsed) { starts.has(it) }
    }

    helps = longest_left(room, to, booked.details.minutes) > largest
      and can_land(diary, id, booked, to, busy, elapsed)
    prove helps == is_suggested(db, place, diary, Step { mover, to }, elapsed)
    if helps { starts.push(to) }
  }

  prove every step: Step {
    if step.mover.id == id and is_suggested(db, place, diary, step, elapsed) { starts.has(step.to) }
  } by {
    prove offer.starts.has(step.to)
    prove is_suggested(db, place, diary, Step { mover, to: step.to }, elapsed)
  }

  spec helpful = starts
  opening = Opening {
    earlier,
    mover,
    starts: starts.sorted_by(to => (to - booked.start).abs()),
    room,
  }

  prove opening.is_nearest_first()
  prove every to: Minute { opening.starts.has(to) == helpful.has(to) }
  prove every to: Minute {
    every span: Span {
      if opening.frees(to, span) { would_be_free(diary, id, to, span, elapsed) }
    }
  }

  prove every to: Minute {
    every span: Span {
      if would_be_free(diary, id, to, span, elapsed) and not diary.is_free(span, elapsed) {
        opening.frees(to, span)
      }
    }
  }

  opening
}

// The longer of what's left of `room` before and after an appointment at `to`.
fn longest_left(room: Span, to: Minute, minutes: Length) -> Int {
  max(min(to, room.end) - room.start, room.end - max(to + minutes, room.start))
}

fn can_land(
  diary: Diary,
  id: Str,
  booked: Appointment,
  to: Minute,
  elsewhere: [Span],
  elapsed: Int,
) -> Bool {
  proved require diary.appointments.get(id) == booked
  claim result
    == (to + booked.details.minutes <= 1440
      and to - elapsed > 60
      and diary.has_room_to_move(id, to)
      and every other in elsewhere {
        not other.overlaps(Span { start: to, end: to + booked.details.minutes })
      })

  if to + booked.details.minutes > minutes_in_day { return false }
  landing = booked.span_from(to)
  has_notice(to, elapsed)
    and is_open_for(diary.hours, landing)
    and not elsewhere.any(other => other.overlaps(landing))
    and diary.clash(id, landing) is none
}

fn mover_of(id: Str, booked: Appointment) -> Mover {
  Mover {
    id,
    name: booked.details.client_name,
    email: booked.details.client_email,
    span: booked.span(),
    discount: booked.asked(),
  }
}

// The pence, the moves and the minutes shifted. The lowest is the best.
type Rank = (Int, Int, Int)

// A way's last move is only worth making if it frees some of `span`, which is then in its room.
fn best_moves(openings: [Opening], span: Span) -> Moves? {
  proved require every it in openings { it.is_nearest_first() }
  claim if result is some(moves) {
    any it in openings {
      any to in it.starts { it.frees(to, span) and it.moves(to) == moves }
    }
  }

  claim every it in openings {
    every to in it.starts {
      if it.frees(to, span) { result is some(moves) and is_as_good(moves, it.moves(to)) }
    }
  }

  var best: (Rank, Moves)? = none
  for done, opening in openings {
    invariant if best is some((rank, moves)) {
      is_rank_of(rank, moves) and any it in openings {
        any to in it.starts { it.frees(to, span) and it.moves(to) == moves }
      }
    }

    invariant every it in openings[..done] {
      every to in it.starts {
        if it.frees(to, span) { best is some((_, moves)) and is_as_good(moves, it.moves(to)) }
      }
    }

    if not opening.room.covers(span) { continue }
    minutes = opening.mover.span.minutes()
    to = opening.starts.first_where(it => it + minutes <= span.start or span.end <= it)
      else continue
    prove every other in opening.starts {
      if opening.frees(other, span) { is_as_good(opening.moves(to), opening.moves(other)) }
    }

    rank = opening.rank(to)
    if best is some((lowest, _)) and lowest <= rank { continue }
    best = (rank, opening.moves(to))
  }

  best?.1
}

fn Opening.moves(self, to: Minute) -> Moves {
  last = Step { mover: @mover, to }
  if @earlier is some(first) { :two(first, last) } else { :one(last) }
}

fn Opening.rank(self, to: Minute) -> Rank {
  claim is_rank_of(result, @moves(to))

  (pence, shift) = (@mover.discount.units, (to - @mover.span.start).abs())
  first = @earlier else return (pence, 1, shift)
  (pence + first.mover.discount.units, 2, shift + (first.to - first.mover.span.start).abs())
}

// ## For the proofs

// `found` has only real ways to these spans, and one that's as good as any other to its span.
pub spec fn are_best(
  db: State,
  place: Place,
  diary: Diary,
  spans: [Span],
  found: [Way],
  elapsed: Int,
) -> Bool {
  (every way in found {
    spans.has(way.span) and is_way(db, place, diary, way, elapsed)
  })
    and (every listed in found { is_best(db, place, diary, listed, elapsed) })
    and every way: Way {
      if spans.has(way.span) and is_way(db, place, diary, way, elapsed) {
        any listed in found { listed.span == way.span }
      }
    }
}

pub spec fn is_best(db: State, place: Place, diary: Diary, listed: Way, elapsed: Int) -> Bool {
  opaque
  every way: Way {
    if way.span == listed.span and is_way(db, place, diary, way, elapsed) {
      is_as_good(listed.moves, way.moves)
    }
  }
}

spec fn Elsewhere.covers(self, diary: Diary) -> Bool {
  every id, booked in diary.appointments {
    booked.offer is none
      or (@times.get(id) is some(busy) and is_elsewhere(@db, @place, booked, busy))
  }
}

spec fn is_elsewhere(db: State, place: Place, booked: Appointment, busy: [Span]) -> Bool {
  opaque
  every span: Span {
    db.client_is_free(place, booked, span) == every other in busy { not other.overlaps(span) }
  }
}

spec fn Opening.frees(self, to: Minute, span: Span) -> Bool {
  @room.start <= span.start
    and span.end <= @room.end
    and (to + @mover.span.end - @mover.span.start <= span.start or span.end <= to)
}

spec fn Opening.is_nearest_first(self) -> Bool {
  every i in 0..@starts.size {
    every j in i..@starts.size {
      (@starts[i] - @mover.span.start).abs() <= (@starts[j] - @mover.span.start).abs()
    }
  }
}

// Each of the opening's moves would be suggested in `diary`, and would free what it says.
spec fn Opening.is_true_of(self, elsewhere: Elsewhere, diary: Diary, elapsed: Int) -> Bool {
  @is_nearest_first() and every to in @starts {
    is_suggested(elsewhere.db, elsewhere.place, diary, Step { mover: @mover, to }, elapsed)
      and every span: Span {
        if @frees(to, span) { would_be_free(diary, @mover.id, to, span, elapsed) }
      }
  }
}

// The opening has this move, and all the time that it would add to what's free in `diary`.
spec fn Opening.has(self, diary: Diary, step: Step, elapsed: Int) -> Bool {
  (@mover.id, @mover.span.start, @mover.discount)
      == (step.mover.id, step.mover.span.start, step.mover.discount)
    and @starts.has(step.to)
    and every span: Span {
      if would_be_free(diary, @mover.id, step.to, span, elapsed)
          and not diary.is_free(span, elapsed) {
        @frees(step.to, span)
      }
    }
}

// Whatever the opening frees, it gives a way to.
spec fn Opening.gives_ways(self, elsewhere: Elsewhere, diary: Diary, elapsed: Int) -> Bool {
  opaque
  @is_nearest_first() and every to in @starts {
    every span: Span {
      if @frees(to, span) {
        is_way(elsewhere.db, elsewhere.place, diary, Way { span, moves: @moves(to) }, elapsed)
      }
    }
  }
}

// The opening has a move to the same time as `way`, which is as good.
spec fn Opening.matches(self, way: Way) -> Bool {
  opaque
  any to in @starts { @frees(to, way.span) and is_as_good(@moves(to), way.moves) }
}

spec fn are_all_openings(
  elsewhere: Elsewhere,
  diary: Diary,
  openings: [Opening],
  elapsed: Int,
) -> Bool {
  (every it in openings { it.gives_ways(elsewhere, diary, elapsed) }) and every way: Way {
    if is_way(elsewhere.db, elsewhere.place, diary, way, elapsed)
        and not diary.is_free(way.span, elapsed) {
      any it in openings { it.matches(way) }
    }
  }
}

// The openings match every way that needs a second move after `first`.
spec fn has_seconds(
  elsewhere: Elsewhere,
  diary: Diary,
  first: Step,
  openings: [Opening],
  elapsed: Int,
) -> Bool {
  every way: Way {
    if needs_second_after(elsewhere, diary, first, way, elapsed) {
      any it in openings { it.matches(way) }
    }
  }
}

// Whether this is a way that begins with the same move as `first`, which isn't enough by itself.
spec fn needs_second_after(
  elsewhere: Elsewhere,
  diary: Diary,
  first: Step,
  way: Way,
  elapsed: Int,
) -> Bool {
  opaque
  way.moves is :two(earlier, _)
    and (earlier.mover.id, earlier.to) == (first.mover.id, first.to)
    and is_way(elsewhere.db, elsewhere.place, diary, way, elapsed)
    and not would_be_free(diary, first.mover.id, first.to, way.span, elapsed)
}

spec fn is_largest(diary: Diary, largest: Int, elapsed: Int) -> Bool {
  (every span: Span {
    if diary.is_free(span, elapsed) { span.end - span.start <= largest }
  })
    and (largest == 0 or any span: Span {
      diary.is_free(span, elapsed) and span.end - span.start == largest
    })
}

proof fn lengthens_only_in_room(
  diary: Diary,
  id: Str,
  to: Minute,
  room: Span,
  largest: Int,
  elapsed: Int,
) {
  require diary.appointments.has(id), is_largest(diary, largest, elapsed)
  require diary.is_free_without(id, room, elapsed)
  require every span: Span {
    if diary.is_free_without(id, span, elapsed) and not diary.is_free(span, elapsed) {
      room.covers(span)
    }
  }

  claim worth.would_lengthen(diary, id, to, elapsed)
    == (longest_left(room, to, diary.appointments[id].details.minutes) > largest)

  minutes = diary.appointments[id].details.minutes
  if min(to, room.end) - room.start > largest {
    prove would_be_free(diary, id, to, Span { start: room.start, end: min(to, room.end) }, elapsed)
  } else if room.end - max(to + minutes, room.start) > largest {
    prove would_be_free(
      diary,
      id,
      to,
      Span { start: max(to + minutes, room.start), end: room.end },
      elapsed,
    )
  } else {
    prove every span: Span {
      if would_be_free(diary, id, to, span, elapsed) { span.end - span.start <= largest }
    } by {
      prove diary.is_free_without(id, span, elapsed)
      prove span.end <= to or to + minutes <= span.start
    }
  }
}

spec fn is_rank_of(rank: Rank, moves: Moves) -> Bool {
  rank.0 == way_worth.pence(moves)
    and rank.1 == way_worth.count(moves)
    and rank.2 == way_worth.minutes_shifted(moves)
}

spec fn have_every_move(
  elsewhere: Elsewhere,
  diary: Diary,
  openings: [Opening],
  elapsed: Int,
) -> Bool {
  every step: Step {
    if is_suggested(elsewhere.db, elsewhere.place, diary, step, elapsed) {
      any it in openings { it.has(diary, step, elapsed) }
    }
  }
}

// If a way's first move frees the caller's time, that move alone is as good. Otherwise it's matched
// by an opening that follows that move.
proof fn no_way_is_missed(
  elsewhere: Elsewhere,
  diary: Diary,
  firsts: [Opening],
  seconds: [Opening],
  elapsed: Int,
) {
  spec db = elsewhere.db
  spec place = elsewhere.place

  require have_every_move(elsewhere, diary, firsts, elapsed)
  require every first in firsts {
    first.earlier is none and every to in first.starts {
      has_seconds(elsewhere, diary, Step { mover: first.mover, to }, seconds, elapsed)
    }
  }

  claim every way: Way {
    if is_way(db, place, diary, way, elapsed) and not diary.is_free(way.span, elapsed) {
      (any it in firsts { it.matches(way) }) or any it in seconds { it.matches(way) }
    }
  } by {
    if way.moves is :one(step) | :two(step, _) {
      prove is_suggested(db, place, diary, step, elapsed)
      if would_be_free(diary, step.mover.id, step.to, way.span, elapsed) {
        prove every it in firsts {
          if it.has(diary, step, elapsed) { it.matches(way) }
        } by {
          prove it.frees(step.to, way.span) and is_as_good(it.moves(step.to), way.moves)
        }
      } else {
        prove every first in firsts {
          if first.has(diary, step, elapsed) {
            any it in seconds { it.matches(way) }
          }
        } by {
          prove needs_second_after(
            elsewhere,
            diary,
            Step { mover: first.mover, to: step.to },
            way,
            elapsed,
          )
        }
      }
    }
  }
}

proof fn no_second_is_missed(
  elsewhere: Elsewhere,
  diary: Diary,
  first: Step,
  between: Diary,
  seconds: [Opening],
  elapsed: Int,
) {
  spec db = elsewhere.db
  spec place = elsewhere.place

  require is_suggested(db, place, diary, first, elapsed)
  require identical(between, diary.with_move(first.mover.id, first.to))
  require have_every_move(elsewhere, between, seconds, elapsed)
  require every it in seconds { it.earlier == first }

  claim has_seconds(elsewhere, diary, first, seconds, elapsed)

  prove every span: Span {
    between.is_free(span, elapsed) == would_be_free(diary, first.mover.id, first.to, span, elapsed)
  }

  prove every way: Way {
    if needs_second_after(elsewhere, diary, first, way, elapsed) {
      any it in seconds { it.matches(way) }
    }
  } by {
    if way.moves is :two(earlier, second) {
      prove is_suggested(db, place, diary, earlier, elapsed)
      prove earlier.mover.span.start == first.mover.span.start
        and earlier.mover.discount == first.mover.discount
      prove is_suggested(db, place, between, second, elapsed)
      prove would_be_free(between, second.mover.id, second.to, way.span, elapsed)
      prove every it in seconds {
        if it.has(between, second, elapsed) { it.matches(way) }
      } by {
        prove it.frees(second.to, way.span) and is_as_good(it.moves(second.to), way.moves)
      }
    }
  }
}
