// Finds the best way to each start in one diary. There can be 200,000 pairs of moves in a day, so
// this doesn't put each through `try_move`. It goes by the room that a client would leave behind.
import server/backend { Staff }
import ../share/appointment { Appointment, has_notice }
import ../share/clock { Minute, Span, minutes_in_day }
import ../share/way { Mover, Moves, Step, Way }
import ./diary { Diary, is_open_for }
import ./state { Place, State }
import ./suggestions { client_elsewhere }

// Returns the best way to each of these spans that has one, whatever it costs.
pub fn best_ways(
  db: State,
  staff: Staff,
  place: Place,
  diary: Diary,
  spans: [Span],
  elapsed: Int,
) -> List<Way> {
  var elsewhere = Elsewhere()
  for id, booked in diary.appointments {
    if booked.offer is not none { elsewhere[id] = client_elsewhere(db, staff, place, booked) }
  }

  ways_in(diary, elsewhere, spans, elapsed)
}

fn ways_in(diary: Diary, elsewhere: Elsewhere, spans: [Span], elapsed: Int) -> List<Way> {
  openings = all_openings(diary, elsewhere, elapsed)
  spans.filter_map(span => {
    moves = if diary.has_free(span, elapsed) {
      Moves.no_move
    } else {
      try best_moves(openings, span)
    }

    Way { span, moves }
  })
}

// When each appointment's client is with other therapists, for those that have an offer.
type Elsewhere = Map<Text, List<Span>>

// Once `earlier` was accepted, the board would suggest moving `mover` to any of `starts`, which
// are nearest first. That would free all of `room` that they don't land on.
data Opening { earlier: Step?, mover: Mover, starts: List<Minute>, room: Span }

fn all_openings(diary: Diary, elsewhere: Elsewhere, elapsed: Int) -> List<Opening> {
  firsts = openings_in(diary, none, elsewhere, elapsed)
  seconds = firsts.flat_map(first => first.starts.flat_map(to => {
    between = diary.with_move(first.mover.id, to)
    openings_in(between, Step { mover: first.mover, to }, elsewhere, elapsed)
  }))

  firsts + seconds
}

fn openings_in(diary: Diary, earlier: Step?, elsewhere: Elsewhere, elapsed: Int) -> List<Opening> {
  largest = diary.largest_minutes(elapsed)
  var openings = List<Opening>()
  for id, booked in diary.appointments {
    offer = booked.offer else continue
    if not has_notice(booked.start, elapsed) { continue }

    // Only the room that they leave can become longer than the largest free stretch.
    room = diary.room_around(booked.span(), elapsed)
    if room.minutes() <= largest { continue }
    starts = offer.starts.filter(to => {
      longest_left =
        max(min(to, room.end) - room.start, room.end - max(to + booked.details.minutes, room.start))
      longest_left > largest and can_land(diary, id, booked, to, elsewhere[id], elapsed)
    })

    openings.push(Opening {
      earlier,
      mover: mover_of(id, booked),
      starts: starts.sorted_by(to => (to - booked.start).abs()),
      room,
    })
  }

  openings
}

fn can_land(
  diary: Diary,
  id: Str,
  booked: Appointment,
  to: Minute,
  elsewhere: [Span],
  elapsed: Int,
) -> Bool {
  if to + booked.details.minutes > minutes_in_day { return false }
  landing = booked.span_from(to)
  has_notice(to, elapsed)
    and is_open_for(diary.hours, landing)
    and not elsewhere.any(other => other.overlaps(landing))
    and diary.clash(id, landing) is none
}

fn mover_of(id: Str, booked: Appointment) -> Mover {
  Mover {
    id,
    name: booked.details.client_name,
    email: booked.details.client_email,
    span: booked.span(),
    discount: booked.asked(),
  }
}

// The pence, the moves and the minutes shifted. The lowest is the best.
type Rank = (Int, Int, Int)

// A way's last move is only worth making if it frees some of `span`, which is then in its room.
fn best_moves(openings: [Opening], span: Span) -> Moves? {
  var best: (Rank, Moves)? = none
  for opening in openings {
    if not opening.room.covers(span) { continue }
    minutes = opening.mover.span.minutes()
    to = opening.starts.first_where(it => it + minutes <= span.start or span.end <= it)
      else continue
    rank = opening.rank(to)
    if best is some((lowest, _)) and lowest <= rank { continue }
    best = (rank, opening.moves(to))
  }

  best?.1
}

fn Opening.moves(self, to: Minute) -> Moves {
  last = Step { mover: @mover, to }
  if @earlier is some(first) { :two(first, last) } else { :one(last) }
}

fn Opening.rank(self, to: Minute) -> Rank {
  (pence, shift) = (@mover.discount.units, (to - @mover.span.start).abs())
  first = @earlier else return (pence, 1, shift)
  (pence + first.mover.discount.units, 2, shift + (first.to - first.mover.span.start).abs())
}
