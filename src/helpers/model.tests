// A slow model of one day, written from SPEC.md and NOTES.md. It goes through the day a minute at a
// time, and calls none of the program's code.
import ../../share/clock { Span }
import ../../share/hours { Hours }

// `caller` is the name, treatment and start of whomever the move made room for.
pub data PastMove { from: Int, to: Int, discount: Int, caller: (Text, Text, Int)? = none }

// `name` is different for each one. Amounts are in whole pounds.
pub data Slot {
  name: Text,
  client: Int,
  therapist: Int,
  start: Int,
  minutes: Int,
  discount: Int = 0,
  offered: List<Int> = [],
  asked: Int = 0,
  history: List<PastMove> = [],
}

// `hours` has each therapist's, and `now` is how many minutes ago the day began. `removed` is a
// therapist who no longer works here.
pub data Day { hours: List<Hours>, slots: List<Slot> = [], now: Int, removed: Int? = none }

fn is_within(minute: Int, span: Span) -> Bool { span.start <= minute < span.end }

pub fn is_working(hours: Hours, start: Int, minutes: Int) -> Bool {
  for minute in start..start + minutes {
    if not is_within(minute, hours.shift) { return false }
    if hours.break_time is some(taken) and is_within(minute, taken) { return false }
  }

  true
}

fn Slot.takes(self, minute: Int) -> Bool { @start <= minute < @start + @minutes }

// Whether `slot` shares a minute with another one that `counts`.
fn Day.meets_another(self, slot: Slot, counts: fn(Slot) -> Bool) -> Bool {
  for other in @slots {
    if other.name == slot.name or not counts(other) { continue }
    for minute in slot.start..slot.start + slot.minutes {
      if other.takes(minute) { return true }
    }
  }

  false
}

pub fn Day.has_room(self, slot: Slot) -> Bool {
  is_working(@hours[slot.therapist], slot.start, slot.minutes)
    and not @meets_another(slot, other => other.therapist == slot.therapist)
}

pub fn Day.end_offers(edit self, counts: fn(Slot) -> Bool) {
  @slots = @slots.map(slot => if counts(slot) {
    Slot { ..slot, offered: [], asked: 0 }
  } else {
    copy slot
  })
}

// The length of the therapist's largest free stretch.
pub fn Day.largest(self, therapist: Int) -> Int {
  (hours, booked) = (@hours[therapist], @slots.filter(slot => slot.therapist == therapist))
  var best = 0, run = 0
  for minute in hours.shift.start..hours.shift.end {
    quarter_has_begun = minute - minute % 15 < @now
    is_free = not quarter_has_begun
      and is_working(hours, minute, 1)
      and not booked.any(it => it.takes(minute))
    run = if is_free { run + 1 } else { 0 }
    best = max(best, run)
  }

  best
}

pub fn Day.has_notice(self, slot: Slot, start: Int) -> Bool {
  slot.start > @now + 60 and start > @now + 60
}

pub type Verdict = gains(Int) | too_late | no_room | client_is_busy | no_gain

// What would come of moving `slots[index]` to `start`, a time that it offers.
pub fn Day.verdict(self, index: Int, start: Int) -> Verdict {
  if not @has_notice(@slots[index], start) { return :too_late }
  moved = Slot { ..@slots[index], start }
  if not @has_room(moved) { return :no_room }
  if @meets_another(moved, other => other.client == moved.client) { return :client_is_busy }

  var after = copy self
  after.slots[index].start = start
  gain = after.largest(moved.therapist) - @largest(moved.therapist)
  if gain > 0 { :gains(gain) } else { :no_gain }
}

pub fn Day.make_move(edit self, index: Int, start: Int) {
  slot = copy @slots[index]
  @slots[index] = Slot {
    ..slot,
    start,
    discount: slot.discount + slot.asked,
    offered: [],
    asked: 0,
    history: slot.history + [PastMove { from: slot.start, to: start, discount: slot.asked }],
  }
}

// ## Fitting a caller in

// A day after some moves, with what they asked and how far they shifted clients in all.
data Plan { day: Day, cost: Int = 0, moves: Int = 0, shifted: Int = 0 }

// Every plan that has one more move, which the board would suggest.
fn Plan.next(self, therapist: Int) -> List<Plan> {
  var plans = List<Plan>()
  for index, slot in @day.slots {
    for start in slot.offered {
      if slot.therapist != therapist or @day.verdict(index, start) is not :gains(_) { continue }
      var day = copy @day
      day.make_move(index, start)
      shifted = @shifted + (start - slot.start).abs()
      plans.push(Plan { day, cost: @cost + slot.asked, moves: @moves + 1, shifted })
    }
  }

  plans
}

pub data Fit { start: Int, cost: Int, moves: Int, shifted: Int }

// Each start that has a way, earliest first, with its best way's figures. This tries every plan.
pub fn Day.fits(self, therapist: Int, minutes: Int) -> List<Fit> {
  untouched: List<Plan> = [Plan { day: self }]
  singles = untouched[0].next(therapist)
  plans = (untouched + singles + singles.flat_map(it => it.next(therapist))).sorted_by(
    it => (it.cost, it.moves, it.shifted)
  )
  List.filled_by(96, quarter => quarter * 15).filter_map(start => {
    if start < @now or not is_working(@hours[therapist], start, minutes) { return none }
    caller = Slot { name: "the caller", client: -1, therapist, start, minutes }
    Plan { cost, moves, shifted, .. } = try plans.first_where(it => it.day.has_room(caller))
    Fit { start, cost, moves, shifted }
  })
}
