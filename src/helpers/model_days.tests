// What the tests that compare the program with the slow model share.
import random { Rng }
import ../../share/clock { Span }
import ../../share/hours { Hours }
import ../../share/money { Money }
import ../../share/way { Step, Way }
import ./model { Day, Fit, Slot }

pub fn pounds(amount: Int) -> Money { Money.units(amount * 100) }

// A short day that begins at about the time the scene does, with a break more often than not.
pub fn random_hours(edit rng: Rng) -> Hours {
  shift = Span { start: 500 + rng.below(100), end: 800 + rng.below(60) }
  rest = 620 + rng.below(120)
  Hours {
    shift,
    break_time: if rng.below(3) > 0 {
      Span { start: rest, end: rest + 5 + rng.below(30) }
    } else {
      none
    },
  }
}

// Makes the way's moves on the model, which has to suggest each, and then have room for the caller.
pub fn carry_out(edit day: Day, therapist: Int, way: Way) -> Fit {
  var fit = Fit { start: way.span.start, cost: 0, moves: 0, shifted: 0 }
  for Step { mover, to } in way.moves.steps() {
    index = day.slots.find_where(it => it.therapist == therapist and it.start == mover.span.start)
      else panic("not booked")
    slot = copy day.slots[index]
    expect slot.offered.has(to) and day.verdict(index, to) is :gains(_)
    expect (mover.span.start, mover.span.minutes(), mover.discount)
      == (slot.start, slot.minutes, pounds(slot.asked))
    day.make_move(index, to)
    fit = Fit {
      ..fit,
      cost: fit.cost + slot.asked,
      moves: fit.moves + 1,
      shifted: fit.shifted + (to - slot.start).abs(),
    }
  }

  expect way.moves.cost() == pounds(fit.cost)
  expect day.has_room(Slot {
    name: "",
    client: -1,
    therapist,
    start: fit.start,
    minutes: way.span.minutes(),
  })

  fit
}
