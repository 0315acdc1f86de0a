// Compares the search with the slow model, which tries every pair of moves.
import random
import ../share/appointment { Offer }
import ./diary
import ./helpers/model { Day, Slot }
import ./helpers/model_days { carry_out, pounds, random_hours }
import ./helpers/samples { details_for, tuesday }

// Most of the appointments are with therapist 0, and most of those have an offer. Half of the days
// keep to quarter hours, so that times often touch and ways often tie.
fn random_day(seed: Int) -> Day {
  var rng = random.new(seed)
  hours = [random_hours(edit rng), random_hours(edit rng)]
  var day = Day { hours: hours.map(it => it), now: [-1000, 470, 555, 562][rng.below(4)] }
  grain = [1, 15][rng.below(2)]
  for number in 0..16 {
    var slot = Slot {
      name: "no. {number}",
      client: rng.below(6),
      therapist: number % 4 / 3,
      start: (510 + rng.below(330)) / grain * grain,
      minutes: (15 + rng.below(35)) / grain * grain,
    }

    if rng.below(4) > 0 {
      slot.asked = rng.below(4)
      for start in 495..=855 by 15 {
        if rng.below(2) == 0 { slot.offered.push(start) }
      }
    }

    if day.has_room(slot) { day.slots.push(slot) }
  }

  day
}

// What the program finds for therapist 0.
fn searched(day: Day, minutes: Int) -> List<Way> {
  var diary = Diary { hours: day.hours[0] }, times = Map<Text, List<Span>>()
  for slot in day.slots.filter(it => it.therapist == 0) {
    diary.book(slot.name, slot.start, details_for("Ann", slot.minutes))
    if slot.offered.is_empty() { continue }
    diary.set_offer(slot.name, Offer {
      starts: slot.offered.map(it => it),
      discount: pounds(slot.asked),
    })

    times[slot.name] = day.slots
      .filter(it => it.therapist == 1 and it.client == slot.client)
      .map(it => Span { start: it.start, end: it.start + it.minutes })
  }

  spans = List.filled_by(70, quarter => Span { start: quarter * 15, end: quarter * 15 + minutes })
  place = Place { date: tuesday, therapist_id: "mia" }
  elsewhere = Elsewhere { times, db: proof_only(State {}), place: proof_only(place) }
  ways_in(diary, elsewhere, spans, day.now)
}

fn compared(day: Day, minutes: Int) -> List<Way> {
  found = searched(day, minutes)
  fits = found.map(way => {
    var tried = copy day
    carry_out(edit tried, 0, way)
  })

  expect fits == day.fits(0, minutes)
  found
}

test "every start that has a way is found, with its best way" (seed: u32, length: u8) {
  set_time_limit(3m)
  _ = compared(random_day(seed), 5 + length % 140)
}

// Random days would show little if they never came to these.
test "some of the model's days need two moves, and some a first that only prepares the second" {
  set_time_limit(3m)
  var both_in_the_way = 0, only_prepares = 0
  for seed in 0..60 {
    for way in compared(random_day(seed), 60) {
      :two(first, _) = way.moves else continue
      if first.mover.span.overlaps(way.span) { both_in_the_way += 1 } else { only_prepares += 1 }
    }
  }

  expect both_in_the_way >= 5 and only_prepares >= 5
}
