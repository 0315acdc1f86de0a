// The desk's search for ways to fit a caller in. way_booking.stet books one.
import calls { CallError }
import time
import server/backend { Now, Staff }
import ../share/clock { Span, minute_of, minutes_in_day, quarter_hour }
import ../share/entries { Length, Name }
import ../share/hours { Hours }
import ../share/money { Amount }
import ../share/way { Way }
import ./access
import ./state { Place, State }
import ./way_worth { is_way, pence }
import ./ways { best_ways, is_best }

const most_days = 14

// What the caller wants. None stands for any time, or any therapist.
pub data Wish {
  treatment: Name,
  minutes: Length,
  price: Amount,
  first_day: time.Date,
  last_day: time.Date,
  earliest: time.TimeOfDay? = none,
  latest: time.TimeOfDay? = none,
  therapist_id: Text? = none,
}

// The ways in one diary, cheapest first and then earliest. `hours` and `booked` are for drawing it.
pub data Group { place: Place, therapist: Text, hours: Hours, booked: List<Span>, ways: List<Way> }

// The groups go by their cheapest way, then by day, and then in the board's order.
export query search(staff: Staff, db: State, now: Now, wish: Wish) -> List<Group> {
  claim succeeds == wish.is_fair(db.settings.today(now))

  // All that's listed is a way that suits the caller, and the best one to its start.
  claim if succeeds {
    every group in result {
      wish.covers(db, group.place) and has_only_best(db, now, wish, group)
    }
  }

  // No start that has such a way is left out.
  claim if succeeds {
    every place: Place {
      if wish.covers(db, place) { lists_every_start(db, now, wish, place, result) }
    }
  }

  wish.check(db.settings.today(now))
  places = wish.places(db)
  var groups = List<Group>()
  for done, place in places {
    invariant every it in groups {
      wish.covers(db, it.place) and has_only_best(db, now, wish, it)
    }

    invariant every it in places[..done] { lists_every_start(db, now, wish, it, groups) }

    if group_at(db, staff, now, wish, place) is some(group) { groups.push(group) }
  }

  groups.sorted_by(it => it.ways[0].moves.cost().units)
}

fn Wish.check(self, today: time.Date) {
  claim succeeds == @is_fair(today)

  var problems = List<CallError>()
  if @first_day < today {
    problems.push(calls.invalid("That day has already passed.", field: "first_day"))
  }

  if @last_day < @first_day {
    problems.push(calls.invalid("This can't be before the first day.", field: "last_day"))
  } else if time.days_between(@first_day, @last_day) >= most_days {
    problems.push(calls.invalid("Search {most_days} days at most.", field: "last_day"))
  }

  if @earliest is some(from) and @latest is some(until) and until < from {
    problems.push(calls.invalid("This can't be before the earliest start.", field: "latest"))
  }

  if not problems.is_empty() { fail calls.invalid_fields(problems) }
}

// The times that would suit the caller, earliest first.
fn Wish.spans(self) -> List<Span> {
  claim every span: Span { result.has(span) == @suits(span) }

  (from, until) = (@earliest.map(minute_of) else 0, @latest.map(minute_of) else minutes_in_day)
  var spans = List<Span>()
  for quarter in 0..minutes_in_day / quarter_hour {
    invariant every span: Span {
      spans.has(span) == (@suits(span) and span.start < quarter * 15)
    }

    start = quarter * quarter_hour
    end = start + @minutes
    if from <= start <= until and end <= minutes_in_day { spans.push(Span { start, end }) }
  }

  spans
}

// The diaries to search, by day and then in the board's order.
fn Wish.places(self, db: State) -> List<Place> {
  claim every place: Place { result.has(place) == @covers(db, place) }

  ids = db.therapists.all().keys().filter(id => @therapist_id is none or @therapist_id == id)
  var places = List<Place>()
  for later in 0..time.days_between(@first_day, @last_day) + 1 {
    invariant every place: Place {
      places.has(place)
        == (ids.has(place.therapist_id) and 0 <= time.days_between(@first_day, place.date) < later)
    }

    date = @first_day.plus_days(later) else panic("that's no later than the last day")
    places.append(ids.map(therapist_id => Place { date, therapist_id }))
  }

  places.filter(place => not db.therapist_has_left(place))
}

fn group_at(db: State, staff: Staff, now: Moment, wish: Wish, place: Place) -> Group? {
  proved require wish.covers(db, place)
  claim succeeds
    and if result is some(group) { group.place == place and has_only_best(db, now, wish, group) }
  claim succeeds and every way: Way {
    if is_wanted(db, now, wish, place, way) { result is some(group) and group.has_start_of(way) }
  }

  diary = access.diary_at(db, staff, place)
  found = best_ways(db, staff, place, diary, wish.spans(), db.settings.elapsed(place.date, now))
  affordable = found.filter(way => way.moves.cost() <= wish.price)
  if affordable.is_empty() { return none }
  Group {
    place,
    therapist: db.therapist_name(place),
    hours: diary.hours else panic("a day off has no ways"),
    booked: diary.appointments.map((_, it) => it.span()),
    ways: affordable.sorted_by(way => way.moves.cost().units),
  }
}

// ## What the search is proved to list

spec fn Wish.is_fair(self, today: time.Date) -> Bool {
  today <= @first_day <= @last_day
    and time.days_between(@first_day, @last_day) < 14
    and if @earliest is some(from) and @latest is some(until) { from <= until }
}

// Whether this is one of the days, and a therapist who was asked for and still works here.
spec fn Wish.covers(self, db: State, place: Place) -> Bool {
  @first_day <= place.date <= @last_day
    and db.therapists.row(place.therapist_id)?.has_left == false
    and if @therapist_id is some(id) { place.therapist_id == id }
}

spec fn Wish.suits(self, span: Span) -> Bool {
  span.start % 15 == 0
    and span.end - span.start == @minutes
    and (if @earliest is some(from) { from.hour * 60 + from.minute <= span.start })
    and if @latest is some(until) { span.start <= until.hour * 60 + until.minute }
}

spec fn is_wanted(db: State, now: Moment, wish: Wish, place: Place, way: Way) -> Bool {
  wish.suits(way.span)
    and pence(way.moves) <= wish.price.units
    and is_way(db, place, db.diary_for(place), way, db.settings.elapsed(place.date, now))
}

spec fn has_only_best(db: State, now: Moment, wish: Wish, group: Group) -> Bool {
  opaque
  place = group.place
  not group.ways.is_empty() and every way in group.ways {
    is_wanted(db, now, wish, place, way)
      and is_best(db, place, db.diary_for(place), way, db.settings.elapsed(place.date, now))
  }
}

spec fn lists_every_start(
  db: State,
  now: Moment,
  wish: Wish,
  place: Place,
  groups: [Group],
) -> Bool {
  every way: Way {
    if is_wanted(db, now, wish, place, way) {
      any group in groups { group.place == place and group.has_start_of(way) }
    }
  }
}

spec fn Group.has_start_of(self, way: Way) -> Bool {
  any listed in @ways { listed.span == way.span }
}
