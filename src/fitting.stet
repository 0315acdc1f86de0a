// The desk's search for ways to fit a caller in. way_booking.stet books one.
import calls { CallError }
import time
import server/backend { Now, Staff }
import ../share/clock { Span, minute_of, minutes_in_day, quarter_hour }
import ../share/entries { Length, Name }
import ../share/hours { Hours }
import ../share/money { Amount }
import ../share/way { Way }
import ./access
import ./state { Place, State }
import ./ways { best_ways }

const most_days = 14

// What the caller wants. None stands for any time, or any therapist.
pub data Wish {
  treatment: Name,
  minutes: Length,
  price: Amount,
  first_day: time.Date,
  last_day: time.Date,
  earliest: time.TimeOfDay? = none,
  latest: time.TimeOfDay? = none,
  therapist_id: Text? = none,
}

// The ways in one diary, cheapest first and then earliest. `hours` and `booked` are for drawing it.
pub data Group { place: Place, therapist: Text, hours: Hours, booked: List<Span>, ways: List<Way> }

// The groups go by their cheapest way, then by day, and then in the board's order.
export query search(staff: Staff, db: State, now: Now, wish: Wish) -> List<Group> {
  wish.check(db.settings.today(now))
  spans = wish.spans()
  var groups = List<Group>()
  for place in wish.places(db) {
    if group_at(db, staff, now, place, spans, wish.price) is some(group) { groups.push(group) }
  }

  groups.sorted_by(it => it.ways[0].moves.cost().units)
}

fn Wish.check(self, today: time.Date) {
  var problems = List<CallError>()
  if @first_day < today {
    problems.push(calls.invalid("That day has already passed.", field: "first_day"))
  }

  if @last_day < @first_day {
    problems.push(calls.invalid("This can't be before the first day.", field: "last_day"))
  } else if time.days_between(@first_day, @last_day) >= most_days {
    problems.push(calls.invalid("Search {most_days} days at most.", field: "last_day"))
  }

  if @earliest is some(from) and @latest is some(until) and until < from {
    problems.push(calls.invalid("This can't be before the earliest start.", field: "latest"))
  }

  if not problems.is_empty() { fail calls.invalid_fields(problems) }
}

// The times that would suit the caller, earliest first.
fn Wish.spans(self) -> List<Span> {
  (from, until) = (@earliest.map(minute_of) else 0, @latest.map(minute_of) else minutes_in_day)
  var spans = List<Span>()
  for start in 0..=minutes_in_day - @minutes by quarter_hour {
    if from <= start <= until { spans.push(Span { start, end: start + @minutes }) }
  }

  spans
}

// The diaries to search, by day and then in the board's order.
fn Wish.places(self, db: State) -> List<Place> {
  ids = db.therapists.all().keys().filter(id => @therapist_id is none or @therapist_id == id)
  var places = List<Place>()
  for later in 0..=time.days_between(@first_day, @last_day) {
    date = @first_day.plus_days(later) else panic("that's no later than the last day")
    places.append(ids.map(therapist_id => Place { date, therapist_id }))
  }

  places.filter(place => not db.therapist_has_left(place))
}

fn group_at(
  db: State,
  staff: Staff,
  now: Moment,
  place: Place,
  spans: [Span],
  price: Amount,
) -> Group? {
  diary = access.diary_at(db, staff, place)
  hours = try diary.hours
  found = best_ways(db, staff, place, diary, spans, db.settings.elapsed(place.date, now))
  affordable = found.filter(way => way.moves.cost() <= price)
  if affordable.is_empty() { return none }
  Group {
    place,
    therapist: db.therapist_name(place),
    hours,
    booked: diary.appointments.map((_, it) => it.span()),
    ways: affordable.sorted_by(way => way.moves.cost().units),
  }
}
