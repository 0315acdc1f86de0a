// A day as the desk sees it.
import time
import server/backend { Now, Staff }
import ../share/clock { Span }
import ../share/history { Callers }
import ../share/hours { Hours }
import ../share/money { Currency }
import ./access
import ./bookings { Booking }
import ./diary { Diary }
import ./state { Place, State, Therapist }
import ./suggestions { TriedOffer }

// One therapist's day. `bookings` and `free` are in order of time.
pub data Column {
  place: Place,
  therapist: Text,
  hours: Hours?,
  bookings: List<Booking>,
  callers: Map<Text, Callers>,  // by the id of the booking that moved for them
  free: List<Span>,
  largest: Span?,
  offers: List<TriedOffer>,
  may_plan: Bool,           // whether it takes new bookings, hours and moves
  shows_other_hours: Bool,  // to a client who could still offer to move
}

// `elapsed` is how many minutes ago `date` began.
pub data Board {
  date: time.Date,
  today: time.Date,
  elapsed: Int,
  currency: Currency,
  columns: List<Column> = [],
}

// With no date, this gives the studio's today.
export query day(staff: Staff, db: State, now: Now, date: time.Date?) -> Board {
  claim succeeds and result.date == (date else db.settings.today(now))
  claim succeeds and result.elapsed == db.settings.elapsed(result.date, now)
  claim succeeds and every it in result.columns {
    is_right(db, it, result.date, db.settings.today(now), result.elapsed)
  }

  // No therapist who still works here is left off.
  claim succeeds and every id: Text {
    if db.therapists.row(id)?.has_left == false {
      any it in result.columns { it.place.therapist_id == id }
    }
  }

  today = db.settings.today(now)
  shown = date else today
  var board = Board {
    date: shown,
    today,
    elapsed: db.settings.elapsed(shown, now),
    currency: db.settings.currency,
  }

  board.columns = columns_of(db, staff, board)
  board
}

fn columns_of(db: State, staff: Staff, board: Board) -> List<Column> {
  claim succeeds and every it in result { is_right(db, it, board.date, board.today, board.elapsed) }
  claim succeeds and every id: Text {
    if db.therapists.row(id)?.has_left == false {
      any it in result { it.place.therapist_id == id }
    }
  }

  var columns = List<Column>()
  everyone = db.therapists.all().to_list()
  for done, (therapist_id, therapist) in everyone {
    invariant every it in columns { is_right(db, it, board.date, board.today, board.elapsed) }
    invariant every (id, earlier) in everyone[..done] {
      earlier.has_left or any it in columns { it.place.therapist_id == id }
    }

    place = Place { date: board.date, therapist_id }
    diary = diary_to_show(db, staff, place, board.today)
    if therapist.has_left and diary.appointments.is_empty() { continue }
    columns.push(column(db, staff, board, place, therapist, diary))
  }

  columns
}

// A day that has passed stays as it was last saved, even if it has been emptied.
fn diary_to_show(db: State, staff: Staff, place: Place, today: time.Date) -> Diary {
  proved require db.therapists.row(place.therapist_id) is not none
  claim succeeds
    and if place.date < today and db.diaries.row(place.key()) is not none {
      identical(result, db.diary_on_file(place))
    } else {
      identical(result, db.diary_for(place))
    }

  if place.date < today and access.diary_as_saved(db, staff, place) is some(diary) { return diary }
  access.diary_at(db, staff, place)
}

// A column lists just the moves that are worth suggesting, unless the day or the therapist has
// gone.
spec fn is_right(
  db: State,
  column: Column,
  date: time.Date,
  today: time.Date,
  elapsed: Int,
) -> Bool {
  opaque
  column.place.date == date
    and if db.may_plan(column.place, today) {
      suggestions.lists_just_worthwhile(db, column.place, column.offers, elapsed)
    } else {
      column.offers.is_empty()
    }
}

fn column(
  db: State,
  staff: Staff,
  board: Board,
  place: Place,
  therapist: Therapist,
  diary: Diary,
) -> Column {
  proved require db.holds(place, diary) and place.date == board.date
  proved require db.therapists.row(place.therapist_id) == therapist
  claim succeeds
    and result.place == place
    and is_right(db, result, board.date, board.today, board.elapsed)

  bookings = diary.appointments.map((id, appointment) => Booking { id, place, appointment })
  may_plan = not therapist.has_left and board.date >= board.today
  Column {
    place,
    therapist: therapist.profile.name,
    hours: diary.hours,
    bookings: bookings.sorted_by(booking => booking.appointment.start),
    callers: diary.callers,
    free: diary.free_stretches(board.elapsed),
    largest: diary.largest_stretch(board.elapsed),
    offers: if may_plan {
      suggestions.for_diary(db, staff, place, diary, board.elapsed)
    } else {
      []
    },
    may_plan,
    shows_other_hours: may_plan and diary.shows_other_hours(board.elapsed),
  }
}

// `clients` is how many have a suggested move.
pub data DayWithMoves { key date: time.Date, clients: Int }

// From today on, so that the desk needn't open each day to find them.
export query days_with_moves(staff: Staff, db: State, now: Now) -> List<DayWithMoves> {
  var counts = Map<time.Date, Int>()
  for (date, therapist_id) in db.diaries.all().from(db.settings.today(now)).keys() {
    if db.therapists.get(therapist_id)?.has_left == true { continue }
    place = Place { date, therapist_id }
    diary = access.diary_at(db, staff, place)
    for tried in suggestions.for_diary(db, staff, place, diary, db.settings.elapsed(date, now)) {
      if not tried.suggestions.is_empty() { counts.increment(date) }
    }
  }

  counts.map((date, clients) => DayWithMoves { date, clients })
}
