// A day as the desk sees it.
import time
import server/backend { Now, Staff }
import ../share/clock { Span }
import ../share/hours { Hours }
import ../share/money { Currency }
import ./access
import ./bookings { Booking }
import ./diary { Diary }
import ./state { Place, State, Therapist }
import ./suggestions { TriedOffer }

// One therapist's day. `bookings` and `free` are in order of time.
pub data Column {
  place: Place,
  therapist: Text,
  hours: Hours?,
  bookings: List<Booking>,
  free: List<Span>,
  largest: Span?,
  offers: List<TriedOffer>,
  may_plan: Bool,  // whether it takes new bookings, hours and moves
}

// `elapsed` is how many minutes ago `date` began.
pub data Board {
  date: time.Date,
  today: time.Date,
  elapsed: Int,
  currency: Currency,
  columns: List<Column> = [],
}

// With no date, this gives the studio's today.
export query day(staff: Staff, db: State, now: Now, date: time.Date?) -> Board {
  today = db.settings.today(now)
  shown = date else today
  var board = Board {
    date: shown,
    today,
    elapsed: db.settings.elapsed(shown, now),
    currency: db.settings.currency,
  }

  for row in db.therapists.all() {
    (therapist, place) = (row.value(), Place { date: shown, therapist_id: row.key() })
    diary = access.diary_at(db, staff, place)
    if therapist.has_left and diary.appointments.is_empty() { continue }
    board.columns.push(column(db, staff, board, place, therapist, diary))
  }

  board
}

fn column(
  db: State,
  staff: Staff,
  board: Board,
  place: Place,
  therapist: Therapist,
  diary: Diary,
) -> Column {
  bookings = diary.appointments.map((id, appointment) => Booking { id, place, appointment })
  may_plan = not therapist.has_left and board.date >= board.today
  Column {
    place,
    therapist: therapist.profile.name,
    hours: diary.hours,
    bookings: bookings.sorted_by(booking => booking.appointment.start),
    free: diary.free_stretches(board.elapsed),
    largest: diary.largest_stretch(board.elapsed),
    offers: if may_plan {
      suggestions.for_diary(db, staff, place, diary, board.elapsed)
    } else {
      []
    },
    may_plan,
  }
}

// `clients` is how many have a suggested move.
pub data DayWithMoves { key date: time.Date, clients: Int }

// From today on, so that the desk needn't open each day to find them.
export query days_with_moves(staff: Staff, db: State, now: Now) -> List<DayWithMoves> {
  var counts = Map<time.Date, Int>()
  for (date, therapist_id) in db.diaries.all().from(db.settings.today(now)).keys() {
    if db.therapists.get(therapist_id)?.has_left == true { continue }
    place = Place { date, therapist_id }
    diary = access.diary_at(db, staff, place)
    for tried in suggestions.for_diary(db, staff, place, diary, db.settings.elapsed(date, now)) {
      if not tried.suggestions.is_empty() { counts.increment(date) }
    }
  }

  counts.map((date, clients) => DayWithMoves { date, clients })
}
