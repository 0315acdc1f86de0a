// Who may see what. The diaries are private, and only the functions here can look inside one.
import calls
import server/backend { Staff }
import server/private_rows
import ../share/hours { weekday_of }
import ./diary { Diary }
import ./state { Place, State }

// The desk may see any diary, and only the server can make a `Staff`. A day that has never been
// changed has the therapist's usual hours.
pub fn diary_at(db: State, _staff: Staff, place: Place) -> Diary {
  if db.diaries.get(place.key()) is some(stored) {
    return stored.read(private_rows.read_as(stored.owner)) else never
  }

  therapist = db.therapists.get(place.therapist_id) else fail calls.not_found()
  usual = therapist.profile
  Diary { hours: if usual.weekdays.has(weekday_of(place.date)) { usual.hours } else { none } }
}
