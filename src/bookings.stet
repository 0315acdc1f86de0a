// The desk's changes to a diary.
import calls { Edit, Seen }
import codec
import time
import server/backend { After, Now, Staff, Tx }
import ../share/appointment { Appointment, Details }
import ../share/clock { Minute, minute_of }
import ../share/hours { Hours }
import ./access
import ./client_mail
import ./diary { Diary }
import ./state { Place, State }
import ./therapists

// An appointment as the desk sees it.
pub data Booking { key id: Text, place: Place, appointment: Appointment }

export mutation add(
  _: Staff,
  place: Place,
  start: time.TimeOfDay,
  details: Details,
) -> After<NewBooking, ()> {
  After(NewBooking(place, minute_of(start), details))
}

pub data NewBooking { id: Text, place: Place, start: Minute, details: Details }

// The client is sent this id, so it's random. One from `tx.new_id` would count other bookings.
pub fn NewBooking.new(place: Place, start: Minute, details: Details) -> NewBooking {
  NewBooking { id: codec.hex(Random.bytes(16)), place, start, details }
}

// Books this in the diary, which is then still to be saved, and queues the client's letter.
pub fn NewBooking.enter(self, db: State, edit tx: Tx, edit diary: Diary) {
  claim succeeds == (old diary).has_room_for(@start, @details.minutes)
  claim if succeeds { (old diary).has_added(diary, @id, db.usual_hours(@place)) }
  claim if succeeds {
    diary.appointments.get(@id) is some(new)
      and (new.start, new.details.minutes, new.details.price)
        == (@start, @details.minutes, @details.price)
  }

  diary.book(@id, @start, tidied(@details), usual_hours: db.usual_hours(@place))
  client_mail.queue(db, edit tx, @place, @id, diary.find(@id), :booked)
}

NewBooking is backend.Change {
  fn save(self, staff: Staff, edit db: State, edit tx: Tx) {
    check_can_plan(db, @place, tx.now)
    var diary = access.diary_at(db, staff, @place)
    @enter(db, edit tx, edit diary)
    db.save_diary(@place, diary)
  }
}

export mutation correct(
  staff: Staff,
  edit db: State,
  edit tx: Tx,
  place: Place,
  id: Text,
  change: Edit<Details>,
) -> Details {
  var diary = access.diary_at(db, staff, place)
  was = diary.find(id)
  details = tidied(change.over(was.details))
  diary.correct(id, details, usual_hours: db.usual_hours(place))
  client_mail.queue_edit(db, edit tx, place, id, was, diary.find(id))
  db.save_diary(place, diary)
  details
}

export mutation cancel(staff: Staff, edit db: State, edit tx: Tx, seen: Seen<Booking>) {
  Booking { id, place, .. } = seen.value
  var diary = access.diary_at(db, staff, place)
  appointment = diary.find(id)
  seen.check_unchanged(Booking { id, place, appointment })
  diary.cancel(id)
  client_mail.queue(db, edit tx, place, id, appointment, :cancelled)
  db.save_diary(place, diary)
}

// For a client who rings to say that they're no longer flexible.
export mutation end_offer(staff: Staff, edit db: State, seen: Seen<Booking>) {
  Booking { id, place, .. } = seen.value
  var diary = access.diary_at(db, staff, place)
  seen.check_unchanged(Booking { id, place, appointment: diary.find(id) })
  diary.end_offer(id)
  db.save_diary(place, diary)
}

// Sets one day's hours, where none is a day off.
export mutation set_hours(
  staff: Staff,
  edit db: State,
  now: Now,
  place: Place,
  change: Edit<Hours?>,
) -> Hours? {
  check_can_plan(db, place, now)
  var diary = access.diary_at(db, staff, place)
  hours = change.over(diary.hours)
  diary.set_hours(hours)
  db.save_diary(place, diary)
  hours
}

pub fn check_can_plan(db: State, place: Place, now: Moment) {
  _ = therapists.current_profile(db, place.therapist_id)
  if place.date < db.settings.today(now) { fail calls.invalid("That day has already passed.") }
}

fn tidied(details: Details) -> Details {
  address = details.client_email else return details
  Details { ..details, client_email: address.lower_ascii() }
}
