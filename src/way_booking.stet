// Booking a caller by a way that the search found. Its moves, the booking and their letters are one
// change, so a discount is only given once the time is sold.
import calls
import server/backend { After, Staff, Tx }
import ../share/appointment { Details }
import ../share/clock { quarter_hour, time_text }
import ../share/way { Moves, Step, Way }
import ./access
import ./bookings { NewBooking }
import ./client_mail
import ./diary { Diary }
import ./moves { moved_or_refused }
import ./state { Place, State }
import ./ways { best_ways }

// `way` only says what the desk was shown. It's all tried again on the diary as it is now.
export mutation book(_: Staff, place: Place, way: Way, details: Details) -> After<Sale, ()> {
  if way.span.minutes() != details.minutes { fail calls.invalid("That way is for another length.") }
  After(Sale { moves: way.moves, booking: NewBooking(place, way.span.start, details) })
}

data Sale { moves: Moves, booking: NewBooking }

Sale is backend.Change {
  fn save(self, staff: Staff, edit db: State, edit tx: Tx) {
    NewBooking { id, place, start, details } = @booking
    bookings.check_can_plan(db, place, tx.now)
    elapsed = db.settings.elapsed(place.date, tx.now)
    if start % quarter_hour != 0 { fail calls.invalid("A way starts on a quarter hour.") }
    if @moves.cost() > details.price { fail calls.invalid("That way costs more than the price.") }
    if start < elapsed { fail calls.invalid("{time_text(start)} has already passed.") }

    before = access.diary_at(db, staff, place)
    var diary = copy before
    for step in @moves.steps() { take_step(db, staff, edit tx, place, edit diary, step) }
    @booking.enter(db, edit tx, edit diary)

    for best in best_ways(db, staff, place, before, [diary.find(id).span()], elapsed) {
      if best.moves.cost() < @moves.cost() {
        fail calls.invalid("There's now a cheaper way to start at {time_text(start)}.")
      }
    }

    db.save_diary(place, diary)
  }
}

// Makes one move as Accept would, if it's still for the client, times and discount that were shown.
fn take_step(db: State, staff: Staff, edit tx: Tx, place: Place, edit diary: Diary, step: Step) {
  Step { mover, to } = step
  was = copy diary.appointments.get(mover.id)
    else fail calls.invalid("{mover.name}'s appointment has been cancelled.")
  if was.start != mover.span.start or was.details.client_email != mover.email {
    fail calls.invalid("{mover.name}'s appointment has changed.")
  }

  elapsed = db.settings.elapsed(place.date, tx.now)
  diary = moved_or_refused(db, staff, tx.members, place, diary, mover.id, to, elapsed)
  if was.asked() != mover.discount {
    fail calls.invalid("{mover.name} now asks for {db.settings.currency.text(was.asked())} off.")
  }

  client_mail.queue(db, edit tx, place, mover.id, diary.find(mover.id), :moved(was.start))
}
