// Accepting a suggested move.
import calls { Seen }
import server/backend { Staff, Tx }
import server/members { Members }
import ../share/clock { Minute, Span }
import ./access
import ./bookings { Booking }
import ./client_mail
import ./diary { Diary }
import ./diary_rules
import ./state { Place, State }
import ./suggestions { Move, client_elsewhere }
import ./trial { try_move }

// The move is tried again on the diary as it is now. `seen` only says which one is meant, and what
// the desk took it to cost and gain.
export mutation accept(staff: Staff, edit db: State, edit tx: Tx, seen: Seen<Move>) {
  spec shown = seen.value.booking
  spec was = old db

  // A move is made just when the board would suggest it now, exactly as the desk saw it.
  claim succeeds
    == (was.may_plan(shown.place, was.settings.today(old tx.now))
      and was.appointment_on_file(shown.place, shown.id) == shown.appointment
      and not state.client_is_disabled((old tx).members, shown.appointment)
      and any stretch: Span {
        suggestions.is_right(
          was,
          seen.value,
          stretch,
          was.settings.elapsed(shown.place.date, old tx.now),
        )
      })

  // The client gets that time and that discount, and nobody else is affected.
  claim if succeeds {
    db.appointment_on_file(shown.place, shown.id) is some(moved)
      and shown.appointment.offer is some(offer)
      and moved.start == seen.value.start
      and moved.discount.units == shown.appointment.discount.units + offer.discount.units
      and db.differs_only_in(was, shown.place, shown.id)
  }

  // The move has its line, which names no caller.
  claim if succeeds {
    db.appointment_on_file(shown.place, shown.id) is some(moved)
      and diary_rules.has_line_for_move(shown.appointment, moved)
      and db.diary_on_file(shown.place).caller_of(shown.id, shown.appointment.history.size) is none
  }

  Booking { id, place, .. } = seen.value.booking
  start = seen.value.start
  bookings.check_can_plan(db, place, tx.now)
  diary = access.diary_at(db, staff, place)
  appointment = diary.find(id)
  elapsed = db.settings.elapsed(place.date, tx.now)
  after = moved_or_refused(db, staff, tx.members, place, diary, id, start, elapsed)
  gain = after.largest_minutes(elapsed) - diary.largest_minutes(elapsed)
  seen.check_unchanged(
    Move { booking: Booking { id, place, appointment }, start, gain },
    message: "The offer or the diary has changed, so nobody was moved. Check the move again.",
  )

  client_mail.queue(db, edit tx, place, id, after.find(id), :moved(appointment.start))
  prove every other_id, other in after.appointments {
    other_id == id or diary.appointments.get(other_id) == other
  }

  spec landed = after.appointments[id]
  prove db.client_is_free(place, appointment, landed.span())
  prove db.client_is_free(place, landed, landed.span())
  prove diary_rules.only_adds(after.appointments, after.appointments)
  prove diary_rules.has_one_helpful_move(diary, after.appointments, elapsed)
  db.save_diary(place, after)
  prove db.client_is_free(place, landed, landed.span())
}

// Returns the diary with this move made, or tells the desk why it can't be.
pub fn moved_or_refused(
  db: State,
  staff: Staff,
  accounts: Members,
  place: Place,
  diary: Diary,
  id: Str,
  start: Minute,
  elapsed: Int,
) -> Diary {
  appointment = diary.find(id)
  if state.client_is_disabled(accounts, appointment) {
    fail calls.invalid("{appointment.details.client_name} wasn't moved. Their account is disabled.")
  }

  match try_move(diary, id, start, client_elsewhere(db, staff, place, appointment), elapsed) {
    :helps(moved) => moved
    :ruled_out(obstacle) =>
      fail calls.invalid("{appointment.details.client_name} wasn't moved. {obstacle.text()}")
  }
}
