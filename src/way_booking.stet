// Booking a caller by a way that the search found. Its moves, the booking and their letters are one
// change, so a discount is only given once the time is sold.
import calls
import server/backend { After, Staff, Tx }
import server/members { Members }
import ../share/appointment { Appointment, Details }
import ../share/clock { Span, quarter_hour, time_text }
import ../share/history { Caller }
import ../share/way { Moves, Step, Way }
import ./access
import ./bookings { NewBooking }
import ./client_mail
import ./diary { Diary }
import ./diary_rules { Appointments, has_one_helpful_move, has_two_helpful_moves, only_adds }
import ./moves { moved_or_refused }
import ./state { Place, State }
import ./way_worth { is_suggested, is_way, pence }
import ./ways { best_ways }
import ./worth

// `way` only says what the desk was shown. It's all tried again on the diary as it is now.
export mutation book(_: Staff, place: Place, way: Way, details: Details) -> After<Sale, ()> {
  if way.span.minutes() != details.minutes { fail calls.invalid("That way is for another length.") }
  After(Sale { moves: way.moves, booking: NewBooking(place, way.span.start, details) })
}

data Sale { moves: Moves, booking: NewBooking }

Sale is backend.Change {
  fn save(self, staff: Staff, edit db: State, edit tx: Tx) {
    claim succeeds == @can_be_had(old db, (old tx).members, old tx.now)
    claim if succeeds { @is_made(old db, db) }
    claim if succeeds { @is_recorded(db.diary_on_file(@booking.place)) }

    NewBooking { id, place, start, details } = @booking
    bookings.check_can_plan(db, place, tx.now)
    elapsed = db.settings.elapsed(place.date, tx.now)
    if start % quarter_hour != 0 { fail calls.invalid("A way starts on a quarter hour.") }
    if @moves.cost() > details.price { fail calls.invalid("That way costs more than the price.") }
    if start < elapsed { fail calls.invalid("{time_text(start)} has already passed.") }

    before = access.diary_at(db, staff, place)
    moved = with_moves(db, staff, tx.members, place, before, @moves, elapsed)
    for Step { mover, .. } in @moves.steps() {
      client_mail.queue(
        db,
        edit tx,
        place,
        mover.id,
        moved.find(mover.id),
        :moved(mover.span.start),
      )
    }

    var diary = copy moved
    @booking.enter(db, edit tx, edit diary)
    for best in best_ways(db, staff, place, before, [diary.find(id).span()], elapsed) {
      if best.moves.cost() < @moves.cost() {
        fail calls.invalid("There's now a cheaper way to start at {time_text(start)}.")
      }
    }

    proof keeps_rules(db, tx.members, place, before, moved, diary, id, elapsed)
    caller = Caller { name: details.client_name, treatment: details.treatment, start }
    record_for_movers(edit diary, @moves, caller)
    db.save_diary(place, diary)

    // The movers were checked against the other diaries before the save, and the rule that nobody
    // is moved onto their own other appointment reads those after it.
    prove every key, new in db.diary_on_file(place).appointments {
      if (old db).appointment_on_file(place, key) is some(was) and new.start != was.start {
        db.client_is_free(place, new, new.span())
      }
    }
  }
}

fn with_moves(
  db: State,
  staff: Staff,
  accounts: Members,
  place: Place,
  diary: Diary,
  moves: Moves,
  elapsed: Int,
) -> Diary {
  claim if succeeds { has_only_moves(db, accounts, place, diary, result, elapsed) }
  claim if succeeds { helps_whatever_is_added(diary, result, elapsed) }
  claim if succeeds {
    every id: Text {
      is_moved_as_shown(moves, id, diary.appointments.get(id), result.appointments.get(id))
    }
  }

  claim every span: Span {
    (succeeds and result.is_free(span, elapsed))
      == (is_way(db, place, diary, Way { span, moves }, elapsed)
        and are_enabled(accounts, diary, moves))
  }

  match moves {
    :no_move => copy diary
    :one(only) => {
      moved = with_step(db, staff, accounts, place, diary, only, elapsed)
      prove every after: Appointments {
        if only_adds(moved.appointments, after) { has_one_helpful_move(diary, after, elapsed) }
      }

      moved
    }
    :two(first, second) => {
      between = with_step(db, staff, accounts, place, diary, first, elapsed)
      moved = with_step(db, staff, accounts, place, between, second, elapsed)
      prove moved.appointments.get(first.mover.id) == between.appointments.get(first.mover.id)
      prove every after: Appointments {
        if only_adds(moved.appointments, after) { has_two_helpful_moves(diary, after, elapsed) }
      } by {
        prove has_one_helpful_move(between, after, elapsed)
        prove after.get(first.mover.id) == between.appointments.get(first.mover.id)
      }

      moved
    }
  }
}

// Makes one move as Accept would, if it's still for the client, times and discount that were shown.
fn with_step(
  db: State,
  staff: Staff,
  accounts: Members,
  place: Place,
  diary: Diary,
  step: Step,
  elapsed: Int,
) -> Diary {
  claim if succeeds { has_only_moves(db, accounts, place, diary, result, elapsed) }
  claim succeeds
    == (is_suggested(db, place, diary, step, elapsed) and is_enabled(accounts, diary, step))
  claim if succeeds { identical(result, diary.with_move(step.mover.id, step.to)) }
  claim if succeeds {
    every span: Span {
      result.is_free(span, elapsed)
        == worth.would_be_free(diary, step.mover.id, step.to, span, elapsed)
    }
  }

  claim if succeeds {
    diary_rules.is_helpful_move(diary, result, step.mover.id, elapsed)
      and diary.appointments[step.mover.id].offer is not none
      and result.appointments[step.mover.id].offer is none
  }

  Step { mover, to } = step
  was = diary.appointments.get(mover.id)
    else fail calls.invalid("{mover.name}'s appointment has been cancelled.")
  if was.start != mover.span.start or was.details.client_email != mover.email {
    fail calls.invalid("{mover.name}'s appointment has changed.")
  }

  moved = moved_or_refused(db, staff, accounts, place, diary, mover.id, to, elapsed)
  if was.asked() != mover.discount {
    fail calls.invalid("{mover.name} now asks for {db.settings.currency.text(was.asked())} off.")
  }

  spec landed = moved.appointments[mover.id]
  prove db.client_is_free(place, was, landed.span())
  prove db.client_is_free(place, landed, landed.span())
  moved
}

fn record_for_movers(edit diary: Diary, moves: Moves, caller: Caller) {
  proved require every id: Text {
    if has_mover(moves, id) {
      diary.appointments.get(id) is some(moved) and moved.has_recorded_moves()
    }
  }

  claim identical(diary.appointments, old diary.appointments)
  claim diary_rules.same_hours(old diary, diary)
  claim every id, booked in diary.appointments {
    every position: Int {
      if has_mover(moves, id) and position == booked.history.size - 1 {
        diary.caller_of(id, position) == caller
      } else {
        diary.caller_of(id, position) == (old diary).caller_of(id, position)
      }
    }
  }

  if moves is :one(first) | :two(first, _) { diary.record_caller(first.mover.id, caller) }
  if moves is :two(_, second) { diary.record_caller(second.mover.id, caller) }
}

// ## What a sale is proved to do

// It's still a way that the price covers, none of its clients is disabled, and none is cheaper.
spec fn Sale.can_be_had(self, db: State, accounts: Members, now: Moment) -> Bool {
  NewBooking { place, start, details, .. } = @booking
  end = start + details.minutes
  if end > 1440 { return false }
  span = Span { start, end }
  diary = db.diary_for(place)
  elapsed = db.settings.elapsed(place.date, now)
  db.may_plan(place, db.settings.today(now))
    and start % 15 == 0
    and pence(@moves) <= details.price.units
    and is_way(db, place, diary, Way { span, moves: @moves }, elapsed)
    and are_enabled(accounts, diary, @moves)
    and every way: Way {
      if way.span == span and is_way(db, place, diary, way, elapsed) {
        pence(way.moves) >= pence(@moves)
      }
    }
}

spec fn are_enabled(accounts: Members, diary: Diary, moves: Moves) -> Bool {
  match moves {
    :no_move => true
    :one(only) => is_enabled(accounts, diary, only)
    :two(first, second) =>
      is_enabled(accounts, diary, first) and is_enabled(accounts, diary, second)
  }
}

spec fn is_enabled(accounts: Members, diary: Diary, step: Step) -> Bool {
  diary.appointments.get(step.mover.id) is some(booked)
    and not state.client_is_disabled(accounts, booked)
}

// The caller is booked at the full price, each mover has the time and discount that were shown, and
// nothing else in any diary has changed.
spec fn Sale.is_made(self, was: State, db: State) -> Bool {
  NewBooking { id, place, start, details } = @booking
  (before, after) = (was.diary_on_file(place).appointments, db.diary_on_file(place).appointments)
  db.diaries.differs_only_at(was.diaries, place.key())
    and after.get(id) is some(caller)
    and (caller.start, caller.details.minutes, caller.details.price)
      == (start, details.minutes, details.price)
    and caller.discount == 0.00
    and every other: Text {
      other == id or is_moved_as_shown(@moves, other, before.get(other), after.get(other))
    }
}

// Each mover's last line names the caller, as they were entered.
spec fn Sale.is_recorded(self, diary: Diary) -> Bool {
  NewBooking { start, details, .. } = @booking
  every id, moved in diary.appointments {
    if has_mover(@moves, id) {
      diary.caller_of(id, moved.history.size - 1)
        == Caller { name: details.client_name, treatment: details.treatment, start }
    }
  }
}

spec fn has_mover(moves: Moves, id: Str) -> Bool {
  match moves {
    :no_move => false
    :one(only) => only.mover.id == id
    :two(first, second) => first.mover.id == id or second.mover.id == id
  }
}

spec fn is_moved_as_shown(
  moves: Moves,
  id: Str,
  before: Appointment?,
  after: Appointment?,
) -> Bool {
  step = match moves {
    :one(only) if only.mover.id == id => only
    :two(first, _) if first.mover.id == id => first
    :two(_, second) if second.mover.id == id => second
    else => return after == before
  }

  before is some(was)
    and after is some(new)
    and new.start == step.to
    and new.discount.units == was.discount.units + step.mover.discount.units
    and diary_rules.has_line_for_move(was, new)
}

// ## Why a sale keeps `State.rules`

// Each appointment is as it was, or has been moved once as every rule allows.
spec fn has_only_moves(
  db: State,
  accounts: Members,
  place: Place,
  before: Diary,
  after: Diary,
  elapsed: Int,
) -> Bool {
  diary_rules.same_hours(before, after)
    and identical(before.callers, after.callers)
    and (every id, _ in before.appointments { after.appointments.has(id) })
    and every id, new in after.appointments {
      before.appointments.get(id) is some(was)
        and (new == was
          or (has_taken_offer(was, new, elapsed)
            and not state.client_is_disabled(accounts, was)
            and db.client_is_free(place, new, new.span())))
    }
}

spec fn has_taken_offer(was: Appointment, new: Appointment, elapsed: Int) -> Bool {
  was.offer is some(offer)
    and offer.starts.has(new.start)
    and new.start != was.start
    and min(was.start, new.start) - elapsed > 60
    and new.discount.units == was.discount.units + offer.discount.units
    and new.offer is none
    and diary_rules.has_line_for_move(was, new)
    and (new.details, new.booked_start, new.usual_hours)
      == (was.details, was.booked_start, was.usual_hours)
}

spec fn helps_whatever_is_added(before: Diary, moved: Diary, elapsed: Int) -> Bool {
  every after: Appointments {
    if only_adds(moved.appointments, after) {
      diary_rules.nobody_moved(before.appointments, after)
        or has_one_helpful_move(before, after, elapsed)
        or has_two_helpful_moves(before, after, elapsed)
    }
  }
}

proof fn keeps_rules(
  db: State,
  accounts: Members,
  place: Place,
  before: Diary,
  moved: Diary,
  after: Diary,
  id: Str,
  elapsed: Int,
) {
  spec was = before.appointments
  spec now = after.appointments

  require has_only_moves(db, accounts, place, before, moved, elapsed)
  require helps_whatever_is_added(before, moved, elapsed)
  require moved.has_added(after, id, db.usual_hours(place))

  claim every author: Text { diary_rules.offers_are_clients_own(was, now, author) }
  claim diary_rules.no_offer_posted(was, now)
  claim diary_rules.usual_hours_are_kept(was, now, db.usual_hours(place))
  claim diary_rules.moves_are_as_offered(was, now)
  claim diary_rules.no_disabled_client_moved(was, now, accounts)
  claim diary_rules.new_clients_start_afresh(was, now)
  claim diary_rules.histories_follow_moves(was, now)
  claim diary_rules.moves_have_notice(was, now, elapsed)
  claim diary_rules.nobody_moved(was, now)
    or has_one_helpful_move(before, now, elapsed)
    or has_two_helpful_moves(before, now, elapsed)
  claim every key, new in now {
    if was.get(key) is some(earlier) and new.start != earlier.start {
      db.client_is_free(place, new, new.span())
    }
  }

  prove only_adds(moved.appointments, now)
  prove was.get(id) is none
  prove every key, new in now { key == id or moved.appointments.get(key) == new }
}
