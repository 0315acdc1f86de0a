// How a diary may change, for state_rules.stet. Each of these compares it before and after, and
// none calls the code that makes the change. `author` is the address of whoever made that.
import server/members { Members }
import ../share/appointment { Appointment, has_notice }
import ../share/clock { Span }
import ../share/history { Line }
import ../share/hours { Hours }
import ./diary { Diary, is_open_for }
import ./state { Place, State, opened }

pub type Appointments = Map<Text, Appointment>

pub fn only_own_offers_differ(before: Appointments, after: Appointments, author: Str) -> Bool {
  before.all((id, _) => after.has(id)) and after.all((id, new) => {
    was = before.get(id) else return false
    rest_is_same = Appointment { ..copy was, offer: none }
      == Appointment { ..copy new, offer: none }
    rest_is_same and (was.offer == new.offer or was.is_for(author))
  })
}

// Anyone else may only take an offer away, and has to if they change what it was made for.
pub fn offers_are_clients_own(before: Appointments, after: Appointments, author: Str) -> Bool {
  after.all((id, new) => {
    if new.offer is none { return true }
    was = before.get(id) else return false
    was.details.has_same_terms(new.details) and (was.offer == new.offer or was.is_for(author))
  })
}

pub fn no_offer_posted(before: Appointments, after: Appointments) -> Bool {
  after.all((id, new) => new.offer is none or new.offer == before.get(id)?.offer)
}

// A time or a discount changes only by taking up the offer that stood just before, in full.
pub fn moves_are_as_offered(before: Appointments, after: Appointments) -> Bool {
  after.all((id, new) => {
    was = before.get(id) else return new.discount == 0.00
    if new.start == was.start { return new.discount == was.discount }
    offer = was.offer else return false
    offer.starts.has(new.start)
      and new.discount == was.discount + offer.discount
      and new.details == was.details
      and new.offer is none
  })
}

// A move adds its line, and nothing else changes a history for as long as its client is the same.
pub fn histories_follow_moves(before: Appointments, after: Appointments) -> Bool {
  after.all((id, new) => {
    was = before.get(id) else return new.history.is_empty()
    if new.start != was.start { return has_line_for_move(was, new) }
    if has_same_client(was, new) { new.history == was.history } else { new.history.is_empty() }
  })
}

pub fn has_line_for_move(was: Appointment, new: Appointment) -> Bool {
  count = was.history.size
  new.history.size == count + 1
    and new.history[..count] == was.history
    and new.history[count] == Line { from: was.start, to: new.start, discount: was.asked() }
}

// A line keeps the caller that it was written with, or its lack of one.
pub fn callers_stay_as_written(before: Diary, after: Diary) -> Bool {
  claim if identical(before.callers, after.callers) { result }
  claim result == every id, new in after.appointments {
    every position in 0..min(before.appointments.get(id)?.history.size else 0, new.history.size) {
      after.caller_of(id, position) == before.caller_of(id, position)
    }
  }

  after.appointments.all((id, new) => {
    was = before.appointments.get(id) else return true
    for position in 0..min(was.history.size, new.history.size) {
      if after.caller_of(id, position) != before.caller_of(id, position) { return false }
    }

    true
  })
}

pub fn moves_have_notice(before: Appointments, after: Appointments, elapsed: Int) -> Bool {
  after.all((id, new) => {
    was = before.get(id) else return true
    new.start == was.start or (has_notice(was.start, elapsed) and has_notice(new.start, elapsed))
  })
}

pub fn nobody_moved(before: Appointments, after: Appointments) -> Bool {
  after.all((id, new) => {
    was = before.get(id) else return true
    new.start == was.start
  })
}

// There's one move or two, and they can be made one at a time so that each overlaps nothing and
// lengthens the largest free stretch. Whatever else has changed counts as coming after them.
pub fn moves_help_in_turn(before: Diary, after: Appointments, elapsed: Int) -> Bool {
  claim if has_one_helpful_move(before, after, elapsed) { result }
  claim if has_two_helpful_moves(before, after, elapsed) { result }

  after.any((id, landed) => {
    between = helped_by(before, id, landed, elapsed) else return false
    nobody_moved(between.appointments, after) or last_move_helps(between, after, elapsed)
  })
}

fn last_move_helps(between: Diary, after: Appointments, elapsed: Int) -> Bool {
  claim if has_one_helpful_move(between, after, elapsed) { result }

  after.any((id, landed) => {
    helped_by(between, id, landed, elapsed) is some(last) and nobody_moved(last.appointments, after)
  })
}

// The diary with just this one move made, if that overlaps nothing and lengthens the stretch.
fn helped_by(diary: Diary, id: Str, landed: Appointment, elapsed: Int) -> Diary? {
  claim every after: Diary {
    if is_helpful_move(diary, after, id, elapsed) and after.appointments.get(id) == landed {
      result is some(found) and identical(found, after)
    }
  }

  prove every after: Diary {
    if is_helpful_move(diary, after, id, elapsed) and after.appointments.get(id) == landed {
      diary.has_room_to_move(id, landed.start)
        and landed.start != diary.appointments[id].start
        and landed.details == diary.appointments[id].details
    }
  }

  was = try diary.appointments.get(id)
  prove if diary.has_room_to_move(id, landed.start) and landed.details == was.details {
    is_open_for(diary.hours, landed.span()) and every other_id, other in diary.appointments {
      other_id == id or not other.span().overlaps(landed.span())
    }
  }

  has_room = is_open_for(diary.hours, landed.span()) and diary.clash(id, landed.span()) is none
  if landed.start == was.start or not has_room { return none }

  moved = Diary {
    hours: diary.hours,
    appointments: replaced(diary.appointments, id, landed),
    hours_are_usual: diary.hours_are_usual,
    callers: diary.callers,
  }

  if moved.largest_minutes(elapsed) > diary.largest_minutes(elapsed) { moved } else { none }
}

fn replaced(before: Appointments, id: Str, landed: Appointment) -> Appointments {
  require before.has(id)

  var appointments = copy before
  edit booked = appointments[id]
  booked = landed
  appointments
}

// Whether `after` is `before` with this one appointment moved, to a time that helps.
pub spec fn is_helpful_move(before: Diary, after: Diary, id: Str, elapsed: Int) -> Bool {
  opaque
  after.appointments.get(id) is some(landed)
    and before.has_room_to_move(id, landed.start)
    and before.appointments[id].start != landed.start
    and before.appointments[id].details == landed.details
    and identical(after.appointments, replaced(before.appointments, id, landed))
    and same_hours(before, after)
    and identical(after.callers, before.callers)
    and any gained: Span {
      after.is_free(gained, elapsed) and every span: Span {
        if before.is_free(span, elapsed) { span.end - span.start < gained.end - gained.start }
      }
    }
}

// The same, where `after` has all of the moved diary, and may have new appointments too.
pub spec fn has_one_helpful_move(before: Diary, after: Appointments, elapsed: Int) -> Bool {
  opaque
  any moved: Diary {
    any id: Text {
      is_helpful_move(before, moved, id, elapsed) and only_adds(moved.appointments, after)
    }
  }
}

pub spec fn has_two_helpful_moves(before: Diary, after: Appointments, elapsed: Int) -> Bool {
  opaque
  any between: Diary {
    any id: Text {
      is_helpful_move(before, between, id, elapsed)
        and after.get(id) == between.appointments.get(id)
        and has_one_helpful_move(between, after, elapsed)
    }
  }
}

pub spec fn only_adds(earlier: Appointments, later: Appointments) -> Bool {
  every id, booked in earlier { later.get(id) == booked }
}

pub fn only_lapsed_offers_end(
  db: State,
  accounts: Members,
  place: Place,
  was: Appointments,
  new: Appointments,
) -> Bool {
  was.all((id, _) => new.has(id)) and new.all((id, later) => {
    earlier = was.get(id) else return false
    later == earlier
      or (later == Appointment { ..copy earlier, offer: none }
        and db.has_lapsed(accounts, place, earlier))
  })
}

pub fn moves_avoid_other_therapists(
  db: State,
  place: Place,
  was: Appointments,
  new: Appointments,
) -> Bool {
  new.all((id, landed) => {
    earlier = was.get(id) else return true
    landed.start == earlier.start or is_only_booking_then(db, place, landed)
  })
}

fn is_only_booking_then(db: State, place: Place, landed: Appointment) -> Bool {
  claim result == db.client_is_free(place, landed, landed.span())

  db.other_diaries(place)
    .all(other => not has_client_then(opened(db.diaries.get(other.key())), landed))
}

fn has_client_then(diary: Diary, landed: Appointment) -> Bool {
  claim result == not diary.leaves_client_free(landed, landed.span())

  address = landed.details.client_email else return false
  diary.appointments.any(
    (_, other) => other.is_for(address) and other.span().overlaps(landed.span())
  )
}

pub fn no_disabled_client_moved(
  before: Appointments,
  after: Appointments,
  accounts: Members,
) -> Bool {
  after.all((id, new) => {
    was = before.get(id) else return true
    address = was.details.client_email else return true
    new.start == was.start or accounts.by_name(address)?.disabled != true
  })
}

// Nothing passes from one client to the next. An appointment keeps its first time for good, and
// one that's new to an address is a plain booking for that first time.
pub fn new_clients_start_afresh(before: Appointments, after: Appointments) -> Bool {
  after.all((id, new) => {
    Appointment { details, start, usual_hours, .. } = new
    is_plain = new == Appointment { details, start, booked_start: start, usual_hours }
    was = before.get(id) else return is_plain
    new.booked_start == was.booked_start and (has_same_client(was, new) or is_plain)
  })
}

fn has_same_client(was: Appointment, new: Appointment) -> Bool {
  was.details.client_email == new.details.client_email
}

// A client is shown the day's own hours, or else their appointment's usual ones. No booking, move
// or cancellation may alter either, and a new client gets `usual` whatever is in the diary.
pub fn shown_hours_ignore_bookings(before: Diary, after: Diary, usual: Hours?) -> Bool {
  (same_own_hours(before, after) or before.appointments == after.appointments)
    and usual_hours_are_kept(before.appointments, after.appointments, usual)
}

// The same hours, from the same source.
pub fn same_hours(a: Diary, b: Diary) -> Bool {
  a.hours == b.hours and a.hours_are_usual == b.hours_are_usual
}

// The same, but ignoring any hours that were copied from the usual week.
pub fn same_own_hours(a: Diary, b: Diary) -> Bool {
  a.hours_are_usual == b.hours_are_usual and (a.hours_are_usual or a.hours == b.hours)
}

pub fn usual_hours_are_kept(before: Appointments, after: Appointments, usual: Hours?) -> Bool {
  after.all((id, new) => {
    was = before.get(id) else return new.usual_hours == usual
    new.usual_hours == if has_same_client(was, new) { was.usual_hours } else { usual }
  })
}

// What the desk's changes claim, if they move nobody. It's enough for the rules on offers, moves,
// histories and callers. Whether a change keeps `shown_hours_ignore_bookings` depends on the usual
// hours that it's given, so that's proved from its code.
pub spec fn is_routine(before: Diary, after: Diary) -> Bool {
  (was, new) = (before.appointments, after.appointments)
  nobody_moved(was, new)
    and new_clients_start_afresh(was, new)
    and moves_are_as_offered(was, new)
    and histories_follow_moves(was, new)
    and callers_stay_as_written(before, after)
    and every author: Text { offers_are_clients_own(was, new, author) }
}

// What a client's change claims.
pub spec fn is_own_offer(before: Diary, after: Diary, author: Str) -> Bool {
  same_hours(before, after)
    and identical(before.callers, after.callers)
    and every usual: Hours? { shown_hours_ignore_bookings(before, after, usual) }
    and nobody_moved(before.appointments, after.appointments)
    and new_clients_start_afresh(before.appointments, after.appointments)
    and moves_are_as_offered(before.appointments, after.appointments)
    and histories_follow_moves(before.appointments, after.appointments)
    and only_own_offers_differ(before.appointments, after.appointments, author)
    and offers_are_clients_own(before.appointments, after.appointments, author)
}
