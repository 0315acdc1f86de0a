// One therapist's day. A refusal here may name a client, so only the desk may be shown one.
import calls
import ../share/appointment { Appointment, Details, Offer, has_notice }
import ../share/clock { Minute, Span, minutes_in_day, quarter_hour }
import ../share/history { Caller, Callers, Line }
import ../share/hours { Hours }
import ./diary_rules { Appointments, is_routine, same_hours }
import ./free_time

// `hours` is none on a day off. A Diary that's double-booked can't be made, saved or loaded.
// `hours_are_usual` says that they were copied from the usual week, and not set for this day.
// `callers` goes by the moved appointment's id. It's kept apart, since that is sent to its client.
pub data Diary {
  hours: Hours?,
  appointments: Appointments = Map(),
  hours_are_usual: Bool = false,
  callers: Map<Text, Callers> = Map(),
} where is_sound(hours, appointments) and callers_have_lines(callers, appointments)

fn is_sound(hours: Hours?, appointments: Appointments) -> Bool {
  appointments.all((id, booked) => {
    is_open_for(hours, booked.span())
      and appointments.all(
        (other_id, other) => id == other_id or not booked.span().overlaps(other.span())
      )
  })
}

fn callers_have_lines(callers: Map<Text, Callers>, appointments: Appointments) -> Bool {
  callers.all((id, of_lines) => {
    booked = appointments.get(id) else return false
    of_lines.all((position, _) => 0 <= position < booked.history.size)
  })
}

// Whom this line of an appointment's history made room for.
pub fn Diary.caller_of(self, id: Str, position: Int) -> read Caller? {
  (try @callers.get(id)).get(position)
}

pub fn is_open_for(hours: Hours?, span: Span) -> Bool {
  hours is some(worked) and worked.allow(span)
}

// A day's hours are fixed while it has an appointment, and once the desk has saved them.
pub fn Diary.follows_usual_week(self) -> Bool { @hours_are_usual and @appointments.is_empty() }

// The hours that a client may choose times from. A day's first booking fixes its usual hours, so
// showing those would give away that someone was booked before the usual week changed.
pub fn Diary.hours_shown_with(self, booked: Appointment) -> Hours? {
  if @hours_are_usual { booked.usual_hours } else { @hours }
}

// Whether any appointment that could still be offered is shown other hours than the day has.
pub fn Diary.shows_other_hours(self, elapsed: Int) -> Bool {
  @appointments.any((_, booked) => {
    booked.details.client_email is not none
      and has_notice(booked.start, elapsed)
      and @hours_shown_with(booked) != @hours
  })
}

// Returns an appointment that's in the way of the one with this id, if that were to take `span`.
pub fn Diary.clash(self, id: Str, span: Span) -> Appointment? {
  claim (result is none)
    == every other_id, other in @appointments { other_id == id or not other.span().overlaps(span) }

  for other_id, other in @appointments {
    if other_id != id and other.span().overlaps(span) { return other }
  }

  none
}

// Whether this diary has nothing under the same address as `booked` during `span`.
pub spec fn Diary.leaves_client_free(self, booked: Appointment, span: Span) -> Bool {
  address = booked.details.client_email else return true
  every _, other in @appointments {
    other.details.client_email != address or other.is_clear_of(span)
  }
}

// The times that are booked under this address.
pub fn Diary.times_of(self, address: Str) -> List<Span> {
  claim every _, booked in @appointments {
    if booked.is_for(address) { result.has(booked.span()) }
  }

  claim every span in result {
    any _, booked in @appointments { booked.is_for(address) and booked.span() == span }
  }

  var spans = List<Span>()
  for _, booked in @appointments {
    if booked.is_for(address) { spans.push(booked.span()) }
  }

  spans
}

pub fn Diary.book(edit self, id: Str, start: Minute, details: Details, usual_hours: Hours? = none) {
  claim if succeeds { is_routine(old self, self) }
  claim succeeds == (old self).has_room_for(start, details.minutes)
  claim if succeeds { (old self).has_added(self, id, usual_hours) }
  claim if succeeds {
    @appointments.get(id) is some(new) and (new.start, new.details) == (start, details)
  }

  if @appointments.has(id) { panic("a new appointment needs a new id") }
  @check_room(id, start, details.minutes, "start")
  @appointments[id] = Appointment { details, start, booked_start: start, usual_hours }
}

pub spec fn Diary.has_room_for(self, start: Minute, minutes: Int) -> Bool {
  @hours is some(hours)
    and hours.have_room(start, start + minutes)
    and every _, other in @appointments {
      start + minutes <= other.start or other.start + other.details.minutes <= start
    }
}

// Whether `after` is this diary with one plain booking more.
pub spec fn Diary.has_added(self, after: Diary, id: Str, usual_hours: Hours?) -> Bool {
  same_hours(self, after)
    and identical(after.callers, @callers)
    and not @appointments.has(id)
    and after.appointments.get(id) is some(new)
    and new == Appointment {
      details: new.details,
      start: new.start,
      booked_start: new.start,
      usual_hours,
    }
    and every other: Text {
      other == id or after.appointments.get(other) == @appointments.get(other)
    }
}

// Another address is another client, who gets `usual_hours` as a new booking would.
pub fn Diary.correct(edit self, id: Str, details: Details, usual_hours: Hours? = none) {
  claim if succeeds { is_routine(old self, self) }

  booked = @find(id)
  @check_room(id, booked.start, details.minutes, "minutes")
  if details.client_email != booked.details.client_email {
    if booked.is_moved_or_discounted() {
      fail calls.invalid(
        "This was moved for {booked.details.client_name}. To change the email, cancel it and book again.",
        field: "client_email",
      )
    }

    start = booked.start
    @callers.swap_remove(id)
    @appointments[id] = Appointment { details, start, booked_start: start, usual_hours }
    return
  }

  if details.price < booked.discount {
    fail calls.invalid(
      "The price can't be less than the discount that they've earned.",
      field: "price",
    )
  }

  offer = if details.has_same_terms(booked.details) { booked.offer } else { none }
  @appointments[id] = Appointment { ..booked, details, offer }
}

pub fn Diary.cancel(edit self, id: Str) {
  claim is_routine(old self, self)

  @callers.swap_remove(id)
  @appointments.swap_remove(id)
}

pub fn Diary.end_offer(edit self, id: Str) {
  claim if succeeds { is_routine(old self, self) }

  @appointments[id] = Appointment { ..@find(id), offer: none }
}

pub fn Diary.end_offers(edit self, ids: [Text]) {
  proved require every id in ids { @appointments.has(id) }
  claim is_routine(old self, self)
  claim same_hours(old self, self)
  claim identical(@callers, old @callers)
  claim every id: Text {
    @appointments.get(id) == match (old @appointments).get(id) {
      some(booked) if ids.has(id) => some(Appointment { ..booked, offer: none })
      other => other
    }
  }

  for id in ids { @appointments[id].offer = none }
}

pub fn Diary.set_hours(edit self, hours: Hours?) {
  claim is_routine(old self, self)

  if @appointments.values().first_where(it => not is_open_for(hours, it.span())) is some(left_out) {
    fail calls.invalid(
      "{left_out.details.client_name} is booked for {left_out.span().text()}, so keep that time open."
    )
  }

  @hours = hours
  @hours_are_usual = false
}

// This one is the client's, so it mustn't look at any other appointment.
pub fn Diary.set_offer(edit self, id: Str, offer: Offer?) {
  claim every author: Text {
    if succeeds and (old @appointments).get(id) is some(was) and was.is_for(author) {
      diary_rules.is_own_offer(old self, self, author)
    }
  }

  booked = @find(id)
  @appointments[id] = Appointment { ..booked, offer }
}

// Whether this appointment would be within the hours, and overlap no other, if it began at `start`.
pub spec fn Diary.has_room_to_move(self, id: Str, start: Minute) -> Bool {
  booked = @appointments.get(id) else return false
  end = start + booked.details.minutes
  @hours is some(hours) and hours.have_room(start, end) and every other_id, other in @appointments {
    other_id == id or end <= other.start or other.start + other.details.minutes <= start
  }
}

// The diary once this appointment's offer has been taken up. `try_move` says whether it may be.
pub fn Diary.with_move(self, id: Str, start: Minute) -> Diary {
  proved require @has_room_to_move(id, start)
  claim never panics
  claim same_hours(self, result)
  claim identical(result.callers, @callers)
  claim every other: Text {
    other == id or result.appointments.get(other) == @appointments.get(other)
  }

  claim @appointments.get(id) is some(was)
    and result.appointments.get(id) is some(landed)
    and landed.start == start
    and landed.discount.units == was.discount.units + (was.offer?.discount.units else 0)
    and landed.offer is none
    and diary_rules.has_line_for_move(was, landed)
    and (landed.details, landed.booked_start, landed.usual_hours)
      == (was.details, was.booked_start, was.usual_hours)

  var appointments = copy @appointments
  edit booked = appointments[id]
  line = Line { from: booked.start, to: start, discount: booked.asked() }
  booked = Appointment {
    ..booked,
    start,
    discount: booked.discount + line.discount,
    offer: none,
    history: booked.history + [line],
  }

  Diary { hours: @hours, appointments, hours_are_usual: @hours_are_usual, callers: @callers }
}

// Records whom this appointment's latest move made room for.
pub fn Diary.record_caller(edit self, id: Str, caller: Caller) {
  proved require @appointments.get(id) is some(moved) and moved.has_recorded_moves()
  claim identical(@appointments, old @appointments)
  claim same_hours(old self, self)
  claim every other: Text {
    every position: Int {
      if other == id and position == @appointments[id].history.size - 1 {
        @caller_of(other, position) == caller
      } else {
        @caller_of(other, position) == (old self).caller_of(other, position)
      }
    }
  }

  @callers.get_or_insert(id, Callers())[@appointments[id].history.size - 1] = caller
}

pub fn Diary.find(self, id: Str) -> Appointment {
  @appointments.get(id) else fail calls.not_found("That appointment has been cancelled.")
}

fn Diary.check_room(self, id: Str, start: Minute, minutes: Int, field: Str) {
  require minutes > 0

  hours = @hours else fail calls.invalid("That's the therapist's day off.")
  end = start + minutes
  if end > minutes_in_day or not hours.allow(Span { start, end }) {
    fail calls.invalid("That doesn't fit the day's hours, which are {hours.text()}.", field: field)
  }

  if @clash(id, Span { start, end }) is some(other) {
    fail calls.invalid(
      "That overlaps {other.details.client_name}, {other.span().text()}.",
      field: field,
    )
  }
}

// ## Free time
// `elapsed` is how many minutes ago this day began, and is negative for a day that's still to come.
// Time that has gone can't be sold, so it isn't free.

pub spec fn Diary.is_free(self, span: Span, elapsed: Int) -> Bool {
  span.start / quarter_hour * quarter_hour >= elapsed
    and is_open_for(@hours, span)
    and every _, booked in @appointments { booked.is_clear_of(span) }
}

pub fn Diary.has_free(self, span: Span, elapsed: Int) -> Bool {
  claim result == @is_free(span, elapsed)

  @window(elapsed) is some(left) and left.covers(span) and not @busy().any(it => it.overlaps(span))
}

pub spec fn Diary.is_free_without(self, id: Str, span: Span, elapsed: Int) -> Bool {
  span.start / quarter_hour * quarter_hour >= elapsed
    and is_open_for(@hours, span)
    and every other_id, other in @appointments { other_id == id or other.is_clear_of(span) }
}

// The whole stretch that would be free around this appointment, if it left.
pub fn Diary.room_around(self, id: Str, elapsed: Int) -> Span {
  proved require @appointments.get(id) is some(booked) and booked.start - elapsed > 60
  claim @is_free_without(id, result, elapsed)
  claim every span: Span {
    if @is_free_without(id, span, elapsed) and not @is_free(span, elapsed) { result.covers(span) }
  }

  own = @appointments[id].span()
  prove is_open_for(@hours, own)
  prove every other_id, other in @appointments { other_id == id or other.is_clear_of(own) }
  window = @window(elapsed) else panic("an appointment that's still to come is in the window")
  busy = @busy()
  prove every taken in busy {
    taken == own or taken.end <= own.start or own.end <= taken.start
  }

  room = free_time.around(own, window, busy)
  prove every other_id, other in @appointments { other_id == id or other.is_clear_of(room) }
  prove is_open_for(@hours, room)
  prove every span: Span {
    if @is_free_without(id, span, elapsed) and not @is_free(span, elapsed) { room.covers(span) }
  } by {
    prove span.start < own.end and own.start < span.end
    prove window.covers(span)
    prove every taken in busy {
      taken == own or span.end <= taken.start or taken.end <= span.start
    }
  }

  room
}

pub fn Diary.free_stretches(self, elapsed: Int) -> List<Span> {
  window = @window(elapsed) else return []
  free_time.stretches(window, @busy())
}

pub fn Diary.largest_stretch(self, elapsed: Int) -> Span? {
  claim if result is some(found) { @is_free(found, elapsed) }
  claim every span: Span {
    if @is_free(span, elapsed) { result is some(found) and span.minutes() <= found.minutes() }
  }

  free_time.largest(try @window(elapsed), @busy())
}

pub fn Diary.largest_minutes(self, elapsed: Int) -> Int {
  claim every span: Span {
    if @is_free(span, elapsed) { span.end - span.start <= result }
  }

  claim result == 0
    or any span: Span { @is_free(span, elapsed) and span.end - span.start == result }

  @largest_stretch(elapsed)?.minutes() else 0
}

// What's left of the shift. It shrinks a quarter of an hour at a time, so that the board's figures
// don't change while someone reads them.
fn Diary.window(self, elapsed: Int) -> Span? {
  shift = (try @hours).shift
  start = max(shift.start, elapsed.clamp(0, minutes_in_day).ceil_div(quarter_hour) * quarter_hour)
  if start < shift.end { Span { start, end: shift.end } } else { none }
}

fn Diary.busy(self) -> List<Span> {
  claim every _, booked in @appointments { result.has(booked.span()) }
  claim if @hours?.break_time is some(taken) { result.has(taken) }
  claim every span in result {
    @hours?.break_time == span or any _, booked in @appointments { booked.span() == span }
  }

  var spans = @appointments.map((_, booked) => booked.span())
  if @hours?.break_time is some(taken) { spans.push(taken) }
  spans
}
