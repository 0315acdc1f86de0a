// A small studio for scenes. They begin on Monday 2027-03-01, just after 09:00.
import calls { Edit, ExportCall, Seen }
import time
import server/scenarios { TestClient, wait }
import ../../share/appointment { Details }
import ../../share/entries { Address }
import ../../share/hours { Hours, Weekday }
import ../../share/money { Amount }
import ../board { Column }
import ../bookings { Booking }
import ../moves
import ../people
import ../state { Place, Profile }
import ../suggestions { Move }
import ../therapists
import ../visits { Visit }
import ./samples { at, details_for, span, tuesday }
import ./users { id_of, signed_in }

// The desk, and the diary that it's working on.
pub data Salon { desk: TestClient, place: Place }

// Adds a therapist who works from 09:00 to 17:00 on every day but Sunday.
pub fn salon(therapist: Str = "Mia", date: time.Date = tuesday) -> Salon {
  desk = signed_in("admin")
  weekdays = Weekday.all.filter(day => day is not :sunday)
  profile = Profile { name: therapist, weekdays, hours: Hours { shift: span("09:00", "17:00") } }
  therapist_id = desk.send(Server.therapists.add(profile))
  Salon { desk, place: Place { date, therapist_id } }
}

pub fn Salon.on(self, date: time.Date) -> Salon {
  Salon { ..self, place: Place { ..@place, date } }
}

pub fn Salon.booking_call(self, name: Str, start: Str, minutes: Int) -> ExportCall<()> {
  of_day = time.TimeOfDay.parse(start) else panic("not a time")
  Server.bookings.add(@place, of_day, details_for(name, minutes))
}

pub fn Salon.book(self, name: Str, start: Str, minutes: Int) {
  @desk.send(@booking_call(name, start, minutes))
}

// An hour, for £40.
pub fn Salon.book_legs(self, name: Str, start: Str = "12:00") {
  details = Details { ..details_for(name, 60), treatment: "Legs", price: 40.00 }
  of_day = time.TimeOfDay.parse(start) else panic("not a time")
  @desk.send(Server.bookings.add(@place, of_day, details))
}

pub fn Salon.correct(self, name: Str, corrected: fn(Details) -> Details) {
  Booking { id, place, appointment } = @booking_of(name)
  change = Edit.of(appointment.details, corrected(appointment.details))
  _ = @desk.send(Server.bookings.correct(place, id, change))
}

// Puts an appointment under another address, or under none.
pub fn Salon.change_address(self, name: Str, address: Address?) {
  @correct(name, was => Details { ..was, client_email: address })
}

pub fn Salon.cancel(self, name: Str) {
  @desk.send(Server.bookings.cancel(Seen.of(@booking_of(name))))
}

pub fn Salon.set_disabled(self, name: Str, is_disabled: Bool) {
  @desk.send(Server.people.set_disabled(id_of(@desk, name), is_disabled))
}

fn Salon.therapist(self) -> therapists.ListedTherapist {
  @desk.send(Server.therapists.list()).first_where(it => it.id == @place.therapist_id)
    else panic("not a therapist")
}

pub fn Salon.remove_therapist(self) { @desk.send(Server.therapists.remove(Seen.of(@therapist()))) }

pub fn Salon.change_week(self, changed: fn(Profile) -> Profile) {
  was = @therapist().profile
  _ = @desk.send(Server.therapists.update(@place.therapist_id, Edit.of(was, changed(was))))
}

// Changes the hours in the therapist's usual week.
pub fn Salon.usually_works(self, start: Str, end: Str) {
  @change_week(was => Profile { ..was, hours: Hours { shift: span(start, end) } })
}

// Gives this one day hours of its own.
pub fn Salon.set_hours(self, hours: Hours?) {
  _ = @desk.send(Server.bookings.set_hours(@place, Edit.of(@column().hours, hours)))
}

pub fn Salon.column(self) -> Column {
  columns = @desk.send(Server.board.day(@place.date)).columns
  columns.first_where(it => it.place == @place) else panic("not on the board")
}

pub fn Salon.booking_of(self, name: Str) -> Booking {
  @column().bookings.first_where(it => it.appointment.details.client_name == name)
    else panic("not booked")
}

// The day's appointments, as in "Ann 10:00–10:30".
pub fn Salon.lines(self) -> List<Text> {
  @column().bookings
    .map(it => "{it.appointment.details.client_name} {it.appointment.span().text()}")
}

pub fn Salon.best_move(self, name: Str) -> Move {
  tried = @column().offers.first_where(it => it.booking.appointment.details.client_name == name)
  copy (tried else panic("no offer")).suggestions[0].move
}

// The call that accepts this client's best move, as it's suggested now.
pub fn Salon.accept_call(self, name: Str) -> ExportCall<()> { accepting(@best_move(name)) }

pub fn Salon.accept(self, name: Str) { @desk.send(@accept_call(name)) }

// Accepts the first move that's suggested for anyone, and returns whether there was one.
pub fn Salon.accept_any(self) -> Bool {
  suggested = @column().offers.flat_map(tried => copy tried.suggestions)
  @desk.send(accepting((suggested.first() else return false).move))
  true
}

pub fn accepting(move: Move) -> ExportCall<()> { Server.moves.accept(Seen.of(move)) }

// The client's earliest appointment.
pub fn visit_of(client: TestClient) -> Visit {
  copy client.send(Server.visits.mine()).visits[0].visit
}

pub fn offer_call(seen: Visit, starts: [Str], discount: Amount) -> ExportCall<()> {
  Server.visits.offer(Seen.of(seen), starts.map(at), discount)
}

pub fn offer_times(client: TestClient, starts: [Str], discount: Amount) {
  client.send(offer_call(visit_of(client), starts, discount))
}

// Waits until this long after Tuesday began.
pub fn wait_until(of_day: Duration) { wait(tuesday.start_of_day() + of_day - Clock.now()) }
