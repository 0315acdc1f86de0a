// Plays random days on the real server and on the slow model, and compares them after each step.
import calls { Seen }
import random { Rng }
import time
import server/scenarios { TestClient, wait }
import ../share/appointment { Details }
import ../share/clock { time_text }
import ../share/history { Line }
import ../share/hours { Hours }
import ../share/way { Way }
import ./board { Column }
import ./bookings { Booking }
import ./fitting { Group, Wish }
import ./helpers/callers { wish_for }
import ./helpers/model { Day, Fit, Slot, Verdict, is_working }
import ./helpers/model_days { carry_out, pounds, random_hours }
import ./helpers/salon { Salon, accepting, salon }
import ./helpers/samples { details_for, monday, tuesday }
import ./helpers/users { joined, signed_in }
import ./main { play }
import ./suggestions { Move }
import ./visits
import ./way_booking

with scenarios

const names: List<Text> = ["ann", "bo", "cy"]

// `verdicts`, `moves` and `moves_for_callers` record what the day has tried.
data Scene {
  diaries: List<Salon>,
  clients: List<TestClient>,
  model: Day,
  rng: Rng,
  verdicts: List<Verdict> = [],
  moves: Int = 0,
  moves_for_callers: Int = 0,
}

fn play_day(seed: Int, date: time.Date, steps: Int, has_callers: Bool = false) -> Scene {
  var rng = random.new(seed)
  hours: List<Hours> = [random_hours(edit rng), random_hours(edit rng)]
  diaries: List<Salon> = [salon("Mia", date), salon("Zoe", date)]
  for i, diary in diaries { diary.set_hours(hours[i]) }

  var scene = Scene {
    diaries,
    clients: names.map(name => joined(name)),
    model: Day { hours, now: 0 },
    rng,
  }

  // The last few steps are played with one therapist removed.
  for step in 0..steps + 5 {
    scene.let_time_pass(date)
    if step == steps { scene.remove_therapist() }
    match if step < 4 {
      0
    } else {
      scene.rng.below(if has_callers { 16 } else { 13 })
    } {
      0..=2 => for attempt in 0..3 { scene.book("no. {step}.{attempt}") }
      3 => scene.cancel()
      4..=9 => for _ in 0..2 { scene.offer() }
      10 => scene.disable_for_a_while()
      13..=15 => scene.fit_in("no. {step}")
      else => scene.accept()
    }

    scene.compare_board()
    scene.compare_clients()
    _ = scene.compare_search(30 + step % 5 * 20)
  }

  scene
}

// Each step begins as a minute does, so that all of its calls are in that minute.
fn Scene.let_time_pass(edit self, date: time.Date) {
  minutes = (Clock.now() - date.start_of_day()).ms().floor_div(60_000) + 1 + @rng.below(4)
  wait(date.start_of_day() + 1m * minutes + 1s - Clock.now())
  @model.now = minutes
}

fn Scene.book(edit self, name: Str) {
  slot = Slot {
    name,
    client: @rng.below(3),
    therapist: @rng.below(2),
    start: 540 + @rng.below(300),
    minutes: 5 + @rng.below(45),
  }

  details = Details { ..details_for(names[slot.client], slot.minutes), treatment: name }
  start = time.TimeOfDay.parse(time_text(slot.start)) else never
  diary = @diaries[slot.therapist]
  was_booked =
    diary.desk.post_call(Server.bookings.add(diary.place, start, details)).status() == 200
  expect was_booked == (@model.has_room(slot) and @model.removed != slot.therapist)
  if was_booked { @model.slots.push(slot) }
}

fn Scene.pick_slot(edit self) -> Int? {
  if @model.slots.is_empty() { none } else { @rng.below(@model.slots.size) }
}

fn Scene.booking_of(self, slot: Slot) -> Booking {
  listed = @diaries[slot.therapist].column().bookings
  listed.first_where(it => it.appointment.details.treatment == slot.name) else panic("not booked")
}

fn Scene.cancel(edit self) {
  slot = @model.slots.remove(@pick_slot() else return)
  @diaries[0].desk.send(Server.bookings.cancel(Seen.of(@booking_of(slot))))
}

fn Scene.disable_for_a_while(edit self) {
  client = @rng.below(3)
  @diaries[0].set_disabled(names[client], true)
  @model.end_offers(slot => slot.client == client)
  @compare_board()
  @diaries[0].set_disabled(names[client], false)
  @clients[client] = signed_in(names[client])
}

fn Scene.remove_therapist(edit self) {
  therapist = @rng.below(2)
  @diaries[therapist].remove_therapist()
  @model.removed = therapist
  @model.end_offers(slot => slot.therapist == therapist)
}

fn Scene.choices(self, slot: Slot) -> List<Int> {
  if @model.removed == slot.therapist { return [] }
  List.filled_by(96, quarter => quarter * 15).filter(start => {
    start != slot.start
      and @model.has_notice(slot, start)
      and is_working(@model.hours[slot.therapist], start, slot.minutes)
  })
}

// Offers about half of the times, latest first. If that's none, it has to be refused.
fn Scene.offer(edit self) {
  index = @pick_slot() else return
  slot = copy @model.slots[index]
  var offered = List<Int>()
  for start in @choices(slot) {
    if @rng.below(2) == 0 { offered.insert(0, start) }
  }

  asked = @rng.below(12)
  Booking { id, place, appointment } = @booking_of(slot)
  call = Server.visits.offer(
    Seen.of(visits.Visit { id, place, appointment }),
    offered.map(it => it),
    pounds(asked),
  )
  was_posted = @clients[slot.client].post_call(call).status() == 200
  expect was_posted == (not offered.is_empty() and slot.discount + asked <= 30)
  if was_posted {
    @model.slots[index] = Slot { ..slot, offered: offered.sorted(), asked }
  }
}

// Tries each offered time, with the model's gain, until one is accepted.
fn Scene.accept(edit self) {
  for index in 0..@model.slots.size {
    if @accept_one_of(index) { return }
  }
}

fn Scene.accept_one_of(edit self, index: Int) -> Bool {
  slot = copy @model.slots[index]
  booking = @booking_of(slot)
  for start in slot.offered {
    verdict = @model.verdict(index, start)
    gain = if verdict is :gains(minutes) { minutes } else { 0 }
    reply = @diaries[0].desk.post_call(accepting(Move { booking, start, gain }))
    expect reply.status() == if gain > 0 { 200 } else { 400 }
    if gain > 0 {
      @model.make_move(index, start)
      @moves += 1
      return true
    }
  }

  false
}

// The price is low enough to leave some ways out.
const callers_price = 12

// Returns what the server found, once the model has agreed with it.
fn Scene.compare_search(self, minutes: Int) -> List<Group> {
  date = @diaries[0].place.date
  wish = Wish { ..wish_for(minutes), price: pounds(callers_price), first_day: date, last_day: date }
  groups = @diaries[0].desk.send(Server.fitting.search(wish))
  var expected = List<(Int, List<Fit>)>()
  for therapist in 0..2 {
    fits = @model.fits(therapist, minutes).filter(it => it.cost <= callers_price)
    if fits.is_empty() or @model.removed == therapist { continue }
    expected.push((therapist, fits.sorted_by(it => (it.cost, it.start))))
  }

  expected.sort_by(((therapist, fits)) => (fits[0].cost, therapist))
  found =
    groups.map(group => (@therapist_of(group), group.ways.map(way => @after_way(group, way).1)))
  expect found == expected
  groups
}

fn Scene.therapist_of(self, group: Group) -> Int {
  @diaries.find_where(it => it.place == group.place) else panic("not a therapist")
}

fn Scene.after_way(self, group: Group, way: Way) -> (Day, Fit) {
  var day = copy @model
  fit = carry_out(edit day, @therapist_of(group), way)
  (day, fit)
}

// Books a caller who is a little too long for one therapist's day, by a way with the most moves.
fn Scene.fit_in(edit self, name: Str) {
  (client, minutes) = (@rng.below(3), @model.largest(@rng.below(2)) + 5 + @rng.below(10))
  groups = @compare_search(minutes)
  (group, way) = groups
      .flat_map(listed => listed.ways.map(it => (copy listed, copy it)))
      .max_by(((_, it)) => it.moves.steps().size)
    else return
  details = Details { ..details_for(names[client], minutes), treatment: name }
  @diaries[0].desk.send(Server.way_booking.book(group.place, way, details))
  (after, fit) = @after_way(group, way)
  before = replace(edit @model, after)
  for i, slot in before.slots {
    if @model.slots[i].start == slot.start { continue }
    @model.slots[i].history[slot.history.size].caller = (names[client], name, fit.start)
  }

  @model.slots.push(Slot {
    name,
    client,
    therapist: @therapist_of(group),
    start: fit.start,
    minutes,
  })

  @moves_for_callers += fit.moves
}

fn Scene.compare_board(edit self) {
  var flexible = 0
  for therapist in 0..2 {
    if @model.removed == therapist and not @model.slots.any(it => it.therapist == therapist) {
      continue
    }

    column = @diaries[therapist].column()
    expect (column.largest?.minutes() else 0) == @model.largest(therapist)

    var expected = List<Text>()
    for index in @earliest_first(slot => slot.therapist == therapist) {
      moves = @moves_of(index)
      expected.extend(moves)
      if not moves.is_empty() { flexible += 1 }
    }

    expect listed_moves(column) == expected
    for slot in @model.slots.filter(it => it.therapist == therapist) {
      compare_history(column, slot)
    }
  }

  counted = @diaries[0].desk.send(Server.board.days_with_moves())
  expect counted.map(day => day.clients) == if flexible > 0 { [flexible] } else { [] }
}

fn lines_of(slot: Slot) -> List<Line> {
  slot.history.map(it => Line { from: it.from, to: it.to, discount: pounds(it.discount) })
}

fn compare_history(column: Column, slot: Slot) {
  booking = column.bookings.first_where(it => it.appointment.details.treatment == slot.name)
    else panic("not booked")
  expect booking.appointment.history == lines_of(slot)
  for position, past in slot.history {
    caller = column.callers.get(booking.id)?.get(position)
    expect caller.map(it => (Text(it.name), Text(it.treatment), Int(it.start))) == past.caller
  }
}

fn Scene.earliest_first(self, counts: fn(Slot) -> Bool) -> List<Int> {
  indexes = List.filled_by(@model.slots.size, i => i).filter(i => counts(@model.slots[i]))
  indexes.sorted_by(i => (@model.slots[i].start, @model.slots[i].therapist))
}

// Greatest gain first, and then least change.
fn Scene.moves_of(edit self, index: Int) -> List<Text> {
  slot = copy @model.slots[index]
  var helpful = List<(Int, Int)>()
  for start in slot.offered {
    verdict = @model.verdict(index, start)
    if verdict is :gains(gain) { helpful.push((gain, start)) } else { @verdicts.push(verdict) }
  }

  helpful.sort_by(((gain, start)) => (-gain, (start - slot.start).abs()))
  helpful.map(((gain, start)) => "{slot.name} to {start} gains {gain} for {pounds(slot.asked)}")
}

fn listed_moves(column: Column) -> List<Text> {
  column.offers.flat_map(tried => tried.suggestions.map(it => {
    Move { booking, start, gain } = it.move
    "{booking.appointment.details.treatment} to {start} gains {gain} for {booking.appointment.asked()}"
  }))
}

fn Scene.compare_clients(self) {
  for client in 0..names.size {
    listed = @clients[client].send(Server.visits.mine()).visits
    own = @earliest_first(slot => slot.client == client).map(index => copy @model.slots[index])
    expect listed.map(it => copy it.visit.appointment.details.treatment)
      == own.map(it => copy it.name)
    for i, slot in own {
      appointment = listed[i].visit.appointment
      expect appointment.start == slot.start and appointment.discount == pounds(slot.discount)
      expect appointment.history == lines_of(slot)
      expect listed[i].choices.map(it => Int(it)) == @choices(slot)
      expect listed[i].on_offer.map(it => Int(it))
        == slot.offered.filter(it => @model.has_notice(slot, it))
    }
  }
}

test "the server agrees with the model, today and tomorrow" (
  seed: u32,
  is_today: Bool,
  has_callers: Bool,
) {
  set_time_limit(3m)
  play(() => {
    _ = play_day(seed, if is_today { monday } else { tuesday }, 30, has_callers: has_callers)
  })
}

// Random days would show little if they never came to these.
test "a long day on the model has moves, and every reason to refuse one" {
  set_time_limit(3m)
  play(() => {
    scene = play_day(1, monday, 60)
    expect scene.moves >= 3
    for refusal in [Verdict.too_late, :no_room, :client_is_busy, :no_gain] {
      expect scene.verdicts.has(refusal)
    }
  })
}

test "a long day on the model moves clients to fit callers in" {
  set_time_limit(3m)
  play(() => {
    expect play_day(1, tuesday, 60, has_callers: true).moves_for_callers >= 2
  })
}
