// These tests break each rule in `State.rules` on purpose. The mutations never do, so nothing else
// would notice if a rule were weakened or removed.
import time
import server/members
import server/saved_state
import ../share/appointment { Appointment, Offer }
import ../share/history { Caller, Line }
import ../share/hours { nine_to_five }
import ../share/money { Amount }
import ./access
import ./helpers/samples { at, details_for, sample_diary }
import ./state { Person, Profile, Therapist, Treatment, database }

const place = Place { date: time.Date { year: 2027, month: 3, day: 2 }, therapist_id: "mia" }

fn person(name: Str) -> Person { Person { name, email: "{name}@example.com" } }

// Ann is booked for 10:00, and offers 09:00 or 10:30 for 5.00. Bo is booked for 12:00.
fn sample_state() -> State {
  var sample = State {}, diary = sample_diary()
  for name in ["ann", "bo", "desk"] { sample.people.put(name, person(name)) }
  diary.appointments["ann"].offer = Offer { starts: [at("09:00"), at("10:30")], discount: 5.00 }
  sample.save_diary(place, diary)
  sample
}

// Returns the name of the rule that this edit breaks, or "".
fn broken_rule(
  user_id: Str,
  role: Role,
  now: Moment = Moment.epoch(),
  make_edit: fn(edit State),
) -> Text {
  before = sample_state()
  var after = copy before
  make_edit(edit after)
  broken_between(before, after, user_id, role, now: now)
}

fn broken_between(
  before: State,
  after: State,
  user_id: Str,
  role: Role,
  now: Moment = Moment.epoch(),
) -> Text {
  var tx = saved_state.fake_tx(user_id, now, role.rank())
  saved_state.run_rules(before, after, edit tx)
  broken = tx.broken_rule else return ""
  "{broken.text()}"
}

// The same for an edit of the sample's diary, by "desk" or by a client.
fn broken_by(user_id: Str, now: Moment = Moment.epoch(), make_edit: fn(edit Diary)) -> Text {
  broken_rule(user_id, if user_id == "desk" { :receptionist } else { :client }, now, db => {
    var diary = opened(db.diaries.get(place.key()))
    make_edit(edit diary)
    db.save_diary(place, diary)
  })
}

test "only staff can set someone else's name" {
  expect broken_rule("cy", :client, db => db.people.put("cy", person("cy"))) == ""
  expect broken_rule("desk", :receptionist, db => db.people.put("cy", person("cy"))) == ""
  expect broken_rule("bo", :client, db => db.people.put("cy", person("cy")))
    .contains("someone else's")
}

test "nobody's address changes" {
  expect broken_rule("bo", :client, db => db.people.put("bo", person("ann"))).contains("address")
}

test "only staff change the studio's lists" {
  mia = Therapist { profile: Profile { name: "Mia", weekdays: [], hours: nine_to_five } }
  expect broken_rule("desk", :receptionist, db => db.therapists.put("mia", mia)) == ""
  expect broken_rule("ann", :client, db => db.therapists.put("mia", mia)).contains("lists")
  brows = Treatment { name: "Brows", minutes: 15, price: 12.00 }
  expect broken_rule("ann", :client, db => db.treatments.put("brows", brows)).contains("lists")
}

test "only a manager changes the settings" {
  expect broken_rule("boss", :manager, db => { db.settings.currency = :eur }) == ""
  expect broken_rule("desk", :receptionist, db => { db.settings.currency = :eur })
    .contains("settings")
}

test "a client changes nothing but their own offer" {
  expect broken_by("ann", diary => { diary.appointments["ann"].offer = none }) == ""
  expect broken_by("bo", diary => { diary.appointments["ann"].offer = none }).contains("own offer")
  expect broken_by("bo", diary => { diary.appointments["bo"].details.price = 1.00 })
    .contains("own offer")
  expect broken_by("bo", diary => diary.cancel("bo")).contains("own offer")
  expect broken_by("bo", diary => diary.book("new", at("09:00"), details_for("Bo", 30)))
    .contains("own offer")
  expect broken_by("bo", diary => diary.set_hours(nine_to_five)).contains("own offer")
  expect broken_by("bo", diary => { diary.hours_are_usual = true }).contains("own offer")
}

test "only the client can post an offer, and it doesn't outlive its terms" {
  free_move = Offer { starts: [at("09:00")], discount: 0.00 }
  expect broken_by("bo", diary => { diary.appointments["bo"].offer = free_move }) == ""
  expect broken_by("desk", diary => { diary.appointments[each("ann", "bo")].offer = free_move })
    .contains("only the client")
  expect broken_by("desk", diary => { diary.appointments["ann"].details.minutes = 45 })
    .contains("only the client")
}

// The sample, once its therapist has been removed.
fn sample_without_mia() -> State {
  var sample = sample_state()
  profile = Profile { name: "Mia", weekdays: [], hours: nine_to_five }
  sample.therapists.put("mia", Therapist { profile, has_left: true })
  sample
}

test "a removed therapist takes no offers" {
  var after = sample_without_mia(), diary = opened(after.diaries.get(place.key()))
  client = each("ann", "bo")
  diary.set_offer(client, Offer { starts: [at("09:00")], discount: 0.00 })
  after.save_diary(place, diary)
  expect broken_between(sample_without_mia(), after, client, :client).contains("removed")
}

test "the offers that an earlier release left with a removed therapist are ended at a start" {
  var after = sample_without_mia()
  access.end_lapsed_offers(edit after, saved_state.fake_tx("", Moment.epoch()).members)
  expect opened(after.diaries.get(place.key())).appointments == sample_diary().appointments
  expect broken_between(sample_without_mia(), after, "", :client) == ""
}

test "no booking affects the hours that clients see" {
  di = details_for("Di", 30)
  expect broken_by("desk", diary => diary.book("di", at("09:00"), di)) == ""
  expect broken_by("desk", diary => diary.set_hours(nine_to_five)) == ""

  // The sample's therapist has no usual week, so these hours could only come from the diary.
  expect broken_by("desk", diary => diary.book("di", at("09:00"), di, usual_hours: nine_to_five))
    .contains("hours that clients see")
  expect broken_by("desk", diary => { diary.appointments["bo"].usual_hours = nine_to_five })
    .contains("hours that clients see")
  expect broken_by("desk", diary => {
    diary.cancel("cy")
    if each(true, false) { diary.hours_are_usual = true } else { diary.set_hours(nine_to_five) }
  }).contains("hours that clients see")
}

fn forced(was: Appointment, start: Str, discount: Amount) -> Appointment {
  line = Line { from: was.start, to: at(start), discount }
  Appointment { ..was, start: line.to, discount, offer: none, history: [line] }
}

fn force_move(edit diary: Diary, id: Str, start: Str, discount: Amount) {
  diary.appointments[id] = forced(diary.find(id), start, discount)
}

test "a client is moved only to a time that they offer, at their discount" {
  expect broken_by("desk", diary => force_move(edit diary, "ann", "09:00", 5.00)) == ""
  wrong: (Str, Str, Amount) = each(
    ("ann", "16:00", 5.00),
    ("ann", "09:00", 4.99),
    ("ann", "09:00", 5.01),
    ("ann", "10:00", 5.00),
    ("cy", "16:00", 0.00),
  )
  expect broken_by("desk", diary => force_move(edit diary, wrong.0, wrong.1, wrong.2))
    .contains("as they offer")
}

// The same as `broken_by`, in a studio where one client has been disabled.
fn broken_with_disabled(name: Str, user_id: Str, make_edit: fn(edit Diary)) -> Text {
  role: Role = if user_id == "desk" { :receptionist } else { :client }
  var tx = saved_state.fake_tx(user_id, Moment.epoch(), role.rank())
  address = "{name}@example.com"
  added = members.add_account(edit tx, address, members.no_password(), database)
  members.confirm_address(edit tx, added.id, address, members.allowed_by_app(), database)
  members.disable(edit tx, added.id, members.allowed_by_app(), database)

  var after = sample_state(), diary = opened(after.diaries.get(place.key()))
  make_edit(edit diary)
  after.save_diary(place, diary)
  saved_state.run_rules(sample_state(), after, edit tx)
  broken = tx.broken_rule else return ""
  "{broken.text()}"
}

test "nobody is moved while they're disabled" {
  disabled = each("Ann", "Bo")
  broken =
    broken_with_disabled(disabled, "desk", diary => force_move(edit diary, "ann", "09:00", 5.00))
  expect if disabled == "Ann" { broken.contains("disabled") } else { broken == "" }
}

test "with no user, a change can only end an offer that has lapsed" {
  expect broken_with_disabled("Ann", "", diary => diary.end_offer("ann")) == ""
  expect broken_with_disabled("Bo", "", diary => diary.end_offer("ann")).contains("own offer")
  expect broken_with_disabled("Ann", "bo", diary => diary.end_offer("ann")).contains("own offer")
  expect broken_with_disabled("Ann", "", diary => diary.cancel("ann")).contains("own offer")
  expect broken_with_disabled("Ann", "", diary => {
    diary.appointments["ann"].details.client_name = "Anne"
  }).contains("own offer")
}

// Di takes over Bo's appointment, once `prepare` has given it a past.
fn broken_by_handing_on(prepare: fn(edit Appointment)) -> Text {
  var before = sample_state(), diary = sample_diary()
  prepare(edit diary.appointments["bo"])
  before.save_diary(place, diary)
  diary.appointments["bo"].details.client_email = "di@example.com"
  var after = copy before
  after.save_diary(place, diary)
  broken_between(before, after, "desk", :receptionist)
}

// Leaves the appointment at its time, as if it had been moved there.
fn give_past(edit booked: Appointment, first: Str, discount: Amount) {
  line = Line { from: at(first), to: booked.start, discount }
  booked = Appointment { ..booked, booked_start: line.from, discount, history: [line] }
}

test "nothing passes from one client to another" {
  expect broken_by_handing_on(_ => {}) == ""
  expect broken_by_handing_on(bo => give_past(edit bo, "11:00", 0.00)).contains("passes")
  expect broken_by_handing_on(bo => give_past(edit bo, "12:00", 5.00)).contains("passes")
  expect broken_by_handing_on(bo => give_past(edit bo, "12:00", 0.00)).contains("passes")
  expect broken_by_handing_on(bo => { bo.usual_hours = nine_to_five }).contains("hours")

  // If its first time could be rewritten, a moved appointment could pass for a plain one.
  expect broken_by("desk", diary => give_past(edit diary.appointments["bo"], "11:00", 0.00))
    .contains("passes")
}

test "a move adds its line, and no other line changes" {
  (nine, ten, four) = (at("09:00"), at("10:00"), at("16:00"))
  wrong: List<Line> = each(
    [Line { from: ten, to: nine, discount: 5.00, is_earlier: true }],
    [Line { from: ten, to: four, discount: 5.00 }, Line { from: four, to: nine, discount: 0.00 }],
  )
  expect broken_by("desk", diary => {
    force_move(edit diary, "ann", "09:00", 5.00)
    diary.appointments["ann"].history = wrong
  }).contains("its line")

  expect broken_by("desk", diary => give_past(edit diary.appointments["ann"], "10:00", 0.00))
    .contains("its line")
}

// Bo has one line, whose caller is changed from `was` to `new`.
fn broken_by_recalling(was: Str?, new: Str?) -> Text {
  states = [was, new].map(name => {
    var db = sample_state(), diary = sample_diary()
    give_past(edit diary.appointments["bo"], "11:00", 5.00)
    if name is some(caller) {
      diary.record_caller("bo", Caller { name: caller, treatment: "Legs", start: at("11:00") })
    }

    db.save_diary(place, diary)
    db
  })

  broken_between(states[0], states[1], "desk", :receptionist)
}

test "a line's caller stays as it was written" {
  expect broken_by_recalling("Di", "Di") == ""
  expect broken_by_recalling("Di", each(some("Ed"), none)).contains("caller")
  expect broken_by_recalling(none, "Di").contains("caller")
}

test "nobody is moved without an hour's notice" {
  eight_o_clock = place.date.start_of_day() + 8h
  expect broken_by(
    "desk",
    eight_o_clock - 1s,
    diary => force_move(edit diary, "ann", "09:00", 5.00),
  ) == ""
  expect broken_by("desk", eight_o_clock, diary => force_move(edit diary, "ann", "09:00", 5.00))
    .contains("notice")
}

// Ann is moved to 09:00–09:30, when `client` has 30 minutes in another diary.
fn broken_with_other_diary(other: Place, client: Str, start: Str) -> Text {
  broken_rule("desk", :receptionist, db => {
    var diary = opened(db.diaries.get(place.key()))
    force_move(edit diary, "ann", "09:00", 5.00)
    db.save_diary(place, diary)
    var others = Diary { hours: nine_to_five, hours_are_usual: true }
    others.book("other", at(start), details_for(client, 30))
    db.save_diary(other, others)
  })
}

test "nobody is moved onto their appointment with another therapist" {
  other = Place { ..place, therapist_id: each("ada", "zoe") }
  expect broken_with_other_diary(other, "Ann", "09:29").contains("their own other")
  expect broken_with_other_diary(other, "Ann", "09:30") == ""
  expect broken_with_other_diary(other, "Di", "09:00") == ""
  next_day = Place { ..other, date: time.Date { year: 2027, month: 3, day: 3 } }
  expect broken_with_other_diary(next_day, "Ann", "09:00") == ""
}

test "a move lengthens the largest free stretch" {
  expect broken_by("desk", diary => force_move(edit diary, "ann", "10:30", 5.00))
    .contains("lengthens")
}

// The sample's clients offer these times for 5.00, and the desk moves them all in one change. It
// then books Di for `minutes` at `start`.
fn broken_by_fitting_in(moves: [(Str, Str)], start: Str, minutes: Int) -> Text {
  var before = sample_state(), diary = sample_diary()
  for (id, to) in moves {
    diary.set_offer(id, Offer { starts: [at(to)], discount: 5.00 })
  }

  before.save_diary(place, diary)

  var appointments = copy diary.appointments
  for (id, to) in moves { appointments[id] = forced(diary.find(id), to, 5.00) }

  var after = copy before, moved = Diary { ..diary, appointments }
  moved.book("di", at(start), details_for("Di", minutes))
  after.save_diary(place, moved)
  broken_between(before, after, "desk", :receptionist)
}

test "a move is judged before the booking that takes the time it frees" {
  expect broken_by_fitting_in([("ann", "09:00")], "09:30", 150) == ""
  expect broken_by_fitting_in([("ann", "10:30")], "09:00", 90).contains("lengthens")
}

test "each of two moves has to lengthen the stretch when it's made, and there's never a third" {
  expect broken_by_fitting_in([("ann", "09:00"), ("bo", "16:00")], "09:30", 210) == ""

  // Ann lands on Bo's old time, which she can do once he has left it.
  expect broken_by_fitting_in([("ann", "12:30"), ("bo", "16:00")], "09:00", 210) == ""

  // Each of these leaves a longer stretch in the end. Cy's move adds nothing to Ann's, and neither
  // of a swap's two moves can come first.
  expect broken_by_fitting_in([("ann", "09:00"), ("cy", "14:45")], "09:30", 150)
    .contains("lengthens")
  expect broken_by_fitting_in([("ann", "12:30"), ("bo", "09:15")], "10:15", 135)
    .contains("lengthens")
  expect broken_by_fitting_in([("cy", "16:00"), ("ann", "13:30"), ("bo", "14:00")], "09:00", 240)
    .contains("lengthens")
}
