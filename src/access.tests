import calls { Edit, Seen }
import server/access_test { Customer }
import server/scenarios { TestClient, anonymous, checkpoint }
import server/two_worlds
import ../share/appointment { Details }
import ../share/hours { Hours, nine_to_five }
import ../share/way { Way }
import ./bookings { Booking }
import ./fitting
import ./helpers/callers { starting, wish_for }
import ./helpers/salon { Salon, accepting, offer_call, offer_times, salon, visit_of }
import ./helpers/samples { at, details_for, span }
import ./helpers/users { invited, joined, mailed_code, signed_in }
import ./main { play }
import ./people
import ./reset
import ./state { Profile }
import ./suggestions { Move }
import ./therapists
import ./visits { Visit }
import ./way_booking

// This fails if a user can see or change what's another's, or use what's only for staff. It finds
// each export by itself.
test "each route keeps users apart" with scenarios {
  set_time_limit(5m)
  access_test.run(play, set_up_users, [
    :shared("/_calls/account/join"),
    :shared("/_calls/reset/*"),
  ])
}

// The test above lets a `:shared` route send anything. This one plays a scene twice, changing only
// a secret, and fails if any route then sends an outsider something different.
test "only staff can tell what a member's email address is" with scenarios {
  set_time_limit(5m)
  two_worlds.run(play, worlds => {
    (admin, (bo, _)) = (signed_in("admin"), invited("bo"))
    _ = worlds.secretly_either(
      owner: admin,
      outsiders: [bo, anonymous()],
      () => admin.post_call(Server.people.invite("Ann", "ann@example.com", :client)),
      () => admin.post_call(Server.people.invite("Ann", "amy@example.com", :client)),
    )

    mia = salon()
    mia.book("Bo", "12:00", 30)
    try_as_desk(bo, mia)
  })
}

// Bo is in the same diary, and goes on to offer the very time that Ann may have taken.
test "a client can't tell that anyone else has an appointment" with scenarios {
  set_time_limit(5m)
  two_worlds.run(play, worlds => {
    (mia, bo) = (salon(), joined("bo"))
    _ = worlds.secretly(
      owner: mia.desk,
      outsiders: [bo, anonymous()],
      () => mia.desk.post_call(mia.booking_call("Ann", "10:00", 60)),
    )

    mia.book("Bo", "12:00", 30)
    offer_times(bo, ["10:00", "11:00"], 5.00)
    bo.send(Server.visits.withdraw(Seen.of(visit_of(bo))))
    offer_times(bo, ["10:30"], 5.00)
    try_as_desk(bo, mia)
    reset_a_password()
  })
}

test "a client can't tell that anyone else has offered to move, or has been moved" with scenarios {
  set_time_limit(5m)
  two_worlds.run(play, worlds => {
    (mia, ann, bo) = (salon(), joined("ann"), joined("bo"))
    mia.book("Ann", "12:00", 30)
    mia.book("Bo", "14:00", 60)
    offer_times(bo, ["09:00"], 4.00)
    _ = worlds.secretly(owner: ann, outsiders: [bo, anonymous()], () => {
      offer_times(ann, ["09:00"], 5.00)
      mia.desk.post_call(mia.accept_call("Ann"))
    })

    offer_times(bo, ["09:00", "12:00"], 4.00)
    try_as_desk(bo, mia)
    reset_a_password()
  })
}

test "a client who makes room for a caller can't tell who that is, or what for" with scenarios {
  set_time_limit(5m)
  two_worlds.run(play, worlds => {
    (mia, bo) = (salon(), joined("bo"))
    mia.book("Bo", "12:00", 30)
    offer_times(bo, ["16:30"], 5.00)
    way = mia.desk.send(Server.fitting.search(wish_for(300)))[0].ways[0]
    other = Details { ..details_for("Cy", 300), treatment: "Full body" }
    _ = worlds.secretly_either(
      owner: mia.desk,
      outsiders: [bo, anonymous()],
      () => mia.desk.post_call(Server.way_booking.book(mia.place, way, details_for("Ann", 300))),
      () => mia.desk.post_call(Server.way_booking.book(mia.place, way, other)),
    )

    expect visit_of(bo).appointment.history.size == 1
    offer_times(bo, ["09:00"], 1.00)
    try_as_desk(bo, mia)
    reset_a_password()
  })
}

// Ann's booking keeps the day at 09:00–17:00, and without it the day would end at 15:00.
test "a client can't tell that a day was booked before the usual week changed" with scenarios {
  set_time_limit(5m)
  two_worlds.run(play, worlds => {
    (mia, bo) = (salon(), joined("bo"))
    _ = worlds.secretly(
      owner: mia.desk,
      outsiders: [bo, anonymous()],
      () => mia.desk.post_call(mia.booking_call("Ann", "10:00", 60)),
    )

    mia.usually_works("09:00", "15:00")
    mia.book("Bo", "12:00", 30)
    _ = bo.post_call(offer_call(visit_of(bo), ["16:30"], 5.00))
    offer_times(bo, ["14:30"], 5.00)
    try_as_desk(bo, mia)
    reset_a_password()
  })
}

// The desk's refusals name other clients, so Bo sends the calls that would get one.
fn try_as_desk(bo: TestClient, mia: Salon) {
  Visit { id, place, appointment } = visit_of(bo)
  longer = Edit.of(appointment.details, details_for("Bo", 180))
  move = Move { booking: Booking { id, place, appointment }, start: at("10:30"), gain: 30 }
  expect bo.send(mia.booking_call("Bo", "10:00", 30)) fails e and e.kind is :forbidden
  expect bo.send(Server.bookings.correct(place, id, longer)) fails e and e.kind is :forbidden
  expect bo.send(accepting(move)) fails e and e.kind is :forbidden
  expect bo.send(Server.fitting.search(wish_for(60))) fails e and e.kind is :forbidden
  way = Way { span: span("10:00", "10:30"), moves: :no_move }
  expect bo.send(Server.way_booking.book(place, way, details_for("Bo", 30))) fails e
    and e.kind is :forbidden
  day_off = Edit.of(some(nine_to_five), none)
  expect bo.send(Server.bookings.set_hours(place, day_off)) fails e and e.kind is :forbidden
}

// The test can't make up a link that works. It isn't Bo's password, since that would sign him out.
fn reset_a_password() {
  _ = joined("di")
  since = checkpoint()
  anonymous().send(Server.reset.send_link("di@example.com"))
  anonymous().send(Server.reset.set_password(mailed_code("di", since), "another-password"))
}

// List what a lower role may use after `except`, so that a route that's added later is refused too.
const only_for_staff = """
  /_calls/* except /_calls/account/* /_calls/reset/* /_calls/session /_calls/sign_out
  /_calls/visits/*
  """

const only_for_managers = """
  /_calls/preferences/update /_calls/people/* except /_calls/people/list /_calls/people/invite /_calls/people/withdraw
  /_calls/people/set_disabled
  """

// This is called for each of two users, on one server. If the test can't make an export work, it
// prints a line to add here, and a release waits for that.
fn set_up_users(name: Str) -> Customer {
  (user, signed_out, admin) = (joined(name), joined("old-{name}"), signed_in("admin"))
  expect signed_out.post("/_calls/sign_out", "").status() == 204
  ((clerk, _), (leaver, leaver_id)) =
    (invited("clerk-{name}", :receptionist), invited("left-{name}", :receptionist))

  // The test can't make up a break that's inside the hours.
  hours = Hours { ..nine_to_five, break_time: span("13:00", "13:30") }
  _ = admin.send(Server.therapists.add(Profile { name: "Zoe", weekdays: [:monday], hours }))

  // An offer needs an appointment, which the test couldn't make up for itself.
  salon().book(name, "10:00", 30)
  offer_times(user, ["09:00"], 5.00)
  user.send(Server.visits.withdraw(Seen.of(visit_of(user))))
  offer_times(user, ["16:30"], 5.00)

  // Nor a range of starts that isn't backward.
  _ = admin.send(Server.fitting.search(starting(wish_for(60), "09:00", "12:00")))
  Customer {
    people: [user],
    staff: [copy admin, copy clerk],  // They may see every user's data.
    staff_only: [only_for_staff],
    refused: [(signed_out, "/_calls/account/me"), (clerk, only_for_managers)],
    leavers: [(leaver, admin.new_call(Server.people.set_disabled(leaver_id, true)))],
  }
}
