// Starts the server on data that an earlier release could have left.
import server/members
import server/private_rows { Private }
import server/rules
import server/saved_state
import server/scenarios { TestClient, anonymous, checkpoint, kill, run_command, start }
import server/store
import ../share/appointment { AppointmentV1, Offer }
import ../share/history { Line }
import ../share/hours { Hours }
import ../share/money { Amount, Money }
import ./account
import ./helpers/histories { history_of, line }
import ./helpers/salon { Salon, offer_times, salon, visit_of }
import ./helpers/samples { at, details_for, span, tuesday, wednesday }
import ./helpers/users { joined, mailed_code, signed_in }
import ./main { play_beside }
import ./reset
import ./state { DiaryKey, Place, Profile, Therapist, database }

with scenarios

// Stops the server, runs the other program on its data, and starts it again.
pub fn upgrade(settings: Str = "") {
  kill()
  expect run_command(settings, program: "earlier").exit_code == 0
  start([])
}

fn disable_ann_and_keep_her_offers(_name: Str) -> u8 {
  with saved_state.Store = database.open(state.store_options) {
    database.change(rules.no_caller(), (_, tx) => {
      ann = tx.members.by_name("ann@example.com") else panic("she has joined")
      members.disable(edit tx, ann.id, members.allowed_by_app(), database)
    })
  } catch e {
    panic("{e}")
  }

  0
}

test "a client who was disabled by an earlier release has no offer, even once enabled" {
  play_beside(disable_ann_and_keep_her_offers, () => {
    (mia, ann, bo) = (salon(), joined("ann"), joined("bo"))
    mia.book_legs("Ann")
    offer_times(ann, ["09:00"], 5.00)
    mia.on(wednesday).book_legs("Bo")
    offer_times(bo, ["09:00"], 5.00)
    on_screen = mia.accept_call("Ann")

    upgrade()
    expect mia.desk.send(on_screen) fails e and e.message.starts_with("Ann wasn't moved.")
    expect mia.column().offers.is_empty()
    mia.set_disabled("ann", false)
    expect visit_of(signed_in("ann")).appointment.offer is none
    expect visit_of(bo).appointment.offer is not none
  })
}

fn let_zoe_join(_name: Str) -> u8 {
  with saved_state.Store = database.open(state.store_options) {
    password = members.hash_password("a-password", database)
    database.change(rules.no_caller(), (_, tx) => {
      zoe = members.add_account(edit tx, "zoë@example.com", password, database)
      members.confirm_address(edit tx, zoe.id, zoe.name, members.allowed_by_app(), database)
    })
  } catch e {
    panic("{e}")
  }

  0
}

test "an account whose address can't be booked still signs in, and resets its password" {
  play_beside(let_zoe_join, () => {
    upgrade()
    (visitor, since) = (anonymous(), checkpoint())
    visitor.send(Server.account.sign_in("zoë@example.com", "a-password"))
    visitor.send(Server.reset.send_link("zoë@example.com"))
    visitor.send(Server.reset.set_password(mailed_code("zoë", since), "another-password"))
    visitor.send(Server.account.sign_in("zoë@example.com", "another-password"))
  })
}

// ## Before appointments had a history

data DiaryV1 { hours: Hours?, appointments: Map<Text, AppointmentV1>, hours_are_usual: Bool }

type StateV1 {
  therapists: store.Table<Text, Therapist> = store.Table(),
  diaries: store.Table<DiaryKey, Private<DiaryV1>> = store.Table(),
}

StateV1 is store.Tables

StateV1 is saved_state.Stored {
  fn rules(_before: StateV1, _after: StateV1, edit _tx: saved_state.Tx) {}
}

const database_v1 = saved_state.Database<StateV1>.new()

// Saves the usual day, with Ann moved from 10:00 to $START for $OFF. Bo still has his offer.
fn save_usual_day(_name: Str) -> u8 {
  hours = Hours { shift: span("09:00", "13:00") }
  var appointments = Map<Text, AppointmentV1>()
  appointments["ann"] = AppointmentV1 {
    details: details_for("Ann", 30),
    start: at(Env.get("START") else panic("it's set")),
    booked_start: at("10:00"),
    discount: Money.read(Env.get("OFF") else "") else panic("it's set"),
    usual_hours: hours,
  }

  appointments["bo"] = AppointmentV1 {
    details: details_for("Bo", 30),
    start: at("11:30"),
    booked_start: at("11:30"),
    offer: Offer { starts: [at("12:30")], discount: 3.00 },
    usual_hours: hours,
  }

  with saved_state.Store = database_v1.open(saved_state.Options {}) {
    database_v1.change(rules.no_caller(), (db, _) => {
      profile = Profile { name: "Mia", weekdays: [:tuesday], hours }
      db.therapists.put("mia", Therapist { profile })
      diary = DiaryV1 { hours, appointments, hours_are_usual: true }
      db.diaries.put((tuesday, "mia"), Private("studio", diary))
    })
  } catch e {
    panic("{e}")
  }

  0
}

// Plays a scene on that data, with Mia's diary and Ann.
pub fn play_upgraded(anns_start: Str, discount: Amount, scene: fn(Salon, TestClient)) {
  play_beside(save_usual_day, autostart: false, () => {
    expect run_command("DATA=data START={anns_start} OFF={discount}", program: "earlier").exit_code
      == 0
    start([])
    place = Place { date: tuesday, therapist_id: "mia" }
    scene(Salon { desk: signed_in("admin"), place }, joined("ann"))
  })
}

fn earlier(to: Str, discount: Amount) -> Line {
  Line { ..line("10:00", to, discount), is_earlier: true }
}

test "an appointment that was saved moved or discounted starts with one earlier line" {
  saved: (Str, Amount) = each(("12:30", 7.00), ("09:00", 0.00), ("10:00", 7.00))
  play_upgraded(saved.0, saved.1, (mia, ann) => {
    expect history_of(mia, ann) == [earlier(saved.0, saved.1)]
    bo = joined("bo")
    expect history_of(mia, bo).is_empty() and visit_of(bo).appointment.asked() == 3.00
    expect visit_of(ann).appointment.usual_hours == mia.column().hours
  })
}

test "a later move follows the earlier line, and both outlast a restart" {
  play_upgraded("09:00", 5.00, (mia, ann) => {
    expect history_of(mia, ann) == [earlier("09:00", 5.00)]
    offer_times(ann, ["12:30"], 2.00)
    mia.accept("Ann")
    kill()
    start([])
    expect history_of(mia, ann) == [earlier("09:00", 5.00), line("09:00", "12:30", 2.00)]
  })
}
