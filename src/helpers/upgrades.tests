// Starting the server on data that an earlier release could have left.
import server/private_rows { Private }
import server/rules
import server/saved_state
import server/scenarios { TestClient, kill, run_command, start }
import server/store
import ../../share/appointment { AppointmentV1, Offer }
import ../../share/hours { Hours }
import ../../share/money { Amount, Money }
import ../main { play_beside }
import ../state { DiaryKey, Place, Profile, Therapist }
import ./salon { Salon }
import ./samples { at, details_for, span, tuesday }
import ./users { joined, signed_in }

// Stops the server, runs the other program on its data, and starts it again.
pub fn upgrade(settings: Str = "") {
  kill()
  expect run_command(settings, program: "earlier").exit_code == 0
  start([])
}

// ## Before appointments had a history

data DiaryV1 { hours: Hours?, appointments: Map<Text, AppointmentV1>, hours_are_usual: Bool }

type StateV1 {
  therapists: store.Table<Text, Therapist> = store.Table(),
  diaries: store.Table<DiaryKey, Private<DiaryV1>> = store.Table(),
}

StateV1 is store.Tables

StateV1 is saved_state.Stored {
  fn rules(_before: StateV1, _after: StateV1, edit _tx: saved_state.Tx) {}
}

const database_v1 = saved_state.Database<StateV1>.new()

// Saves the usual day, with Ann moved from 10:00 to $START for $OFF. Bo still has his offer.
fn save_usual_day(_name: Str) -> u8 {
  hours = Hours { shift: span("09:00", "13:00") }
  var appointments = Map<Text, AppointmentV1>()
  appointments["ann"] = AppointmentV1 {
    details: details_for("Ann", 30),
    start: at(Env.get("START") else panic("it's set")),
    booked_start: at("10:00"),
    discount: Money.read(Env.get("OFF") else "") else panic("it's set"),
    usual_hours: hours,
  }

  appointments["bo"] = AppointmentV1 {
    details: details_for("Bo", 30),
    start: at("11:30"),
    booked_start: at("11:30"),
    offer: Offer { starts: [at("12:30")], discount: 3.00 },
    usual_hours: hours,
  }

  with saved_state.Store = database_v1.open(saved_state.Options {}) {
    database_v1.change(rules.no_caller(), (db, _) => {
      profile = Profile { name: "Mia", weekdays: [:tuesday], hours }
      db.therapists.put("mia", Therapist { profile })
      diary = DiaryV1 { hours, appointments, hours_are_usual: true }
      db.diaries.put((tuesday, "mia"), Private("studio", diary))
    })
  } catch e {
    panic("{e}")
  }

  0
}

// Plays a scene on that data, with Mia's diary and Ann.
pub fn play_upgraded(anns_start: Str, discount: Amount, scene: fn(Salon, TestClient)) {
  play_beside(save_usual_day, autostart: false, () => {
    expect run_command("DATA=data START={anns_start} OFF={discount}", program: "earlier").exit_code
      == 0
    start([])
    place = Place { date: tuesday, therapist_id: "mia" }
    scene(Salon { desk: signed_in("admin"), place }, joined("ann"))
  })
}
