// These tests break each rule in `State.rules` on purpose. The mutations never do, so nothing else
// would notice if a rule were weakened or removed.
import ../share/hours { nine_to_five }

// Returns the name of the rule that this edit breaks, or "".
fn broken_rule(user_id: Str, role: Role, make_edit: fn(edit State)) -> Text {
  before = State {}
  var after = copy before, tx = saved_state.fake_tx(user_id, Moment.epoch(), role.rank())
  make_edit(edit after)
  saved_state.run_rules(before, after, edit tx)
  broken = tx.broken_rule else return ""
  "{broken.text()}"
}

test "only staff can set someone else's name" {
  expect broken_rule("ann", :client, db => db.names.put("ann", "Ann")) == ""
  expect broken_rule("bo", :receptionist, db => db.names.put("ann", "Ann")) == ""
  expect broken_rule("bo", :client, db => db.names.put("ann", "Ann")).contains("someone else's")
}

test "only staff change the studio's lists" {
  mia = Therapist { profile: Profile { name: "Mia", weekdays: [], hours: nine_to_five } }
  expect broken_rule("desk", :receptionist, db => db.therapists.put("mia", mia)) == ""
  expect broken_rule("ann", :client, db => db.therapists.put("mia", mia)).contains("lists")
  brows = Treatment { name: "Brows", minutes: 15, price: 12.00 }
  expect broken_rule("ann", :client, db => db.treatments.put("brows", brows)).contains("lists")
}

test "only a manager changes the settings" {
  expect broken_rule("boss", :manager, db => { db.settings.currency = :eur }) == ""
  expect broken_rule("desk", :receptionist, db => { db.settings.currency = :eur })
    .contains("settings")
}
