// The studio's settings, as the desk reads them and a manager changes them.
import calls { Edit }
import tzdata
import server/backend { Staff }
import ../share/entries { Name }
import ../share/money { Currency }
import ./roles
import ./state { State }
import ./studio { Settings }

pub data Preferences { name: Name, currency: Currency, zone: Text }

fn shown(saved: Settings) -> Preferences {
  Preferences { name: saved.name, currency: saved.currency, zone: saved.zone }
}

export query get(_: Staff, db: State) -> Preferences { shown(db.settings) }

export query zones(_: Staff) -> List<Text> { tzdata.names() }

export mutation update(staff: Staff, edit db: State, change: Edit<Preferences>) -> Preferences {
  roles.check_at_least(staff.role, :manager)
  Preferences { name, currency, zone } = change.over(shown(db.settings))
  if tzdata.load(zone) is none {
    fail calls.invalid("Choose a time zone from the list.", field: "zone")
  }

  db.settings = Settings { name, currency, zone }
  shown(db.settings)
}
