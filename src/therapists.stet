// The studio's therapists, and the week that each usually works.
import calls { Edit, Seen }
import time
import server/backend { Staff, Tx }
import ./access
import ./state { Place, State, Therapist }

pub type Profile = state.Profile

pub data ListedTherapist { key id: Text, profile: Profile }

export query list(_: Staff, db: State) -> List<ListedTherapist> {
  var listed = List<ListedTherapist>()
  for row in db.therapists.all() {
    Therapist { profile, has_left } = row.value()
    if not has_left { listed.push(ListedTherapist { id: row.key(), profile }) }
  }

  listed
}

export mutation add(_: Staff, edit db: State, edit tx: Tx, profile: Profile) -> Text {
  id = tx.new_id()
  db.therapists.insert(id, Therapist { profile })
  id
}

export mutation update(_: Staff, edit db: State, id: Text, change: Edit<Profile>) -> Profile {
  profile = change.over(current_profile(db, id))
  db.therapists.put(id, Therapist { profile })
  profile
}

// Their appointments stay in the diary, but they take no new ones, and no offers.
export mutation remove(_: Staff, edit db: State, edit tx: Tx, seen: Seen<ListedTherapist>) {
  // No offer is left waiting where the board won't list it.
  claim if succeeds {
    every date: time.Date {
      every _, booked in db.diary_on_file(Place {
        date,
        therapist_id: seen.value.id,
      }).appointments {
        booked.offer is none
      }
    }
  }

  id = seen.value.id
  profile = current_profile(db, id)
  seen.check_unchanged(ListedTherapist { id, profile })
  db.therapists.put(id, Therapist { profile, has_left: true })
  access.end_lapsed_offers(edit db, tx.members)
}

pub fn current_profile(db: State, id: Str) -> Profile {
  if db.therapists.get(id) is some(found) and not found.has_left { return found.profile }
  fail calls.not_found("That therapist no longer works here.")
}
