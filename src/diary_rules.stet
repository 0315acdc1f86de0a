// How a diary may change, for `State.rules`. Each of these compares it before and after, and none
// calls the code that makes the change.
import ../share/appointment { Appointment }
import ./diary { Diary }

pub fn only_own_offers_differ(before: Diary, after: Diary, caller: Str) -> Bool {
  before.hours == after.hours
    and before.appointments.all((id, _) => after.appointments.has(id))
    and after.appointments.all((id, new) => {
      was = before.appointments.get(id) else return false
      was == new or (was.is_for(caller) and new == Appointment { ..was, offer: new.offer })
    })
}

// Anyone else may only take an offer away, and has to if they change what it was made for.
pub fn offers_are_clients_own(before: Diary, after: Diary, caller: Str) -> Bool {
  after.appointments.all((id, new) => {
    if new.offer is none { return true }
    was = before.appointments.get(id) else return false
    was.details.has_same_terms(new.details) and (was.offer == new.offer or was.is_for(caller))
  })
}
