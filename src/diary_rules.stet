// How a diary may change, for `State.rules`. Each of these compares it before and after, and none
// calls the code that makes the change.
import ../share/appointment { Appointment, has_notice }
import ./diary { Diary }

pub fn only_own_offers_differ(before: Diary, after: Diary, caller: Str) -> Bool {
  before.hours == after.hours
    and before.appointments.all((id, _) => after.appointments.has(id))
    and after.appointments.all((id, new) => {
      was = before.appointments.get(id) else return false
      was == new or (was.is_for(caller) and new == Appointment { ..was, offer: new.offer })
    })
}

// Anyone else may only take an offer away, and has to if they change what it was made for.
pub fn offers_are_clients_own(before: Diary, after: Diary, caller: Str) -> Bool {
  after.appointments.all((id, new) => {
    if new.offer is none { return true }
    was = before.appointments.get(id) else return false
    was.details.has_same_terms(new.details) and (was.offer == new.offer or was.is_for(caller))
  })
}

// A time or a discount changes only by taking up the offer that stood just before, in full.
pub fn moves_are_as_offered(before: Diary, after: Diary) -> Bool {
  after.appointments.all((id, new) => {
    was = before.appointments.get(id) else return new.discount == 0.00
    if new.start == was.start { return new.discount == was.discount }
    offer = was.offer else return false
    offer.starts.has(new.start)
      and new.discount == was.discount + offer.discount
      and new.details == was.details
      and new.offer is none
  })
}

pub fn moves_have_notice(before: Diary, after: Diary, elapsed: Int) -> Bool {
  after.appointments.all((id, new) => {
    was = before.appointments.get(id) else return true
    new.start == was.start or (has_notice(was.start, elapsed) and has_notice(new.start, elapsed))
  })
}

pub fn moves_lengthen(before: Diary, after: Diary, elapsed: Int) -> Bool {
  nobody_moved = after.appointments.all((id, new) => {
    was = before.appointments.get(id) else return true
    new.start == was.start
  })

  nobody_moved or after.largest_minutes(elapsed) > before.largest_minutes(elapsed)
}
