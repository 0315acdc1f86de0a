// How a diary's appointments may change, for `State.rules`. Each of these compares them before and
// after, and none calls the code that makes the change.
import ../share/appointment { Appointment, has_notice }
import ./diary { Diary }

pub type Appointments = Map<Text, Appointment>

pub fn only_own_offers_differ(before: Appointments, after: Appointments, caller: Str) -> Bool {
  before.all((id, _) => after.has(id)) and after.all((id, new) => {
    was = before.get(id) else return false
    rest_is_same = Appointment { ..was, offer: none } == Appointment { ..new, offer: none }
    rest_is_same and (was.offer == new.offer or was.is_for(caller))
  })
}

// Anyone else may only take an offer away, and has to if they change what it was made for.
pub fn offers_are_clients_own(before: Appointments, after: Appointments, caller: Str) -> Bool {
  after.all((id, new) => {
    if new.offer is none { return true }
    was = before.get(id) else return false
    was.details.has_same_terms(new.details) and (was.offer == new.offer or was.is_for(caller))
  })
}

// A time or a discount changes only by taking up the offer that stood just before, in full.
pub fn moves_are_as_offered(before: Appointments, after: Appointments) -> Bool {
  after.all((id, new) => {
    was = before.get(id) else return new.discount == 0.00
    if new.start == was.start { return new.discount == was.discount }
    offer = was.offer else return false
    offer.starts.has(new.start)
      and new.discount == was.discount + offer.discount
      and new.details == was.details
      and new.offer is none
  })
}

pub fn moves_have_notice(before: Appointments, after: Appointments, elapsed: Int) -> Bool {
  after.all((id, new) => {
    was = before.get(id) else return true
    new.start == was.start or (has_notice(was.start, elapsed) and has_notice(new.start, elapsed))
  })
}

pub fn nobody_moved(before: Appointments, after: Appointments) -> Bool {
  after.all((id, new) => {
    was = before.get(id) else return true
    new.start == was.start
  })
}

// What the desk's bookings and corrections claim. It's enough for every rule above.
pub spec fn is_routine(before: Appointments, after: Appointments) -> Bool {
  nobody_moved(before, after)
    and moves_are_as_offered(before, after)
    and every caller: Text { offers_are_clients_own(before, after, caller) }
}

// The same for a client's change.
pub spec fn is_own_offer(before: Diary, after: Diary, caller: Str) -> Bool {
  before.hours == after.hours
    and nobody_moved(before.appointments, after.appointments)
    and moves_are_as_offered(before.appointments, after.appointments)
    and only_own_offers_differ(before.appointments, after.appointments, caller)
    and offers_are_clients_own(before.appointments, after.appointments, caller)
}
