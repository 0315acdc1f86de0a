// Proves that no reply to a client depends on anyone else's appointment. Nothing calls this code.
// Add a proof here for each new export that a client may call and that reads a diary.
import calls { CallError, Seen }
import error
import server/backend { Now, User }
import ../share/clock { Minute }
import ../share/money { Amount }
import ./access
import ./account
import ./diary_rules
import ./state { Place, State }
import ./visits { Visit }

// Whether two studios agree on all that this client may know: the settings, the therapists, their
// account, their own appointments, and any hours that the desk has set for those days. Everyone
// else's appointments may differ in any way, and so may the hours that a booking has fixed.
pub spec fn look_alike(a: State, b: State, user: User) -> Bool {
  identical(a.settings, b.settings)
    and a.people.row(user.id) == b.people.row(user.id)
    and every id: Text { a.therapists.row(id) == b.therapists.row(id) }
    and has_own_of(a, b, a.email_of(user.id))
    and has_own_of(b, a, a.email_of(user.id))
}

// This tests the address itself, so that a mistake in access.stet couldn't change the rule too.
spec fn has_own_of(a: State, b: State, address: Str) -> Bool {
  every place: Place {
    every id: Text {
      if a.appointment_on_file(place, id) is some(booked)
          and booked.details.client_email == address {
        b.appointment_on_file(place, id) == booked
          and diary_rules.same_own_hours(a.diary_on_file(place), b.diary_on_file(place))
      }
    }
  }
}

pub fn same_pages(a: State, b: State, user: User, now: Now) -> ProofOnly<Bool> {
  claim succeeds and result

  proof if look_alike(a, b, user) { same_appointments(a, b, user) }
  (in_a, in_b) = (visits.mine(user, a, now), visits.mine(user, b, now))
  (me_in_a, me_in_b) = (account.me(user, a), account.me(user, b))
  proof_only(if look_alike(a, b, user) { in_a == in_b and me_in_a == me_in_b })
}

proof fn same_appointments(a: State, b: State, user: User) {
  require look_alike(a, b, user)
  claim identical(access.own_appointments(a, user), access.own_appointments(b, user))

  prove every own: access.Own { access.is_own(a, user, own) == access.is_own(b, user, own) }

  same_members_sorted(
    access.own_appointments(a, user),
    access.own_appointments(b, user),
    (x, y) => x.order() < y.order(),
  )
}

pub type Request = offer(Seen<Visit>, List<Minute>, Amount) | withdraw(Seen<Visit>)

spec fn Request.visit(self) -> Visit {
  match self {
    :offer(seen, _, _) | :withdraw(seen) => seen.value
  }
}

type Answer = done | refused(CallError) | failed(error.Error)

fn answer_to(edit db: State, user: User, now: Now, request: Request) -> Answer {
  spec visit = request.visit()
  claim if result is :done {
    changes_only(old db, db, visit.place, visit.id)
  } else {
    identical(db, old db)
  }

  match request {
    :offer(seen, starts, discount) => visits.offer(user, edit db, now, seen, starts, discount)
    :withdraw(seen) => visits.withdraw(user, edit db, seen)
  } catch failure {
    return match failure {
      CallError(refusal) => :refused(refusal)
      error.Error(other) => :failed(other)
    }
  }

  :done
}

// The studios still look alike afterward, so no series of requests can tell them apart either.
pub fn same_answers(
  edit a: State,
  edit b: State,
  user: User,
  now: Now,
  request: Request,
) -> ProofOnly<Bool> fails nothing {
  claim result

  spec were_alike = look_alike(a, b, user)
  spec visit = request.visit()
  prove if were_alike {
    (access.own_appointment(a, user, visit.place, visit.id) returns _)
      == (access.own_appointment(b, user, visit.place, visit.id) returns _)
  }

  prove if were_alike and access.own_appointment(a, user, visit.place, visit.id) returns own {
    identical(own, access.own_appointment(b, user, visit.place, visit.id))
  }

  (in_a, in_b) = (answer_to(edit a, user, now, request), answer_to(edit b, user, now, request))
  prove if were_alike { identical(in_a, in_b) }
  prove if were_alike {
    a.appointment_on_file(visit.place, visit.id) == b.appointment_on_file(visit.place, visit.id)
      or in_a is not :done
  }

  proof if were_alike and in_a is :done {
    stay_alike(old a, old b, a, b, user, visit.place, visit.id)
  }

  proof_only(if were_alike { identical(in_a, in_b) and look_alike(a, b, user) })
}

spec fn changes_only(was: State, db: State, place: Place, id: Str) -> Bool {
  identical(db, State { ..was, diaries: db.diaries })
    and db.differs_only_in(was, place, id)
    and every any_place: Place {
      diary_rules.same_own_hours(was.diary_on_file(any_place), db.diary_on_file(any_place))
    }
}

proof fn stay_alike(
  old_a: State,
  old_b: State,
  a: State,
  b: State,
  user: User,
  place: Place,
  id: Str,
) {
  require look_alike(old_a, old_b, user)
  require changes_only(old_a, a, place, id), changes_only(old_b, b, place, id)
  require old_a.appointment_on_file(place, id) is some(was)
    and was.details.client_email == old_a.email_of(user.id)
  require a.appointment_on_file(place, id) == b.appointment_on_file(place, id)
  claim look_alike(a, b, user)
}
