// A client's own appointments, and their offers. Nothing here depends on the rest of a diary, so no
// answer or refusal can tell them which times are taken.
import calls { Seen }
import time
import server/backend { Now, User }
import ../share/appointment { Appointment, Offer, has_notice }
import ../share/clock { Minute, time_text }
import ../share/money { Amount, Currency }
import ./access { Own }
import ./state { Place, State }
import ./studio { Settings }

// An appointment as its client saw it. If it has changed since, a call about it is refused.
pub data Visit { key id: Text, place: Place, appointment: Appointment }

pub data ListedVisit {
  visit: Visit,
  therapist: Text,
  is_over: Bool,
  takes_offers: Bool,      // false once the therapist has been removed
  choices: List<Minute>,   // the times that may be offered now
  on_offer: List<Minute>,  // those in the offer that aren't yet too soon
}

pub data MyVisits {
  studio: Text,
  currency: Currency,
  today: time.Date,
  email: Text,
  visits: List<ListedVisit>,  // earliest first
}

export query mine(user: User, db: State, now: Now) -> MyVisits {
  // They see each of their own appointments as it's saved, and no other.
  claim succeeds and every it in result.visits { is_own_and_current(db, user, it.visit) }
  claim succeeds and every visit: Visit {
    if is_own_and_current(db, user, visit) {
      any it in result.visits { it.visit == visit }
    }
  }

  owned = access.own_appointments(db, user)
  prove every visit: Visit {
    if is_own_and_current(db, user, visit) {
      any own in owned { shown(own) == visit }
    }
  } by {
    spec hours = db.diary_on_file(visit.place).hours_shown_with(visit.appointment)
    prove owned.has(Own { place: visit.place, id: visit.id, appointment: visit.appointment, hours })
  }

  MyVisits {
    studio: db.settings.name,
    currency: db.settings.currency,
    today: db.settings.today(now),
    email: db.email_of(user.id),
    visits: owned.map(own => listed(db, own, now)),
  }
}

fn shown(own: Own) -> Visit {
  Visit { id: own.id, place: own.place, appointment: own.appointment }
}

fn listed(db: State, own: Own, now: Moment) -> ListedVisit {
  claim result.visit == shown(own)

  Own { place, appointment, hours, .. } = own
  elapsed = db.settings.elapsed(place.date, now)
  takes_offers = not db.therapist_has_left(place)
  ListedVisit {
    visit: shown(own),
    therapist: db.therapist_name(place),
    is_over: appointment.span().end <= elapsed,
    takes_offers,
    choices: if takes_offers { appointment.other_starts(hours, elapsed) } else { [] },
    on_offer: appointment.on_offer(elapsed),
  }
}

// Posts an offer, in place of any earlier one.
export mutation offer(
  user: User,
  edit db: State,
  now: Now,
  seen: Seen<Visit>,
  starts: List<Minute>,
  discount: Amount,
) {
  spec visit = seen.value
  spec hours = (old db).diary_on_file(visit.place).hours_shown_with(visit.appointment)
  spec elapsed = (old db).settings.elapsed(visit.place.date, now)

  // What's saved is the appointment that they saw, with just the times and discount that they sent.
  claim if succeeds {
    db.appointment_on_file(visit.place, visit.id) is some(saved)
      and saved.offer is some(posted)
      and posted.discount == discount
      and every start: Minute { posted.starts.has(start) == starts.has(start) }
      and saved.differs_only_in_offer(visit.appointment)
  }

  claim if succeeds { db.differs_only_in(old db, visit.place, visit.id) }

  // No fair offer is refused, and no other is taken.
  claim succeeds
    == (is_own_and_current(old db, user, visit)
      and not (old db).therapist_has_left(visit.place)
      and discount.units + visit.appointment.discount.units <= visit.appointment.details.price.units
      and not starts.is_empty()
      and every start in starts { visit.appointment.may_offer(start, hours, elapsed) })

  own = unchanged_own(db, user, seen)
  if db.therapist_has_left(own.place) {
    fail calls.invalid("This appointment can't be moved here.")
  }

  prove own.hours == hours and own.place == visit.place and own.appointment == visit.appointment
  posted = checked_offer(db.settings, own, starts, discount, now)
  access.set_own_offer(edit db, user, own.place, own.id, posted)
}

export mutation withdraw(user: User, edit db: State, seen: Seen<Visit>) {
  spec visit = seen.value
  claim succeeds == is_own_and_current(old db, user, visit)
  claim if succeeds {
    db.appointment_on_file(visit.place, visit.id) is some(saved)
      and saved.offer is none
      and saved.differs_only_in_offer(visit.appointment)
  }

  claim if succeeds { db.differs_only_in(old db, visit.place, visit.id) }

  own = unchanged_own(db, user, seen)
  access.set_own_offer(edit db, user, own.place, own.id, none)
}

spec fn is_own_and_current(db: State, user: User, visit: Visit) -> Bool {
  db.appointment_on_file(visit.place, visit.id) == visit.appointment
    and visit.appointment.is_for(db.email_of(user.id))
}

fn unchanged_own(db: State, user: User, seen: Seen<Visit>) -> Own {
  own = access.own_appointment(db, user, seen.value.place, seen.value.id)
  seen.check_unchanged(shown(own))
  own
}

// This isn't given the diaries, so its refusals can't depend on them.
fn checked_offer(
  settings: Settings,
  own: Own,
  starts: [Minute],
  discount: Amount,
  now: Moment,
) -> Offer {
  spec elapsed = settings.elapsed(own.place.date, now)
  claim succeeds
    == (discount.units + own.appointment.discount.units <= own.appointment.details.price.units
      and not starts.is_empty()
      and every start in starts { own.appointment.may_offer(start, own.hours, elapsed) })
  claim if succeeds {
    result.discount == discount
      and every start: Minute { result.starts.has(start) == starts.has(start) }
  }

  times = checked_times(own, starts, settings.elapsed(own.place.date, now))
  most = own.appointment.to_pay()
  if discount > most {
    fail calls.invalid("Ask for {settings.currency.text(most)} or less.", field: "discount")
  }

  Offer { starts: times, discount }
}

// Returns `starts` in order, with none repeated.
fn checked_times(own: Own, starts: [Minute], elapsed: Int) -> List<Minute> {
  claim succeeds
    == (not starts.is_empty()
      and every start in starts { own.appointment.may_offer(start, own.hours, elapsed) })
  claim if succeeds {
    every start: Minute { result.has(start) == starts.has(start) }
  }

  if not has_notice(own.appointment.start, elapsed) {
    fail calls.invalid("It's too late to move this appointment. We need an hour's notice.")
  }

  if starts.is_empty() {
    fail calls.invalid("Pick at least one time.", field: "starts")
  }

  choices = own.appointment.other_starts(own.hours, elapsed)
  if starts.first_where(start => not choices.has(start)) is some(odd) {
    fail calls.invalid(
      "{time_text(odd)} isn't one of the times that you can offer now.",
      field: "starts",
    )
  }

  choices.filter(start => starts.has(start))
}
