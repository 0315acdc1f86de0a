// Who may see and do what. The diaries are private, and only the functions here can look inside one
// for a query or a mutation.
import calls
import time
import server/backend { Staff, User }
import server/members { Members }
import server/private_rows
import ../share/appointment { Appointment, Offer }
import ../share/hours { Hours }
import ./diary { Diary }
import ./diary_rules
import ./state { DiaryKey, Place, State }

// ## The desk

// The desk may see any diary, and only the server can make a `Staff`.
pub fn diary_as_saved(db: State, _staff: Staff, place: Place) -> Diary? {
  claim (result is none) == (db.diaries.row(place.key()) is none)
  claim if result is some(diary) { identical(diary, db.diary_on_file(place)) }

  saved_diary(db, place)
}

// The diary to show or change. A day with no appointments, and no hours of its own, has the
// therapist's usual ones.
pub fn diary_at(db: State, staff: Staff, place: Place) -> Diary {
  claim succeeds
    == (db.diaries.row(place.key()) is not none
      or db.therapists.row(place.therapist_id) is not none)
  claim if succeeds { identical(result, db.diary_for(place)) }

  saved = diary_as_saved(db, staff, place)
  if saved is none and not db.therapists.has(place.therapist_id) { fail calls.not_found() }
  diary = saved else Diary { hours: none, hours_are_usual: true }
  if not diary.follows_usual_week() { return diary }
  Diary { ..diary, hours: db.usual_hours(place) }
}

// ## Clients

// All that a client is given of a diary.
pub data Own { place: Place, id: Text, appointment: Appointment, hours: Hours? }

// Earliest first. No two tie, so the order owes nothing to how a diary happens to be stored.
pub fn Own.order(self) -> (time.Date, Int, Text, Text) {
  (@place.date, @appointment.start, @place.therapist_id, @id)
}

pub spec fn is_own(db: State, user: User, own: Own) -> Bool {
  is_under(db, db.email_of(user.id), own)
}

// Whether this is one of that address's appointments, as it's saved.
pub spec fn is_under(db: State, address: Str, own: Own) -> Bool {
  db.appointment_on_file(own.place, own.id) is some(booked)
    and identical(booked, own.appointment)
    and booked.is_for(address)
    and own.hours == db.diary_on_file(own.place).hours_shown_with(booked)
}

pub fn own_appointments(db: State, user: User) -> List<Own> {
  claim every own in result { is_own(db, user, own) }
  claim every own: Own {
    if is_own(db, user, own) { result.has(own) }
  }

  claim result.strictly_sorted((a, b) => a.order() < b.order())

  appointments_under(db, db.email_of(user.id))
}

// This doesn't ask who wants them, so main.stet lets only `own_appointments` and the mail call it.
pub fn appointments_under(db: State, address: Str) -> List<Own> {
  claim every own in result { is_under(db, address, own) }
  claim every own: Own {
    if is_under(db, address, own) { result.has(own) }
  }

  claim result.strictly_sorted((a, b) => a.order() < b.order())

  keys = db.diaries.all_with_key(it => it.client, address).keys()
  prove every own: Own {
    if is_under(db, address, own) { keys.has(own.place.key()) }
  }

  var found = List<Own>()
  for done, (date, therapist_id) in keys {
    invariant every own in found {
      is_under(db, address, own) and keys[..done].has(own.place.key())
    }

    invariant every own: Own {
      if is_under(db, address, own) and keys[..done].has(own.place.key()) { found.has(own) }
    }

    invariant found.all_distinct(own => (own.place, own.id))

    found.append(own_in_diary(db, address, Place { date, therapist_id }))
  }

  found.sorted_by(own => own.order())
}

fn own_in_diary(db: State, address: Str, place: Place) -> List<Own> {
  claim every own in result { own.place == place and is_under(db, address, own) }
  claim every own: Own {
    if own.place == place and is_under(db, address, own) { result.has(own) }
  }

  claim result.all_distinct(own => own.id)

  var found = List<Own>()
  diary = saved_diary(db, place) else return found
  for id, appointment in diary.appointments {
    invariant every own in found {
      own.place == place and is_under(db, address, own) and not _rest.has(own.id)
    }

    invariant every own: Own {
      if own.place == place and is_under(db, address, own) and not _rest.has(own.id) {
        found.has(own)
      }
    }

    invariant found.all_distinct(own => own.id)

    if appointment.is_for(address) {
      found.push(Own { place, id, appointment, hours: diary.hours_shown_with(appointment) })
    }
  }

  found
}

// Someone else's appointment is refused just as one that doesn't exist is.
pub fn own_appointment(db: State, user: User, place: Place, id: Str) -> Own {
  claim if succeeds {
    result.place == place and result.id == id and is_own(db, user, result)
  }

  claim succeeds
    == (db.appointment_on_file(place, id) is some(booked) and booked.is_for(db.email_of(user.id)))

  if saved_diary(db, place) is some(diary)
      and diary.appointments.get(id) is some(appointment)
      and appointment.is_for(db.email_of(user.id)) {
    return Own { place, id, appointment, hours: diary.hours_shown_with(appointment) }
  }

  fail calls.not_found("That appointment is no longer in your name. It may have been cancelled.")
}

pub fn set_own_offer(edit db: State, user: User, place: Place, id: Str, offer: Offer?) {
  spec was = (old db).diary_on_file(place)
  claim if succeeds {
    diary_rules.is_own_offer(was, db.diary_on_file(place), db.email_of(user.id))
  }

  claim succeeds
    == (was.appointments.get(id) is some(booked) and booked.is_for((old db).email_of(user.id)))

  _ = own_appointment(db, user, place, id)
  var diary = saved_diary(db, place) else panic("the appointment was just found in it")
  diary.set_offer(id, offer)
  db.save_diary(place, diary)
}

// ## The server

// Ends every offer whose client is disabled, or whose therapist has been removed. It shows its
// caller nothing.
pub fn end_lapsed_offers(edit db: State, accounts: Members) {
  claim succeeds and identical(db, State { ..old db, diaries: db.diaries })

  // This goes by key, and not by Place, since that's how `State.rules` finds a diary.
  claim succeeds and every key: DiaryKey {
    has_ended_just_lapsed(old db, db, accounts, Place { date: key.0, therapist_id: key.1 })
  }

  keys = db.diaries.all().keys()
  for done, (date, therapist_id) in keys {
    invariant identical(db, State { ..old db, diaries: db.diaries })
    invariant every place: Place {
      if keys[..done].has(place.key()) {
        has_ended_just_lapsed(old db, db, accounts, place)
      } else {
        identical(db.diary_on_file(place), (old db).diary_on_file(place))
      }
    }

    end_lapsed_in(edit db, accounts, Place { date, therapist_id })
  }
}

fn end_lapsed_in(edit db: State, accounts: Members, place: Place) {
  claim succeeds and identical(db, State { ..old db, diaries: db.diaries })
  claim succeeds and db.diaries.differs_only_at((old db).diaries, place.key())
  claim succeeds and has_ended_just_lapsed(old db, db, accounts, place)

  var diary = saved_diary(db, place) else return
  lapsed = diary.appointments.keys().filter(id => {
    booked = diary.appointments[id]
    booked.offer is not none and db.has_lapsed(accounts, place, booked)
  })

  if lapsed.is_empty() { return }
  diary.end_offers(lapsed)
  db.save_diary(place, diary)
}

// Whether this diary has lost each of its lapsed offers, and nothing else in it has changed.
spec fn has_ended_just_lapsed(was: State, db: State, accounts: Members, place: Place) -> Bool {
  (before, after) = (was.diary_on_file(place), db.diary_on_file(place))
  diary_rules.same_hours(before, after)
    and identical(before.callers, after.callers)
    and diary_rules.is_routine(before, after)
    and every id: Text {
      after.appointments.get(id) == match before.appointments.get(id) {
        some(booked) if was.has_lapsed(accounts, place, booked) =>
          some(Appointment { ..booked, offer: none })
        other => other
      }
    }
}

fn saved_diary(db: State, place: Place) -> Diary? {
  claim if result is some(diary) { identical(diary, db.diary_on_file(place)) }

  stored = try db.diaries.get(place.key())
  copy stored.read(private_rows.read_as(stored.owner))
}
