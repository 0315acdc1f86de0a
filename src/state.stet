// What the server saves, and the rules that every change has to follow.
import time
import server/members { Members }
import server/private_rows { Private }
import server/saved_state
import server/store
import ../share/appointment { Appointment }
import ../share/clock { Span }
import ../share/entries { Length, Name }
import ../share/hours { Hours, Weekday, weekday_of }
import ../share/money { Amount }
import ./diary { Diary }
import ./diary_rules { Appointments }
import ./roles { Role }
import ./studio { Settings }

// `email` is the account's confirmed address, in lower case.
pub data Person { name: Name, email: Text }

// A therapist's name and usual week.
pub data Profile { name: Name, weekdays: List<Weekday>, hours: Hours }

// Someone who has left is kept, since old appointments name them.
pub data Therapist { profile: Profile, has_left: Bool = false }

pub data Treatment { name: Name, minutes: Length, price: Amount }

// Which diary something is in.
pub data Place { date: time.Date, therapist_id: Text }

pub type DiaryKey = (time.Date, Text)

pub fn Place.key(self) -> DiaryKey { (@date, @therapist_id) }

pub data DiaryIndexes { client: store.Index<Text> }

pub DiaryIndexes is store.Indexes<DiaryKey, Private<Diary>> {
  fn add_keys(edit self, _key: DiaryKey, stored: Private<Diary>) {
    claim every _, booked in stored.read_for_index(old @client).appointments {
      if booked.details.client_email is some(address) { @client.has(address) }
    }

    for _, appointment in stored.read_for_index(@client).appointments {
      if appointment.details.client_email is some(address) { @client.add(address) }
    }
  }
}

pub type State {
  pub settings: Settings = Settings {},
  pub people: store.Table<Text, Person> = store.Table(),         // by user id
  pub therapists: store.Table<Text, Therapist> = store.Table(),  // by id
  pub treatments: store.Table<Text, Treatment> = store.Table(),  // by id
  pub diaries: store.Table<DiaryKey, Private<Diary>, store.InMemory, DiaryIndexes> = store.Table(),
}

pub State is store.Tables

pub fn State.email_of(self, user_id: Str) -> Text { @people.get(user_id)?.email else "" }

pub fn State.therapist_name(self, place: Place) -> Text {
  @therapists.get(place.therapist_id)?.profile.name else panic("therapists are never deleted")
}

// What the therapist's usual week gives that day, which is none for a day off.
pub fn State.usual_hours(self, place: Place) -> Hours? {
  usual = (try @therapists.get(place.therapist_id)).profile
  if usual.weekdays.has(weekday_of(place.date)) { usual.hours } else { none }
}

pub fn State.therapist_has_left(self, place: Place) -> Bool {
  claim result == (@therapists.row(place.therapist_id)?.has_left == true)

  @therapists.get(place.therapist_id)?.has_left == true
}

// Whether the therapist still works here, and the day hasn't passed.
pub spec fn State.may_plan(self, place: Place, today: time.Date) -> Bool {
  @therapists.row(place.therapist_id)?.has_left == false and place.date >= today
}

// Whether the address that this is booked under has an account, and that has been disabled.
pub fn client_is_disabled(accounts: Members, booked: Appointment) -> Bool {
  address = booked.details.client_email else return false
  accounts.by_name(address)?.disabled == true
}

// Whether an offer on this appointment wouldn't be seen, or couldn't be withdrawn.
pub fn State.has_lapsed(self, accounts: Members, place: Place, booked: Appointment) -> Bool {
  @therapist_has_left(place) or client_is_disabled(accounts, booked)
}

pub spec fn State.diary_on_file(self, place: Place) -> Diary { opened(@diaries.row(place.key())) }

// The diary for a day from today on. With no appointments, and no hours that the desk has saved, it
// has the therapist's usual hours.
pub spec fn State.diary_for(self, place: Place) -> Diary {
  saved = @diary_on_file(place)
  if not saved.appointments.is_empty() or not saved.hours_are_usual { return saved }
  Diary { ..saved, hours: @usual_hours(place) }
}

// Whether this is the saved diary, or an empty one for a day that has no appointments.
pub spec fn State.holds(self, place: Place, diary: Diary) -> Bool {
  identical(diary, @diary_on_file(place))
    or (@diary_on_file(place).appointments.is_empty() and diary.appointments.is_empty())
}

pub spec fn State.appointment_on_file(self, place: Place, id: Str) -> Appointment? {
  @diary_on_file(place).appointments.get(id)
}

// Whether every appointment but this one is as it was, in every diary.
pub spec fn State.differs_only_in(self, was: State, place: Place, id: Str) -> Bool {
  every other_place: Place {
    every other_id: Text {
      (other_place == place and other_id == id)
        or @appointment_on_file(other_place, other_id)
          == was.appointment_on_file(other_place, other_id)
    }
  }
}

// The other therapists' saved diaries for the same day.
pub fn State.other_diaries(self, place: Place) -> List<Place> {
  claim every other in result {
    other.date == place.date and other != place and @diaries.row(other.key()) is not none
  }

  claim every other: Place {
    if other.date == place.date and other != place and @diaries.row(other.key()) is not none {
      result.has(other)
    }
  }

  keys = @diaries.all().under(place.date).keys()
  prove every key in keys { @diaries.row(key) is not none }
  prove every key in keys { key.0 == place.date }
  prove every other: Place {
    if other.date == place.date and @diaries.row(other.key()) is not none { keys.has(other.key()) }
  }

  keys.map(((date, therapist_id)) => Place { date, therapist_id }).filter(other => other != place)
}

// Whether this appointment's client is with no other therapist during `span`.
pub spec fn State.client_is_free(self, place: Place, booked: Appointment, span: Span) -> Bool {
  every other: Place {
    if other.date == place.date and other.therapist_id != place.therapist_id {
      @diary_on_file(other).leaves_client_free(booked, span)
    }
  }
}

// A diary has several clients in it, so none of them is its owner.
pub fn State.save_diary(edit self, place: Place, take diary: Diary) {
  claim identical(@diary_on_file(place), old diary)
  claim @diaries.differs_only_at(old @diaries, place.key())
  claim identical(self, State { ..old self, diaries: @diaries })

  @diaries.put(place.key(), Private("studio", diary))
}

pub const database = saved_state.Database<State>.new()

// Users sign in with an email address that they've shown is theirs. Their session is in a cookie.
pub const store_options: saved_state.Options = saved_state.Options {
  members: members.Options {
    token_transport: :cookie,
    names: :confirmed_emails,
    top_role: Role.manager.rank(),  // so that a manager who leaves can be removed by another
  },
}

pub State is saved_state.Stored {
  keeps_members = true
  keeps_jobs = true
  staff_role = Role.receptionist.rank()  // The lowest rank for an export that takes `Staff`.

  // This runs after every change, and if a rule is broken, nothing is saved. `stet prove` shows
  // that no mutation can break one.
  fn rules(before: State, after: State, edit tx: saved_state.Tx) {
    State { settings, people, therapists, treatments, diaries } = after
    is_staff = tx.role >= Role.receptionist.rank()

    only_own_name = people.all_changes(before.people, (user_id, _, _) => user_id == tx.user_id)
    kept_names = tx.keeps_rule("only staff can set someone else's name", only_own_name or is_staff)
    proved require kept_names

    // An address says whose appointments someone sees.
    same_address = people.all_changes(before.people, (_, was, new) => {
      was is none or new is none or was?.email == new?.email
    })

    kept_addresses = tx.keeps_rule("nobody's address changes", same_address)
    proved require kept_addresses

    managers_keep_settings = settings == before.settings or tx.role >= Role.manager.rank()
    kept_settings = tx.keeps_rule("only a manager changes the settings", managers_keep_settings)
    proved require kept_settings

    staff_keep_lists = therapists.all_changes(before.therapists, (_, _, _) => is_staff)
      and treatments.all_changes(before.treatments, (_, _, _) => is_staff)
    kept_lists = tx.keeps_rule("only staff change the studio's lists", staff_keep_lists)
    proved require kept_lists

    caller = before.email_of(tx.user_id)
    desk_keeps_diaries = diaries.all_changes(before.diaries, ((date, therapist_id), was, new) => {
      // The server has no user when it starts, and ends the offers that have lapsed.
      is_tidying = tx.user_id == ""
        and only_lapsed_offers_end(
          before,
          tx.members,
          Place { date, therapist_id },
          booked(was),
          booked(new),
        )
      is_staff
        or (diary_rules.same_hours(opened(was), opened(new))
          and (is_tidying or diary_rules.only_own_offers_differ(booked(was), booked(new), caller)))
    })

    kept_diaries = tx.keeps_rule("a client changes nothing but their own offer", desk_keeps_diaries)
    proved require kept_diaries

    clients_make_offers = diaries.all_changes(before.diaries, (_, was, new) => {
      diary_rules.offers_are_clients_own(booked(was), booked(new), caller)
    })

    kept_offers = tx.keeps_rule("only the client can post an offer", clients_make_offers)
    proved require kept_offers

    offers_are_seen = diaries.all_changes(before.diaries, ((date, therapist_id), was, new) => {
      not after.therapist_has_left(Place { date, therapist_id })
        or diary_rules.no_offer_posted(booked(was), booked(new))
    })

    kept_seen = tx.keeps_rule("a removed therapist takes no offers", offers_are_seen)
    proved require kept_seen

    hours_tell_nothing = diaries.all_changes(before.diaries, ((date, therapist_id), was, new) => {
      usual = before.usual_hours(Place { date, therapist_id })
      diary_rules.shown_hours_ignore_bookings(opened(was), opened(new), usual)
    })

    kept_hours = tx.keeps_rule("no booking affects the hours that clients see", hours_tell_nothing)
    proved require kept_hours

    as_offered = diaries.all_changes(before.diaries, (_, was, new) => {
      diary_rules.moves_are_as_offered(booked(was), booked(new))
    })

    kept_as_offered = tx.keeps_rule("a client is moved only as they offer", as_offered)
    proved require kept_as_offered

    able_to_withdraw = diaries.all_changes(before.diaries, (_, was, new) => {
      diary_rules.no_disabled_client_moved(booked(was), booked(new), tx.members)
    })

    kept_able = tx.keeps_rule("nobody is moved while they're disabled", able_to_withdraw)
    proved require kept_able

    nothing_passes_on = diaries.all_changes(before.diaries, (_, was, new) => {
      diary_rules.new_clients_start_afresh(booked(was), booked(new))
    })

    kept_afresh = tx.keeps_rule("nothing passes from one client to another", nothing_passes_on)
    proved require kept_afresh

    lines_match_moves = diaries.all_changes(before.diaries, (_, was, new) => {
      diary_rules.histories_follow_moves(booked(was), booked(new))
    })

    kept_lines = tx.keeps_rule("a move adds its line, and no other line changes", lines_match_moves)
    proved require kept_lines

    callers_stay = diaries.all_changes(before.diaries, (_, was, new) => {
      diary_rules.callers_stay_as_written(opened(was), opened(new))
    })

    kept_callers = tx.keeps_rule("a line's caller stays as it was written", callers_stay)
    proved require kept_callers

    with_notice = diaries.all_changes(before.diaries, ((date, _), was, new) => {
      diary_rules.nobody_moved(booked(was), booked(new))
        or diary_rules.moves_have_notice(booked(was), booked(new), settings.elapsed(date, tx.now))
    })

    kept_notice = tx.keeps_rule("nobody is moved without an hour's notice", with_notice)
    proved require kept_notice

    one_room_at_a_time = diaries.all_changes(before.diaries, ((date, therapist_id), was, new) => {
      moves_avoid_other_therapists(after, Place { date, therapist_id }, booked(was), booked(new))
    })

    kept_apart =
      tx.keeps_rule("nobody is moved onto their own other appointment", one_room_at_a_time)
    proved require kept_apart

    moves_help = diaries.all_changes(before.diaries, ((date, _), was, new) => {
      diary_rules.nobody_moved(booked(was), booked(new))
        or diary_rules.moves_help_in_turn(opened(was), booked(new), settings.elapsed(date, tx.now))
    })

    kept_helpful = tx.keeps_rule("a move lengthens the largest free stretch", moves_help)
    proved require kept_helpful
  }
}

fn only_lapsed_offers_end(
  db: State,
  accounts: Members,
  place: Place,
  was: Appointments,
  new: Appointments,
) -> Bool {
  was.all((id, _) => new.has(id)) and new.all((id, later) => {
    earlier = was.get(id) else return false
    later == earlier
      or (later == Appointment { ..copy earlier, offer: none }
        and db.has_lapsed(accounts, place, earlier))
  })
}

fn moves_avoid_other_therapists(
  db: State,
  place: Place,
  was: Appointments,
  new: Appointments,
) -> Bool {
  new.all((id, landed) => {
    earlier = was.get(id) else return true
    landed.start == earlier.start or is_only_booking_then(db, place, landed)
  })
}

fn is_only_booking_then(db: State, place: Place, landed: Appointment) -> Bool {
  claim result == db.client_is_free(place, landed, landed.span())

  db.other_diaries(place)
    .all(other => not has_client_then(opened(db.diaries.get(other.key())), landed))
}

fn has_client_then(diary: Diary, landed: Appointment) -> Bool {
  claim result == not diary.leaves_client_free(landed, landed.span())

  address = landed.details.client_email else return false
  diary.appointments.any(
    (_, other) => other.is_for(address) and other.span().overlaps(landed.span())
  )
}

// A diary that isn't there counts as an empty day off. Only the rules may call this.
fn opened(row: Private<Diary>?) -> Diary {
  stored = row else return Diary { hours: none, hours_are_usual: true }
  stored.read(private_rows.read_as(stored.owner)) else never
}

fn booked(row: Private<Diary>?) -> Appointments { opened(row).appointments }
