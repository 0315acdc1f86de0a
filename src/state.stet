// What the server saves. state_rules.stet has the rules that every change has to follow.
import time
import server/members { Members }
import server/private_rows { Private }
import server/saved_state
import server/store
import ../share/appointment { Appointment }
import ../share/clock { Span }
import ../share/entries { Length, Name }
import ../share/hours { Hours, Weekday, weekday_of }
import ../share/money { Amount }
import ./diary { Diary }
import ./roles { Role }
import ./state_rules { Change }
import ./studio { Settings }

// `email` is the account's confirmed address, in lower case.
pub data Person { name: Name, email: Text }

// A therapist's name and usual week.
pub data Profile { name: Name, weekdays: List<Weekday>, hours: Hours }

// Someone who has left is kept, since old appointments name them.
pub data Therapist { profile: Profile, has_left: Bool = false }

pub data Treatment { name: Name, minutes: Length, price: Amount }

// Which diary something is in.
pub data Place { date: time.Date, therapist_id: Text }

pub type DiaryKey = (time.Date, Text)

pub fn Place.key(self) -> DiaryKey { (@date, @therapist_id) }

pub data DiaryIndexes { client: store.Index<Text> }

pub DiaryIndexes is store.Indexes<DiaryKey, Private<Diary>> {
  fn add_keys(edit self, _key: DiaryKey, stored: Private<Diary>) {
    claim every _, booked in stored.read_for_index(old @client).appointments {
      if booked.details.client_email is some(address) { @client.has(address) }
    }

    for _, appointment in stored.read_for_index(@client).appointments {
      if appointment.details.client_email is some(address) { @client.add(address) }
    }
  }
}

pub type State {
  pub settings: Settings = Settings {},
  pub people: store.Table<Text, Person> = store.Table(),         // by user id
  pub therapists: store.Table<Text, Therapist> = store.Table(),  // by id
  pub treatments: store.Table<Text, Treatment> = store.Table(),  // by id
  pub diaries: store.Table<DiaryKey, Private<Diary>, store.InMemory, DiaryIndexes> = store.Table(),
}

pub State is store.Tables

pub fn State.email_of(self, user_id: Str) -> Text { @people.get(user_id)?.email else "" }

pub fn State.therapist_name(self, place: Place) -> Text {
  @therapists.get(place.therapist_id)?.profile.name else panic("therapists are never deleted")
}

// What the therapist's usual week gives that day, which is none for a day off.
pub fn State.usual_hours(self, place: Place) -> Hours? {
  usual = (try @therapists.get(place.therapist_id)).profile
  if usual.weekdays.has(weekday_of(place.date)) { usual.hours } else { none }
}

pub fn State.therapist_has_left(self, place: Place) -> Bool {
  claim result == (@therapists.row(place.therapist_id)?.has_left == true)

  @therapists.get(place.therapist_id)?.has_left == true
}

// Whether the therapist still works here, and the day hasn't passed.
pub spec fn State.may_plan(self, place: Place, today: time.Date) -> Bool {
  @therapists.row(place.therapist_id)?.has_left == false and place.date >= today
}

// Whether the address that this is booked under has an account, and that has been disabled.
pub fn client_is_disabled(accounts: Members, booked: Appointment) -> Bool {
  address = booked.details.client_email else return false
  accounts.by_name(address)?.disabled == true
}

// Whether an offer on this appointment wouldn't be seen, or couldn't be withdrawn.
pub fn State.has_lapsed(self, accounts: Members, place: Place, booked: Appointment) -> Bool {
  @therapist_has_left(place) or client_is_disabled(accounts, booked)
}

pub spec fn State.diary_on_file(self, place: Place) -> Diary { opened(@diaries.row(place.key())) }

// The diary for a day from today on. With no appointments, and no hours that the desk has saved, it
// has the therapist's usual hours.
pub spec fn State.diary_for(self, place: Place) -> Diary {
  saved = @diary_on_file(place)
  if not saved.appointments.is_empty() or not saved.hours_are_usual { return saved }
  Diary { ..saved, hours: @usual_hours(place) }
}

// Whether this is the saved diary, or an empty one for a day that has no appointments.
pub spec fn State.holds(self, place: Place, diary: Diary) -> Bool {
  identical(diary, @diary_on_file(place))
    or (@diary_on_file(place).appointments.is_empty() and diary.appointments.is_empty())
}

pub spec fn State.appointment_on_file(self, place: Place, id: Str) -> Appointment? {
  @diary_on_file(place).appointments.get(id)
}

// Whether every appointment but this one is as it was, in every diary.
pub spec fn State.differs_only_in(self, was: State, place: Place, id: Str) -> Bool {
  every other_place: Place {
    every other_id: Text {
      (other_place == place and other_id == id)
        or @appointment_on_file(other_place, other_id)
          == was.appointment_on_file(other_place, other_id)
    }
  }
}

// The other therapists' saved diaries for the same day.
pub fn State.other_diaries(self, place: Place) -> List<Place> {
  claim every other in result {
    other.date == place.date and other != place and @diaries.row(other.key()) is not none
  }

  claim every other: Place {
    if other.date == place.date and other != place and @diaries.row(other.key()) is not none {
      result.has(other)
    }
  }

  keys = @diaries.all().under(place.date).keys()
  prove every key in keys { @diaries.row(key) is not none }
  prove every key in keys { key.0 == place.date }
  prove every other: Place {
    if other.date == place.date and @diaries.row(other.key()) is not none { keys.has(other.key()) }
  }

  keys.map(((date, therapist_id)) => Place { date, therapist_id }).filter(other => other != place)
}

// Whether this appointment's client is with no other therapist during `span`.
pub spec fn State.client_is_free(self, place: Place, booked: Appointment, span: Span) -> Bool {
  every other: Place {
    if other.date == place.date and other.therapist_id != place.therapist_id {
      @diary_on_file(other).leaves_client_free(booked, span)
    }
  }
}

// A diary has several clients in it, so none of them is its owner.
pub fn State.save_diary(edit self, place: Place, take diary: Diary) {
  claim identical(@diary_on_file(place), old diary)
  claim @diaries.differs_only_at(old @diaries, place.key())
  claim identical(self, State { ..old self, diaries: @diaries })

  @diaries.put(place.key(), Private("studio", diary))
}

pub const database = saved_state.Database<State>.new()

// Users sign in with an email address that they've shown is theirs. Their session is in a cookie.
pub const store_options: saved_state.Options = saved_state.Options {
  members: members.Options {
    token_transport: :cookie,
    names: :confirmed_emails,
    top_role: Role.manager.rank(),  // so that a manager who leaves can be removed by another
  },
}

pub State is saved_state.Stored {
  keeps_members = true
  keeps_jobs = true
  staff_role = Role.receptionist.rank()  // The lowest rank for an export that takes `Staff`.

  // This runs after every change, and if a rule is broken, nothing is saved. Each `proved require`
  // has `stet prove` show that no change can break the rule before it. That only works from here,
  // and not from a helper.
  fn rules(before: State, after: State, edit tx: saved_state.Tx) {
    // A new table won't compile until it's listed here, so that its rules aren't forgotten.
    State { settings: _, people: _, therapists: _, treatments: _, diaries: _ } = after
    change = Change { before, after }

    var kept = tx.keeps_rule("only staff can set someone else's name", change.may_set_names(tx))
    proved require kept
    kept = tx.keeps_rule("nobody's address changes", change.addresses_stay())
    proved require kept
    kept = tx.keeps_rule("only a manager changes the settings", change.may_change_settings(tx))
    proved require kept
    kept = tx.keeps_rule("only staff change the studio's lists", change.may_change_lists(tx))
    proved require kept
    kept =
      tx.keeps_rule("a client changes nothing but their own offer", change.may_edit_diaries(tx))
    proved require kept
    kept = tx.keeps_rule("only the client can post an offer", change.may_post_offers(tx))
    proved require kept
    kept = tx.keeps_rule("a removed therapist takes no offers", change.offers_are_seen())
    proved require kept
    kept =
      tx.keeps_rule("no booking affects the hours that clients see", change.hours_tell_nothing())
    proved require kept
    kept = tx.keeps_rule("a client is moved only as they offer", change.moved_as_offered())
    proved require kept
    kept = tx.keeps_rule("nobody is moved while they're disabled", change.movers_are_enabled(tx))
    proved require kept
    kept = tx.keeps_rule("nothing passes from one client to another", change.nothing_passes_on())
    proved require kept
    kept = tx.keeps_rule("a move adds its line, and no other line changes", change.lines_match())
    proved require kept
    kept = tx.keeps_rule("a line's caller stays as it was written", change.callers_stay())
    proved require kept
    kept = tx.keeps_rule("nobody is moved without an hour's notice", change.moved_with_notice(tx))
    proved require kept
    kept =
      tx.keeps_rule("nobody is moved onto their own other appointment", change.movers_are_free())
    proved require kept
    kept = tx.keeps_rule("a move lengthens the largest free stretch", change.moves_help(tx))
    proved require kept
  }
}

// A diary that isn't there counts as an empty day off. Only the rules may call this.
pub fn opened(row: Private<Diary>?) -> Diary {
  stored = row else return Diary { hours: none, hours_are_usual: true }
  stored.read(private_rows.read_as(stored.owner)) else never
}
