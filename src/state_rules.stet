// The rules that every change has to follow. `State.rules` gives each its name, and runs them all.
// What they ask of one diary is in diary_rules.stet.
import server/saved_state { Tx }
import ./diary { Diary }
import ./diary_rules { nobody_moved, same_hours }
import ./roles { Role }
import ./state { Place, State, opened }

pub data Change { before: read State, after: read State }

// Tests each diary that has changed, given its place, what it was and what it is now.
fn Change.all_diaries(self, passes: fn(Place, Diary, Diary) -> Bool) -> Bool {
  @after.diaries.all_changes(@before.diaries, ((date, therapist_id), was, new) => {
    passes(Place { date, therapist_id }, opened(was), opened(new))
  })
}

// ## Who may change what

fn is_staff(tx: Tx) -> Bool { tx.role >= Role.receptionist.rank() }

pub fn Change.may_set_names(self, tx: Tx) -> Bool {
  is_staff(tx)
    or @after.people.all_changes(@before.people, (user_id, _, _) => user_id == tx.user_id)
}

// An address says whose appointments someone sees.
pub fn Change.addresses_stay(self) -> Bool {
  @after.people.all_changes(@before.people, (_, was, new) => {
    was is none or new is none or was?.email == new?.email
  })
}

pub fn Change.may_change_settings(self, tx: Tx) -> Bool {
  @after.settings == @before.settings or tx.role >= Role.manager.rank()
}

pub fn Change.may_change_lists(self, tx: Tx) -> Bool {
  @after.therapists.all_changes(@before.therapists, (_, _, _) => is_staff(tx))
    and @after.treatments.all_changes(@before.treatments, (_, _, _) => is_staff(tx))
}

pub fn Change.may_edit_diaries(self, tx: Tx) -> Bool {
  is_staff(tx) or @is_start_up(tx) or @changes_only_own_offers(tx)
}

// The server has no user when it starts, and ends the offers that have lapsed.
fn Change.is_start_up(self, tx: Tx) -> Bool {
  tx.user_id == "" and @all_diaries((place, was, new) => {
    same_hours(was, new)
      and diary_rules.only_lapsed_offers_end(
        @before, tx.members, place, was.appointments, new.appointments,
      )
  })
}

fn Change.changes_only_own_offers(self, tx: Tx) -> Bool {
  author = @before.email_of(tx.user_id)
  @all_diaries((_, was, new) => {
    same_hours(was, new)
      and diary_rules.only_own_offers_differ(was.appointments, new.appointments, author)
  })
}

pub fn Change.may_post_offers(self, tx: Tx) -> Bool {
  author = @before.email_of(tx.user_id)
  @all_diaries((_, was, new) => {
    diary_rules.offers_are_clients_own(was.appointments, new.appointments, author)
  })
}

pub fn Change.offers_are_seen(self) -> Bool {
  @all_diaries((place, was, new) => {
    not @after.therapist_has_left(place)
      or diary_rules.no_offer_posted(was.appointments, new.appointments)
  })
}

// ## What a client is shown

pub fn Change.hours_tell_nothing(self) -> Bool {
  @all_diaries((place, was, new) => {
    diary_rules.shown_hours_ignore_bookings(was, new, @before.usual_hours(place))
  })
}

pub fn Change.nothing_passes_on(self) -> Bool {
  @all_diaries((_, was, new) => {
    diary_rules.new_clients_start_afresh(was.appointments, new.appointments)
  })
}

// ## Moves

pub fn Change.moved_as_offered(self) -> Bool {
  @all_diaries((_, was, new) => {
    diary_rules.moves_are_as_offered(was.appointments, new.appointments)
  })
}

pub fn Change.movers_are_enabled(self, tx: Tx) -> Bool {
  @all_diaries((_, was, new) => {
    diary_rules.no_disabled_client_moved(was.appointments, new.appointments, tx.members)
  })
}

pub fn Change.moved_with_notice(self, tx: Tx) -> Bool {
  @all_diaries((place, was, new) => {
    if nobody_moved(was.appointments, new.appointments) { return true }
    elapsed = @after.settings.elapsed(place.date, tx.now)
    diary_rules.moves_have_notice(was.appointments, new.appointments, elapsed)
  })
}

pub fn Change.movers_are_free(self) -> Bool {
  @all_diaries((place, was, new) => {
    diary_rules.moves_avoid_other_therapists(@after, place, was.appointments, new.appointments)
  })
}

pub fn Change.moves_help(self, tx: Tx) -> Bool {
  @all_diaries((place, was, new) => {
    if nobody_moved(was.appointments, new.appointments) { return true }
    elapsed = @after.settings.elapsed(place.date, tx.now)
    diary_rules.moves_help_in_turn(was, new.appointments, elapsed)
  })
}

// ## Histories

pub fn Change.lines_match(self) -> Bool {
  @all_diaries((_, was, new) => {
    diary_rules.histories_follow_moves(was.appointments, new.appointments)
  })
}

pub fn Change.callers_stay(self) -> Bool {
  @all_diaries((_, was, new) => diary_rules.callers_stay_as_written(was, new))
}
