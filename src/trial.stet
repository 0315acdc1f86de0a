// Tries one offered move on its own. The board's suggestions and the desk's Accept both go by this.
import ../share/appointment { Appointment, Offer, has_notice }
import ../share/clock { Minute, Span, minutes_in_day }
import ./diary { Diary, is_open_for }
import ./diary_rules
import ./worth

pub type Obstacle =
  | not_offered
  | too_late
  | outside_hours
  | taken(by_client: Text)
  | client_is_busy
  | no_gain

pub type Outcome = helps(after: Diary) | ruled_out(Obstacle)

// Returns the diary as it would be if this appointment began at `start`, if that's worth
// suggesting. `elsewhere` has the client's appointments with other therapists that day.
pub fn try_move(diary: Diary, id: Str, start: Minute, elsewhere: [Span], elapsed: Int) -> Outcome {
  claim never panics

  // Every move that's worth suggesting passes, and no other does.
  claim (result is :helps(_))
    == (worth.can_move(diary, id, start, elapsed)
      and worth.would_lengthen(diary, id, start, elapsed)
      and every span in elsewhere {
        span.end <= start or start + diary.appointments[id].details.minutes <= span.start
      })

  // The result is the diary with that move made, and has the largest stretch that the rule gives.
  claim if result is :helps(moved) {
    identical(moved, diary.with_move(id, start))
      and moved.largest_stretch(elapsed) is some(gained)
      and worth.would_be_largest(diary, id, start, gained, elapsed)
  }

  // Whatever worth.stet says, the client isn't put in two rooms at once.
  claim if result is :helps(moved) {
    moved.appointments.get(id) is some(landed)
      and every span in elsewhere { landed.is_clear_of(span) }
  }

  // It keeps the rules that every saved change has to. `is_helpful_move` says that the client lands
  // on nothing, nobody else is disturbed, and a stretch is free that's longer than any before.
  claim if result is :helps(moved) {
    (was, new) = (diary.appointments, moved.appointments)
    diary_rules.is_helpful_move(diary, moved, id, elapsed)
      and diary_rules.moves_are_as_offered(was, new)
      and diary_rules.new_clients_start_afresh(was, new)
      and diary_rules.histories_follow_moves(was, new)
      and diary_rules.moves_have_notice(was, new, elapsed)
      and every author: Text { diary_rules.offers_are_clients_own(was, new, author) }
  }

  booked = diary.appointments.get(id) else return :ruled_out(:not_offered)
  offer = booked.offer else return :ruled_out(:not_offered)
  if not offer.starts.has(start) { return :ruled_out(:not_offered) }
  if not has_notice(min(booked.start, start), elapsed) { return :ruled_out(:too_late) }

  end = start + booked.details.minutes
  if end > minutes_in_day { return :ruled_out(:outside_hours) }
  span = Span { start, end }
  if not is_open_for(diary.hours, span) { return :ruled_out(:outside_hours) }
  if diary.clash(id, span) is some(other) { return :ruled_out(:taken(other.details.client_name)) }
  if elsewhere.any(other => other.overlaps(span)) { return :ruled_out(:client_is_busy) }

  after = diary.with_move(id, start)
  prove every free: Span {
    after.is_free(free, elapsed) == worth.would_be_free(diary, id, start, free, elapsed)
  }

  if after.largest_minutes(elapsed) <= diary.largest_minutes(elapsed) {
    return :ruled_out(:no_gain)
  }

  :helps(after)
}

pub fn Obstacle.text(self) -> Text {
  match self {
    :not_offered => "The client doesn't offer that time."
    :too_late => "That's less than an hour's notice."
    :outside_hours => "The therapist isn't working then."
    :taken(by_client) => "That overlaps {by_client}."
    :client_is_busy => "The client has another appointment then."
    :no_gain => "The largest free stretch would be no longer."
  }
}
