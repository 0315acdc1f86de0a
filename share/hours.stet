// When a therapist works.
import time
import ./clock { Span }

pub data Hours { shift: Span, break_time: Span? = none }
  where break_time is not some(taken) or shift.covers(taken), "Put the break inside the hours."

pub const nine_to_five = Hours { shift: Span { start: 9 * 60, end: 17 * 60 } }

// Whether the therapist is at work, and not on their break, from `start` until `end`.
pub spec fn Hours.have_room(self, start: Int, end: Int) -> Bool {
  @shift.start <= start
    and end <= @shift.end
    and if @break_time is some(taken) { end <= taken.start or taken.end <= start }
}

pub fn Hours.allow(self, span: Span) -> Bool {
  claim result == @have_room(span.start, span.end)

  @shift.covers(span) and not (@break_time is some(taken) and taken.overlaps(span))
}

pub fn Hours.text(self) -> Text {
  taken = @break_time else return @shift.text()
  "{@shift.text()}, break {taken.text()}"
}

pub table Weekday | label: Str | full_name: Str {
  monday          | "Mon"      | "Monday"
  tuesday         | "Tue"      | "Tuesday"
  wednesday       | "Wed"      | "Wednesday"
  thursday        | "Thu"      | "Thursday"
  friday          | "Fri"      | "Friday"
  saturday        | "Sat"      | "Saturday"
  sunday          | "Sun"      | "Sunday"
}

pub fn weekday_of(date: time.Date) -> Weekday { Weekday.all[date.weekday() - 1] }
