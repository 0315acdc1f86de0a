// Times on the studio's wall clock, as minutes after midnight.
import time

pub const minutes_in_day = 1440
pub const quarter_hour = 15

pub type Minute = Int where 0 <= it <= minutes_in_day

// A span ends just before `end`, so one appointment may begin as another finishes.
pub data Span { start: Minute, end: Minute } where start < end, "End later than you start."

pub fn Span.minutes(self) -> Int { @end - @start }

pub fn Span.overlaps(self, other: Span) -> Bool {
  claim result == (max(@start, other.start) < min(@end, other.end))

  @start < other.end and other.start < @end
}

pub fn Span.covers(self, inner: Span) -> Bool { @start <= inner.start and inner.end <= @end }

pub fn Span.text(self) -> Text { "{time_text(@start)}–{time_text(@end)}" }

pub fn minute_of(of_day: time.TimeOfDay) -> Minute { of_day.hour * 60 + of_day.minute }

pub fn time_text(minute: Minute) -> Text {
  "{(minute / 60).zero_pad(2)}:{(minute % 60).zero_pad(2)}"
}

pub fn length_text(minutes: Int) -> Text {
  match (minutes / 60, minutes % 60) {
    (0, rest) => "{rest} min"
    (hours, 0) => "{hours} h"
    (hours, rest) => "{hours} h {rest} min"
  }
}

expect Span { start: 545, end: 1440 }.text() == "09:05–24:00"
expect [0, 45, 120, 135].map(length_text) == ["0 min", "45 min", "2 h", "2 h 15 min"]
