// Plain values for tests, which need no server.
import time
import ../../share/appointment { Details }
import ../../share/clock { Minute, Span, minute_of }
import ../../share/hours { Hours }
import ../diary { Diary }

pub const monday = time.Date { year: 2027, month: 3, day: 1 }
pub const tuesday = time.Date { year: 2027, month: 3, day: 2 }
pub const wednesday = time.Date { year: 2027, month: 3, day: 3 }

// How far we are into a day that's still to come.
pub const day_before = -1000

pub fn at(text: Str) -> Minute {
  minute_of(time.TimeOfDay.parse(text) else panic("not a time"))
}

pub fn span(start: Str, end: Str) -> Span { Span { start: at(start), end: at(end) } }

pub fn details_for(name: Str, minutes: Int) -> Details {
  Details {
    client_name: name,
    client_email: "{name.lower_ascii()}@example.com",
    treatment: "Half leg",
    minutes,
    price: 30.00,
  }
}

// The free stretches are 09:00–10:00, 10:30–12:00, 13:30–15:00 and 16:00–17:00.
pub fn sample_diary() -> Diary {
  var diary = Diary {
    hours: Hours { shift: span("09:00", "17:00"), break_time: span("13:00", "13:30") },
  }

  diary.book("ann", at("10:00"), details_for("Ann", 30))
  diary.book("bo", at("12:00"), details_for("Bo", 60))
  diary.book("cy", at("15:00"), details_for("Cy", 60))
  diary
}
