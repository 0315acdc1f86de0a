// Dates in words, for the page and for mail.
import time
import ./hours { weekday_of }

pub fn date_text(date: time.Date) -> Text {
  "{weekday_of(date).full_name} {date.day} {time.month_names[date.month - 1]}"
}

pub fn relative_text(date: time.Date, today: time.Date) -> Text {
  match time.days_between(today, date) {
    0 => "Today"
    1 => "Tomorrow"
    -1 => "Yesterday"
    days if days > 0 => "In {days} days"
    days => "{-days} days ago"
  }
}

expect date_text(time.Date { year: 2027, month: 3, day: 7 }) == "Sunday 7 March"
