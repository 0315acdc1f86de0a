// The studio's settings, and its wall clock.
import time
import tzdata
import ../share/clock { minute_of, minutes_in_day }
import ../share/entries { Name }
import ../share/money { Currency }

pub data Settings {
  name: Name = "Your studio",
  currency: Currency = :gbp,
  zone: Text = "Europe/London",
}

pub fn Settings.today(self, now: Moment) -> time.Date { @wall_clock(now).0 }

// How many minutes ago `date` began in the studio. It's negative for a day that's still to come.
pub fn Settings.elapsed(self, date: time.Date, now: Moment) -> Int {
  (today, of_day) = @wall_clock(now)
  time.days_between(date, today) * minutes_in_day + minute_of(of_day)
}

fn Settings.wall_clock(self, now: Moment) -> (time.Date, time.TimeOfDay) {
  local = (tzdata.load(@zone) else panic("a zone is tested before it's saved")).to_local(now)
  (local.date, local.time)
}

test "the day is the studio's own, in summer too" {
  now = time.parse("2027-06-30T23:30:00Z") else never
  july_first = time.Date { year: 2027, month: 7, day: 1 }
  expect Settings {}.today(now) == july_first and Settings {}.elapsed(july_first, now) == 30
  expect Settings { zone: "America/New_York" }.elapsed(july_first, now) == -270
}
