// Links to the days of one week, and ways to reach any other.
import icons { Icon }
import router
import time
import ../../share/dates { date_text }
import ../../share/hours { weekday_of }
import ../../src/board { DayWithMoves }

pub view WeekStrip(date: time.Date, today: time.Date, days: [DayWithMoves]) {
  <div class="week">
    <nav aria-label="Days">
      if date.plus_days(-7) is some(earlier) {
        <a href="/board?day={earlier}" aria-label="Previous week">
          <Icon name={icons.chevron_left}/>
        </a>
      }
      for day in week_of(date) key day {
        count = days.first_where(it => it.date == day)?.clients else 0
        <a
          class="day"
          class.today={day == today}
          href="/board?day={day}"
          aria-label="{date_text(day)}{if count > 0 { ", {count} to move" } else { "" }}"
          aria-current={if day == date { "date" }}
        >
          <small>{weekday_of(day).label}</small>
          "{day.day}"
          if count > 0 { <span class="count">"{count}"</span> }
        </a>
      }
      if date.plus_days(7) is some(later) {
        <a href="/board?day={later}" aria-label="Next week"><Icon name={icons.chevron_right}/></a>
      }
    </nav>
    <a class="button" href="/board">"Today"</a>
    <input
      type="date"
      aria-label="Go to a date"
      value={date}
      on.change={router.replace("/board?day={value}")}
    />
  </div>
}

fn week_of(date: time.Date) -> List<time.Date> {
  [1, 2, 3, 4, 5, 6, 7].filter_map(weekday => date.plus_days(weekday - date.weekday()))
}
