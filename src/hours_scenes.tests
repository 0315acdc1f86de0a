// Which hours a day has, as its appointments come and go and the usual week changes.
import test_tabs { css }
import server/scenarios { kill, start, wait }
import ../share/clock { time_text }
import ../share/hours { Hours }
import ./diary { span }
import ./fitting { mia_alone, wish_for }
import ./main { play }
import ./salon { Salon }
import ./state { Profile }

with scenarios

fn starts_for(mia: Salon, minutes: Int) -> List<Text> {
  groups = mia.desk.send(Server.fitting.search(wish_for(minutes)))
  groups.flat_map(group => group.ways.map(way => time_text(way.span.start)))
}

fn stop_tuesdays(mia: Salon) { mia.change_week(was => Profile { ..was, weekdays: [] }) }

test "a day whose last appointment is cancelled follows the usual week again" with test_tabs {
  play(() => {
    (mia, cancels_first) = (mia_alone(), each(true, false))
    mia.book("Ann", "10:00", 30)
    if cancels_first { mia.cancel("Ann") }
    stop_tuesdays(mia)
    if not cancels_first { mia.cancel("Ann") }
    if each(false, true) {
      kill()
      start([])
    }

    expect starts_for(mia, 180).is_empty()
    expect mia.book("Bo", "10:00", 30) fails e and e.message == "That's the therapist's day off."
    tab = mia.desk.open_tab("/board?day=2027-03-02")
    expect tab.is_visible("Day off") and not tab.is_visible("Book with Mia")
    expect tab.count(css(".gap")) == 0

    mia.change_week(was => Profile { ..was, weekdays: [:tuesday] })
    mia.usually_works("09:00", "12:00")
    expect starts_for(mia, 180) == ["09:00"]
  })
}

test "a day with an appointment, or with hours of its own, keeps its hours" {
  play(() => {
    mia = mia_alone()
    mia.book("Ann", "10:00", 30)
    stop_tuesdays(mia)
    expect mia.column().hours == Hours { shift: span("09:00", "13:00") }
    expect starts_for(mia, 120) == ["10:30", "10:45", "11:00"]
    mia.set_hours(Hours { shift: span("10:00", "14:00") })
    mia.cancel("Ann")
    expect mia.column().hours == Hours { shift: span("10:00", "14:00") }
  })
}

test "an emptied day that has passed keeps the hours that it was booked with" {
  play(() => {
    mia = mia_alone()
    mia.book("Ann", "10:00", 30)
    wait(48h)
    mia.cancel("Ann")
    stop_tuesdays(mia)
    expect mia.column().hours == Hours { shift: span("09:00", "13:00") }
  })
}
