// Which hours a day has, as its appointments come and go and the usual week changes.
import test_tabs { css }
import server/scenarios { kill, start, wait }
import ../share/clock { Span, time_text }
import ../share/hours { Hours }
import ./fitting
import ./helpers/callers { wish_for }
import ./helpers/days { mia_alone }
import ./helpers/salon { Salon }
import ./helpers/samples { span }
import ./helpers/users { joined }
import ./main { play }
import ./state { Profile }
import ./visits

with scenarios

fn starts_for(mia: Salon, minutes: Int) -> List<Text> {
  groups = mia.desk.send(Server.fitting.search(wish_for(minutes)))
  groups.flat_map(group => group.ways.map(way => time_text(way.span.start)))
}

fn stop_tuesdays(mia: Salon) { mia.change_week(was => Profile { ..was, weekdays: [] }) }

test "a day whose last appointment is cancelled follows the usual week again" with test_tabs {
  play(() => {
    (mia, cancels_first) = (mia_alone(), each(true, false))
    mia.book("Ann", "10:00", 30)
    if cancels_first { mia.cancel("Ann") }
    stop_tuesdays(mia)
    if not cancels_first { mia.cancel("Ann") }
    if each(false, true) {
      kill()
      start([])
    }

    expect starts_for(mia, 180).is_empty()
    expect mia.book("Bo", "10:00", 30) fails e and e.message == "That's the therapist's day off."
    tab = mia.desk.open_tab("/board?day=2027-03-02")
    expect tab.is_visible("Day off") and not tab.is_visible("Book with Mia")
    expect tab.count(css(".gap")) == 0

    mia.change_week(was => Profile { ..was, weekdays: [:tuesday] })
    mia.usually_works("09:00", "12:00")
    expect starts_for(mia, 180) == ["09:00"]
  })
}

test "a day with an appointment, or with hours of its own, keeps its hours" {
  play(() => {
    mia = mia_alone()
    mia.book("Ann", "10:00", 30)
    stop_tuesdays(mia)
    expect mia.column().hours == Hours { shift: span("09:00", "13:00") }
    expect starts_for(mia, 120) == ["10:30", "10:45", "11:00"]
    mia.set_hours(Hours { shift: span("10:00", "14:00") })
    mia.cancel("Ann")
    expect mia.column().hours == Hours { shift: span("10:00", "14:00") }
  })
}

test "an emptied day that has passed keeps the hours that it was booked with" {
  play(() => {
    mia = mia_alone()
    mia.book("Ann", "10:00", 30)
    wait(48h)
    mia.cancel("Ann")
    stop_tuesdays(mia)
    expect mia.column().hours == Hours { shift: span("09:00", "13:00") }
  })
}

test "a day that's booked again keeps the hours that it then had" with test_tabs {
  play(() => {
    (mia, ann) = (mia_alone(), joined("ann"))
    mia.book("Bo", "10:00", 30)
    mia.usually_works("10:00", "12:00")
    mia.cancel("Bo")
    mia.book("Ann", "10:00", 30)
    mia.usually_works("09:00", "17:00")
    tab = mia.desk.open_tab("/board?day=2027-03-02")
    expect tab.texts(css(".hours")) == ["10:00–12:00"] and tab.count(css(".other-hours")) == 0
    expect ann.send(Server.visits.mine()).visits[0].choices.map(time_text)
      == ["10:15", "10:30", "10:45", "11:00", "11:15", "11:30"]
  })
}

test "a day that passed with nothing saved shows the usual week as it is now" with test_tabs {
  play(() => {
    mia = mia_alone()
    wait(48h)
    mia.usually_works("10:00", "14:00")
    tab = mia.desk.open_tab("/board?day=2027-03-02")
    expect tab.texts(css(".hours")) == ["10:00–14:00"] and not tab.is_visible("Book with Mia")
    expect tab.count(css(".gap")) == 0
  })
}

// ## A slow model

type Shift = off | morning | afternoon
type Step = book(Time) | cancel | set_week(Shift) | set_day(Shift) | restart
type Steps = List<Step> where it.size <= 12

table hours_of(shift: Shift) -> Hours? {
  :off       => none
  :morning   => Hours { shift: Span { start: 540, end: 780 } }
  :afternoon => Hours { shift: Span { start: 780, end: 1020 } }
}

table Time | start: Str | shift: Shift {
  ten      | "10:00"    | :morning
  two      | "14:00"    | :afternoon
}

// `kept` is the shift that the day had when it was last booked.
data Model { week: Shift = :morning, own: Shift? = none, kept: Shift = :off, booked: Time? = none }

fn Model.shift(self) -> Shift {
  @own else if @booked is none { @week } else { @kept }
}

fn Model.take_step(edit self, mia: Salon, step: Step) {
  match step {
    :book(time) => {
      was_booked = mia.desk.post_call(mia.booking_call("Ann", time.start, 30)).status() == 200
      expect was_booked == (@booked is none and time.shift == @shift())
      if was_booked { (@kept, @booked) = (@shift(), time) }
    }
    :cancel => if @booked.take() is not none { mia.cancel("Ann") }
    :set_week(shift) => {
      mia.change_week(was => match hours_of(shift) {
        some(hours) => Profile { ..was, weekdays: [:tuesday], hours }
        none => Profile { ..was, weekdays: [] }
      })

      @week = shift
    }
    :set_day(shift) => if @booked is none or shift == @shift() {
      mia.set_hours(hours_of(shift))
      @own = shift
    }
    :restart => {
      kill()
      start([])
    }
  }
}

test "the board, booking and the search all go by the hours that the model gives" (steps: Steps) {
  play(() => {
    mia = mia_alone()
    var model = Model {}
    for step in [Step.book(:ten)] + steps {
      model.take_step(mia, step)
      hours = hours_of(model.shift())
      expect mia.column().hours == hours
      expect starts_for(mia, 30).first() == hours.map(it => time_text(it.shift.start))
    }
  })
}
