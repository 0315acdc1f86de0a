import calls { Edit }
import test_tabs { css }
import server/scenarios { wait }
import ../share/hours { Hours, Weekday, nine_to_five }
import ./bookings
import ./helpers/days { with_offer }
import ./helpers/salon { Salon, offer_times, salon }
import ./helpers/samples { at, monday, span }
import ./helpers/users { joined, signed_in }
import ./main { play }
import ./state { Profile }
import ./visits

with scenarios

test "the board draws each appointment and gap where it belongs" with test_tabs {
  play(() => {
    (mia, zoe) = (salon(), salon("Zoe"))
    mia.book("Bo", "14:00", 60)
    mia.book("Ann", "10:00", 30)
    zoe.book("Cy", "09:00", 45)
    tab = mia.desk.open_tab("/board?day=2027-03-02")
    expect tab.texts(css(".board-header hgroup > *"))
      == ["Tuesday 2 March", "Tomorrow · 3 appointments"]
    expect tab.texts(css(".block b")) == ["10:00 Ann", "14:00 Bo", "09:00 Cy"]
    expect tab.texts(css(".gap span")) == ["1 h", "3 h 30 min", "2 h", "7 h 15 min"]
    expect tab.texts(css(".gap.largest span")) == ["3 h 30 min", "7 h 15 min"]

    // Five hours after 09:00, and one hour long, at a pixel and a half to the minute.
    style = tab.attribute(css(".placed", text: "14:00 BoHalf leg"), "style") else ""
    expect style.contains("top: 450px") and style.contains("height: 90px")
  })
}

test "the desk starts on today, and can go to any other day" with test_tabs {
  play(() => {
    tab = salon().desk.open_tab("/")
    expect tab.texts(css(".board-header hgroup > *"))
      == ["Monday 1 March", "Today · 0 appointments"]
    tab.click("Sunday 7 March")
    expect tab.is_visible("Day off") and tab.count(css(".gap")) == 0
    tab.click("Next week")
    expect tab.texts(css("h1")) == ["Sunday 14 March"]
    tab.type("Go to a date", "2027-02-26")
    expect tab.is_visible("3 days ago · 0 appointments")
    tab.click("Today")
    expect tab.texts(css("h1")) == ["Monday 1 March"]
  })
}

test "an open board follows new bookings, and the clock" with test_tabs {
  play(() => {
    mia = salon(date: monday)
    tab = mia.desk.open_tab("/board")
    mia.book("Ann", "10:00", 360)
    wait(2m)
    expect tab.texts(css(".gap span")) == ["45 min", "1 h"]
    wait(15m)
    expect tab.texts(css(".gap span")) == ["30 min", "1 h"]
  })
}

test "a new studio is told where to begin" with test_tabs {
  play(() => {
    tab = signed_in("admin").open_tab("/")
    tab.click("Set up the studio")
    expect tab.is_visible("Add a therapist")
  })
}

test "the board counts each day's suggested moves, and not offers that don't help" with test_tabs {
  play(() => {
    (mia, _) = with_offer()
    offer_times(joined("bo"), ["15:00", "16:00"], 3.00)
    next_week = mia.on(time.Date { year: 2027, month: 3, day: 9 })
    for (name, start, offered) in [("Cy", "10:00", "09:00"), ("Di", "16:30", "14:00")] {
      next_week.book(name, start, 30)
      offer_times(joined(name), [offered], 3.00)
    }

    tab = mia.desk.open_tab("/board")
    expect tab.texts(css(".other-days li > *"))
      == ["Tuesday 2 March", "2 moves", "Tuesday 9 March", "1 move"]
    expect tab.texts(css(".count")) == ["2"]
    tab.click("Tuesday 2 March, 2 to move")
    expect tab.texts(css(".other-days a")) == ["Tuesday 9 March"]
  })
}

test "the clock takes in everyone's hours, and a line marks the time now" with test_tabs {
  play(() => {
    (mia, zoe) = (salon(date: monday), salon("Zoe", monday))
    early = Edit.of(zoe.column().hours, some(Hours { shift: span("07:30", "11:15") }))
    _ = zoe.desk.send(Server.bookings.set_hours(zoe.place, early))
    wait(20m)
    tab = mia.desk.open_tab("/board")
    hours = tab.texts(css(".axis span"))
    expect hours.size == 11 and hours[0] == "07:00" and hours[10] == "17:00"
    expect tab.attribute(css(".axis span", text: "09:00"), "style")?.contains("top: 180px") == true
    expect tab.attribute(css(".diary:last-of-type .now"), "style")?.contains("top: 210px") == true
  })
}

test "today's moves are counted too" {
  play(() => {
    mia = salon(date: monday)
    mia.book("Ann", "13:00", 30)
    offer_times(joined("ann"), ["16:30"], 3.00)
    expect mia.desk.send(Server.board.days_with_moves())
      == [DayWithMoves { date: monday, clients: 1 }]
  })
}

test "the board says when a client is shown other hours, until the day's are saved" with test_tabs {
  play(() => {
    (mia, _, cy) = (salon(), salon("Zoe"), joined("cy"))
    mia.book_legs("Bo")
    mia.usually_works("09:00", "13:00")
    tab = mia.desk.open_tab("/board?day=2027-03-02")
    expect tab.count(css(".other-hours")) == 0

    mia.book_legs("Cy", "10:00")
    wait(5s)
    expect cy.send(Server.visits.mine()).visits[0].choices.last() == at("12:00")
    expect tab.texts(css(".other-hours p")) == ["A client is shown other hours than this day's."]
    expect tab.count(css(`[aria-label="Mia's diary"] .other-hours`)) == 1
    expect not cy.open_tab("/").screen().contains("hours")

    tab.click("Save the day's hours for Mia")
    tab.click("Save")
    expect tab.count(css(".other-hours")) == 0 and tab.count(css("dialog")) == 0
    expect mia.column().hours == Hours { shift: span("09:00", "17:00") }
    expect cy.send(Server.visits.mine()).visits[0].choices.last() == at("16:00")
  })
}

fn has_notice_of_hours(diary: Salon) -> Bool {
  diary.desk.open_tab("/board?day={diary.place.date}").count(css(".other-hours")) == 1
}

test "the notice is there just when a client's times differ from those that the day would give"
    with test_tabs {
  play(() => {
    (mia, cy) = (salon(), joined("cy"))
    mia.book_legs("Bo", "10:00")
    hours = each(
      nine_to_five,
      Hours { shift: span("11:00", "17:00") },
      Hours { shift: span("09:00", "19:00") },
      Hours { ..nine_to_five, break_time: span("14:00", "14:30") },
    )
    day = each(Weekday.tuesday, Weekday.friday)
    mia.change_week(was => Profile { ..was, hours, weekdays: [day] })
    mia.book_legs("Cy")

    before = cy.send(Server.visits.mine()).visits
    had_notice = has_notice_of_hours(mia)
    mia.set_hours(mia.column().hours)
    expect had_notice == (cy.send(Server.visits.mine()).visits[0].choices != before[0].choices)
    expect not has_notice_of_hours(mia)
  })
}

test "there's no notice for an appointment that can't be offered" with test_tabs {
  play(() => {
    mia = salon(date: monday)
    mia.book_legs("Bo")
    mia.usually_works("09:00", "13:00")
    mia.book_legs("Cy", "10:15")
    expect has_notice_of_hours(mia)
    match each("too soon", "no address", "therapist removed") {
      "too soon" => wait(15m)
      "no address" => mia.change_address("Cy", none)
      else => mia.remove_therapist()
    }

    expect not has_notice_of_hours(mia)
  })
}
