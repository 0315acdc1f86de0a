import tasks
import test_tabs { css }
import server/scenarios { anonymous, kill, start, wait }
import ./board
import ./helpers/days { with_offer }
import ./helpers/salon { salon }
import ./helpers/samples { details_for, monday, span }
import ./helpers/users { joined }
import ./main { play }
import ./treatments { Terms }

with scenarios

test "the desk books, corrects and cancels, and a restart loses none of it" {
  play(() => {
    mia = salon()
    mia.book("Bo", "12:00", 60)
    mia.book("Ann", "10:00", 30)
    mia.book("Cy", "15:00", 15)
    change = Edit.of(details_for("Ann", 30), details_for("Ann", 45))
    _ = mia.desk.send(Server.bookings.correct(mia.place, mia.booking_of("Ann").id, change))
    mia.cancel("Cy")
    kill()
    start([])
    expect mia.lines() == ["Ann 10:00–10:45", "Bo 12:00–13:00"]
    expect mia.column().largest == span("13:00", "17:00")
  })
}

test "of three people who book overlapping times at once, one succeeds" {
  play(() => {
    simulate(only: [], () => {
      mia = salon()
      starts = ["10:00", "10:10", "10:20"]
      replies = tasks.map_index(3, i => mia.desk.post_call(mia.booking_call("Ann", starts[i], 30)))
      expect replies.count(reply => reply.status() == 200) == 1 and mia.lines().size == 1
    })
  })
}

test "a screen that's behind can't cancel or overwrite a corrected appointment" {
  play(() => {
    mia = salon()
    mia.book("Ann", "10:00", 30)
    seen = mia.booking_of("Ann")
    change = Edit.of(seen.appointment.details, details_for("Ann", 45))
    correcting = Server.bookings.correct(mia.place, seen.id, change)
    _ = mia.desk.send(correcting)
    expect mia.desk.send(correcting) fails e and e.code == "changed_elsewhere"
    expect mia.desk.send(Server.bookings.cancel(Seen.of(seen))) fails e
      and e.code == "changed_elsewhere"
  })
}

test "a day that has passed takes no bookings or new hours" {
  play(() => {
    mia = salon(date: monday)
    mia.book("Ann", "09:00", 30)
    wait(15h)
    expect mia.book("Bo", "11:00", 30) fails e and e.message == "That day has already passed."
    change = Edit.of(mia.column().hours, some(Hours { shift: span("08:00", "12:00") }))
    expect mia.desk.send(Server.bookings.set_hours(mia.place, change)) fails e
      and e.message == "That day has already passed."
    expect not mia.column().may_plan and mia.column().free.is_empty()
  })
}

test "a day off takes bookings only once it's given hours" {
  play(() => {
    sunday = salon(date: time.Date { year: 2027, month: 3, day: 7 })
    expect sunday.book("Ann", "10:00", 30) fails e and e.message.contains("day off")
    change = Edit.of(none, some(Hours { shift: span("10:00", "14:00") }))
    _ = sunday.desk.send(Server.bookings.set_hours(sunday.place, change))
    sunday.book("Ann", "10:00", 30)
    expect sunday.column().free == [span("10:30", "14:00")]
  })
}

test "a therapist who has left keeps their appointments, and takes no more" {
  play(() => {
    mia = salon()
    mia.book("Ann", "10:00", 30)
    mia.desk.send(Server.therapists.remove(Seen.of(mia.desk.send(Server.therapists.list())[0])))
    expect mia.lines() == ["Ann 10:00–10:30"]
    expect mia.book("Bo", "11:00", 30) fails e and e.message.contains("no longer works here")
    expect mia.desk.send(Server.board.day(monday)).columns.is_empty()
  })
}

test "only the desk sees the board or changes a booking, even the client's own" {
  play(() => {
    (mia, ann) = (salon(), joined("ann"))
    mia.book("Ann", "10:00", 30)
    expect ann.send(Server.board.day(none)) fails e and e.kind is :forbidden
    expect anonymous().send(Server.board.day(none)) fails e and e.kind is :signed_out
    expect ann.send(mia.booking_call("Ann", "11:00", 30)) fails e and e.kind is :forbidden
    expect ann.send(Server.bookings.cancel(Seen.of(mia.booking_of("Ann")))) fails e
      and e.kind is :forbidden
  })
}

// ## Through the page

test "the desk books from a gap, picking a known client and a treatment" with test_tabs {
  play(() => {
    mia = salon()
    mia.book("Ann", "10:00", 30)
    mia.desk.send(Server.treatments.add(Terms { name: "Full leg", minutes: 60, price: 42.00 }))
    tab = mia.desk.open_tab("/board?day=2027-03-02")
    tab.click("Book with Mia, free 10:30–17:00")
    tab.type("Client", "an")
    tab.click(css("[role=option]", showing: "ann@example.com"))
    tab.type("Treatment", "leg")
    tab.click(css("[role=option]", showing: "1 h · £42"))
    tab.click(css("dialog .primary"))
    expect mia.lines() == ["Ann 10:00–10:30", "Ann 10:30–11:30"]
    expect mia.column().bookings[1].appointment.details
      == Details { ..details_for("Ann", 60), treatment: "Full leg", price: 42.00 }
  })
}

test "a clash is explained, and a lost reply doesn't book twice" with test_tabs {
  play(() => {
    mia = salon()
    mia.book("Ann", "10:00", 30)
    tab = mia.desk.open_tab("/board?day=2027-03-02")
    tab.click("Book with Mia")
    tab.click(css("dialog .primary"))
    expect tab.count(css(".field-error")) == 4
    for (label, text) in [
      ("Client", "Bo"), ("Treatment", "Back"), ("Minutes", "75"), ("Price (£)", "35"),
    ] {
      tab.type(label, text)
    }

    tab.click(css("dialog .primary"))
    expect tab.is_visible("That overlaps Ann, 10:00–10:30.") and tab.value("Client") == "Bo"
    tab.type("Starts at", "11:05")
    tab.set_network(:lost_reply(1))
    tab.click(css("dialog .primary"))
    wait(40s)
    expect mia.lines() == ["Ann 10:00–10:30", "Bo 11:05–12:20"] and tab.count(css("dialog")) == 0
  })
}

test "the desk is told why a moved appointment keeps its address" with test_tabs {
  play(() => {
    (mia, _) = with_offer()
    mia.accept("Ann")
    tab = mia.desk.open_tab("/board?day=2027-03-02")
    tab.click("Ann, 09:00–09:30")
    tab.type("Client's email", "cy@example.com")
    tab.click("Save")
    expect tab.texts(css(".field-error"))
      == ["This was moved for Ann. To change the email, cancel it and book again."]
  })
}

test "the desk corrects and cancels an appointment, and gives a day off" with test_tabs {
  play(() => {
    mia = salon()
    mia.book("Ann", "10:00", 30)
    tab = mia.desk.open_tab("/board?day=2027-03-02")
    tab.click("Ann, 10:00–10:30")
    tab.type("Minutes", "45")
    tab.click("Save")

    tab.click("Change Mia's hours, 09:00–17:00")
    tab.click("Working")
    tab.click("Save")
    expect tab.is_visible("Ann is booked for 10:00–10:45, so keep that time open.")
    tab.click("Cancel")

    tab.click("Ann, 10:00–10:45")
    tab.click("Cancel appointment")
    tab.click("Cancel it")
    tab.click("Change Mia's hours, 09:00–17:00")
    tab.click("Working")
    tab.click("Save")
    expect mia.column().hours is none and not tab.is_visible("Book with Mia")

    tab.click("Change Mia's hours, Day off")
    tab.click("Working")
    tab.type("Starts", "12:00")
    tab.click("Save")
    expect mia.column().free == [span("12:00", "17:00")]
  })
}
