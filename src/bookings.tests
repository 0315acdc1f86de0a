import tasks
import server/scenarios { anonymous, kill, start, wait }
import ./account { joined }
import ./board
import ./diary { details_for, span }
import ./main { play }
import ./salon { monday, salon }

with scenarios

test "the desk books, corrects and cancels, and a restart loses none of it" {
  play(() => {
    mia = salon()
    mia.book("Bo", "12:00", 60)
    mia.book("Ann", "10:00", 30)
    mia.book("Cy", "15:00", 15)
    change = Edit.of(details_for("Ann", 30), details_for("Ann", 45))
    _ = mia.desk.send(Server.bookings.correct(mia.place, mia.booking_of("Ann").id, change))
    mia.desk.send(Server.bookings.cancel(Seen.of(mia.booking_of("Cy"))))
    kill()
    start([])
    expect mia.lines() == ["Ann 10:00–10:45", "Bo 12:00–13:00"]
    expect mia.column().largest == span("13:00", "17:00")
  })
}

test "of three people who book overlapping times at once, one succeeds" {
  play(() => {
    simulate(only: [], () => {
      mia = salon()
      starts = ["10:00", "10:10", "10:20"]
      replies = tasks.map_index(3, i => mia.desk.post_call(mia.booking_call("Ann", starts[i], 30)))
      expect replies.count(reply => reply.status() == 200) == 1 and mia.lines().size == 1
    })
  })
}

test "a screen that's behind can't cancel or overwrite a corrected appointment" {
  play(() => {
    mia = salon()
    mia.book("Ann", "10:00", 30)
    seen = mia.booking_of("Ann")
    change = Edit.of(seen.appointment.details, details_for("Ann", 45))
    correcting = Server.bookings.correct(mia.place, seen.id, change)
    _ = mia.desk.send(correcting)
    expect mia.desk.send(correcting) fails e and e.code == "changed_elsewhere"
    expect mia.desk.send(Server.bookings.cancel(Seen.of(seen))) fails e
      and e.code == "changed_elsewhere"
  })
}

test "a day that has passed takes no bookings or new hours" {
  play(() => {
    mia = salon(date: monday)
    mia.book("Ann", "09:00", 30)
    wait(15h)
    expect mia.book("Bo", "11:00", 30) fails e and e.message == "That day has already passed."
    change = Edit.of(mia.column().hours, some(Hours { shift: span("08:00", "12:00") }))
    expect mia.desk.send(Server.bookings.set_hours(mia.place, change)) fails e
      and e.message == "That day has already passed."
    expect not mia.column().may_plan and mia.column().free.is_empty()
  })
}

test "a day off takes bookings only once it's given hours" {
  play(() => {
    sunday = salon(date: time.Date { year: 2027, month: 3, day: 7 })
    expect sunday.book("Ann", "10:00", 30) fails e and e.message.contains("day off")
    change = Edit.of(none, some(Hours { shift: span("10:00", "14:00") }))
    _ = sunday.desk.send(Server.bookings.set_hours(sunday.place, change))
    sunday.book("Ann", "10:00", 30)
    expect sunday.column().free == [span("10:30", "14:00")]
  })
}

test "a therapist who has left keeps their appointments, and takes no more" {
  play(() => {
    mia = salon()
    mia.book("Ann", "10:00", 30)
    mia.desk.send(Server.therapists.remove(Seen.of(mia.desk.send(Server.therapists.list())[0])))
    expect mia.lines() == ["Ann 10:00–10:30"]
    expect mia.book("Bo", "11:00", 30) fails e and e.message.contains("no longer works here")
    expect mia.desk.send(Server.board.day(monday)).columns.is_empty()
  })
}

test "only the desk sees the board or changes a booking, even the client's own" {
  play(() => {
    (mia, ann) = (salon(), joined("ann"))
    mia.book("Ann", "10:00", 30)
    expect ann.send(Server.board.day(none)) fails e and e.kind is :forbidden
    expect anonymous().send(Server.board.day(none)) fails e and e.kind is :signed_out
    expect ann.send(mia.booking_call("Ann", "11:00", 30)) fails e and e.kind is :forbidden
    expect ann.send(Server.bookings.cancel(Seen.of(mia.booking_of("Ann")))) fails e
      and e.kind is :forbidden
  })
}
