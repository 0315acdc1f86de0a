import ./helpers/samples { at, day_before, details_for, sample_diary, span }

test "an appointment may touch another, the break and the ends of the day" {
  var diary = sample_diary()
  diary.book("di", at(each("09:00", "09:30", "10:30", "13:30", "16:30")), details_for("Di", 30))
  expect diary.appointments.size == 4
}

test "an appointment that overlaps another by a minute is refused" {
  var diary = sample_diary()
  expect diary.book("di", at(each("09:31", "10:00", "10:29")), details_for("Di", 30)) fails e
    and e.message == "That overlaps Ann, 10:00–10:30."
  expect diary.correct("ann", details_for("Ann", 121)) fails e and e.message.contains("Bo")
  diary.correct("ann", details_for("Ann", 120))
}

test "an appointment has to be within the hours, and not in the break" {
  var diary = sample_diary()
  expect diary.book(
    "di",
    at(each("08:59", "13:29", "16:31", "23:59")),
    details_for("Di", 30),
  ) fails e
    and e.message == "That doesn't fit the day's hours, which are 09:00–17:00, break 13:00–13:30."
  var day_off = Diary { hours: none }
  expect day_off.book("di", at("10:00"), details_for("Di", 30)) fails e
    and e.message.contains("day off")
}

test "the hours can't leave out an appointment" {
  var diary = sample_diary()
  expect diary.set_hours(Hours { shift: span("09:00", "15:45") }) fails e
    and e.message == "Cy is booked for 15:00–16:00, so keep that time open."
  expect diary.set_hours(none) fails _
  diary.set_hours(Hours { shift: span("10:00", "16:00") })
}

test "free time leaves out the break, and what has already passed" {
  diary = sample_diary()
  expect diary.free_stretches(day_before).map(it => it.text())
    == ["09:00–10:00", "10:30–12:00", "13:30–15:00", "16:00–17:00"]
  expect diary.largest_stretch(day_before) == span("10:30", "12:00")
  expect diary.largest_stretch(at("10:31")) == span("13:30", "15:00")
  expect diary.free_stretches(at("16:05")) == [span("16:15", "17:00")]
  expect diary.largest_stretch(each(at("16:46"), 5000)) is none
}

test "the type's own test refuses a diary that's double-booked, or booked out of hours" {
  expect is_sound_with_di_at("10:30")
  expect not is_sound_with_di_at(each("10:15", "13:00", "16:45"))
}

fn is_sound_with_di_at(start: Str) -> Bool {
  Diary { hours, appointments, .. } = sample_diary()
  var with_di = copy appointments
  with_di["di"] = Appointment {
    details: details_for("Di", 30),
    start: at(start),
    booked_start: at(start),
  }

  is_sound(hours, with_di)
}
