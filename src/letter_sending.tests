import ../share/hours { nine_to_five }
import ./helpers/samples { sample_diary, tuesday, wednesday }
import ./state { Place, Profile, Therapist }

test "a cancellation goes by its day, whatever its subject says" {
  var db = State {}
  profile = Profile { name: "Mia", weekdays: [], hours: nine_to_five }
  db.therapists.put("mia", Therapist { profile })
  db.save_diary(Place { date: tuesday, therapist_id: "mia" }, sample_diary())

  subject = each("Reworded", "Your appointment at 09:00 on Tuesday 2 March is cancelled")
  letter = Letter { to: "ann@example.com", subject, text: "", cancelled_day: tuesday }
  expect rewritten(db, Moment.epoch(), letter)?.text.contains("booked for 10:00 with Mia.") == true
  expect rewritten(db, Moment.epoch(), Letter { ..letter, cancelled_day: wednesday }) is none
}
