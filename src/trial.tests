import ../share/hours { Hours }
import ./diary
import ./helpers/samples { at, day_before, details_for, sample_diary, span }

// In the sample, Ann has 10:00–10:30, Bo 12:00–13:00 and Cy 15:00–16:00, and the break is
// 13:00–13:30. The largest free stretch is 90 minutes.
fn tried(id: Str, start: Str, elsewhere: [Span] = [], elapsed: Int = day_before) -> Text {
  var diary = sample_diary()
  diary.appointments[id].offer = Offer { starts: [at(start)], discount: 5.00 }
  match try_move(diary, id, at(start), elsewhere, elapsed) {
    :helps(after) => "{after.largest_minutes(elapsed)}"
    :ruled_out(obstacle) => obstacle.text()
  }
}

test "a move that joins two gaps gives the new largest stretch" {
  expect tried("ann", "09:00") == "150"
  expect tried("ann", "16:00") == "180"
  expect tried("cy", "16:00") == "150"
}

test "an appointment may move onto part of its own old time" {
  expect tried("ann", "09:45") == "105"
}

test "a move that overlaps anything is ruled out" {
  expect tried("ann", "11:45") == "That overlaps Bo."
  expect tried("ann", each("08:45", "13:15", "16:45", "23:45")) == Obstacle.outside_hours.text()
  expect tried("ann", "09:00", elsewhere: [span("09:29", "10:00")])
    == Obstacle.client_is_busy.text()
  expect tried("ann", "09:00", elsewhere: [span("09:30", "10:00")]) == "150"
}

test "a move that only ties with the largest stretch is ruled out" {
  expect tried("ann", "10:30") == Obstacle.no_gain.text()
}

test "both the old time and the new one need an hour's notice" {
  expect tried("ann", "16:00", elapsed: at("08:59")) == "180"
  expect tried("ann", "16:00", elapsed: at("09:00")) == Obstacle.too_late.text()
  expect tried("cy", "11:00", elapsed: at("10:00")) == Obstacle.too_late.text()
}

test "a time that isn't offered is ruled out, however much it would help" {
  var diary = sample_diary()
  expect try_move(diary, "ann", at("09:00"), [], day_before) == :ruled_out(:not_offered)
  diary.appointments["ann"].offer = Offer { starts: [at("16:00")], discount: 5.00 }
  expect try_move(diary, "ann", at("09:00"), [], day_before) == :ruled_out(:not_offered)
}

// ## Against a slow model, in which a morning is 16 quarter hours

type Quarter = Int where 0 <= it < 16
type Quarters = Int where 1 <= it <= 3

fn longest_run(owners: [Text]) -> Int {
  var best = 0, run = 0
  for owner in owners {
    run = if owner == "" { run + 1 } else { 0 }
    best = max(best, run)
  }

  best
}

test "a move is suggested just when the model says so" (
  wanted: List<(Quarter, Quarters)>,
  target: Quarter,
) {
  var diary = Diary { hours: Hours { shift: span("09:00", "13:00") } }
  var owners = List.filled(16, Text(""))
  for i, (first, count) in wanted {
    diary.book("{i}", 540 + first * 15, details_for("Ann", count * 15)) catch _ { continue }
    for quarter in first..first + count { owners[quarter] = "{i}" }
  }

  start = 540 + target * 15
  for id in diary.appointments.keys() {
    diary.appointments[id].offer = Offer { starts: [start], discount: 5.00 }
    end = target + owners.count(owner => owner == id)
    var moved: List<Text> = owners.map(owner => if owner == id { "" } else { owner })
    fits = end <= 16 and moved[target..end].all(owner => owner == "")
    if fits { moved[target..end].fill(id) }
    match try_move(diary, id, start, [], day_before) {
      :helps(after) => {
        expect fits and longest_run(moved) > longest_run(owners)
        expect after.largest_minutes(day_before) == longest_run(moved) * 15
      }
      :ruled_out(_) => { expect not fits or longest_run(moved) <= longest_run(owners) }
    }
  }
}
