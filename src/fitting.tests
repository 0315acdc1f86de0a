// What a search lists. Mia works 09:00–13:00 on Tuesdays only.
import server/scenarios { anonymous }
import ../share/clock { time_text }
import ../share/money { Currency }
import ./helpers/callers { starting, wish_for }
import ./helpers/days { flexible, mia_alone, unmoved, usual_day, works_only }
import ./helpers/salon { Salon, offer_times, wait_until }
import ./helpers/samples { monday, tuesday, wednesday }
import ./main { play }

with scenarios

// As in "10:30 £3, Bo to 12:30".
fn way_text(way: Way) -> Text {
  steps = way.moves.steps().map(it => ", {it.mover.name} to {time_text(it.to)}")
  "{time_text(way.span.start)} {Currency.gbp.text(way.moves.cost())}{steps.join("")}"
}

fn listed(diary: Salon, wish: Wish) -> List<Text> {
  diary.desk.send(Server.fitting.search(wish)).flat_map(group => group.ways.map(way_text))
}

// Each group's therapist, day of the month and first way.
fn groups(diary: Salon, wish: Wish) -> List<Text> {
  diary.desk.send(Server.fitting.search(wish))
    .map(it => "{it.therapist} {it.place.date.day}: {way_text(it.ways[0])}")
}

test "the starts that need no move come first, and then those that need one" {
  play(() => {
    mia = mia_alone()
    _ = flexible(mia, "Ann", "10:30", 60, "09:00", 5.00)
    moved =
      ["10:00", "10:15", "10:30", "10:45", "11:00", "11:15"].map(it => "{it} £5, Ann to 09:00")
    expect listed(mia, wish_for(90)) == ["09:00 £0", "11:30 £0"] + moved
    expect listed(mia, wish_for(120)) == moved[..5]
  })
}

const both = "£8, Ann to 09:00, Bo to 12:30"

test "each start has its cheapest way, within the times and the price that were asked for" {
  play(() => {
    (mia, _, _) = usual_day()
    expect listed(mia, wish_for(120)) == [
      "10:30 £3, Bo to 12:30",
      "09:30 £5, Ann to 09:00",
      "09:45 {both}",
      "10:00 {both}",
      "10:15 {both}",
    ]
    expect listed(mia, starting(wish_for(120), "09:45", "10:00"))
      == ["09:45 {both}", "10:00 {both}"]
    expect listed(mia, starting(wish_for(120), "09:46", "10:14")) == ["10:00 {both}"]
    expect listed(mia, Wish { ..wish_for(120), price: 3.00 }) == ["10:30 £3, Bo to 12:30"]
    expect groups(mia, Wish { ..wish_for(120), price: 2.99 }).is_empty()
    expect listed(mia, wish_for(180)) == ["09:30 {both}"]
    expect mia.lines() == unmoved
  })
}

test "a second move may use the time that the first left, but not the time that it took" {
  play(() => {
    (mia, _, bo) = usual_day()
    offer_times(bo, ["10:00"], 3.00)
    expect mia.column().offers.map(it => it.suggestions.size) == [1, 0]
    expect listed(mia, wish_for(150)) == ["10:30 £8, Ann to 09:00, Bo to 10:00"]
    offer_times(bo, ["09:00"], 3.00)
    expect listed(mia, wish_for(150)) == ["10:30 £3, Bo to 09:00"]
    expect listed(mia, wish_for(180)).is_empty()
  })
}

test "a move that wouldn't lengthen the largest free stretch makes no way" {
  play(() => {
    mia = mia_alone()
    _ = flexible(mia, "Ann", "11:00", 60, "10:00", 1.00)
    expect listed(mia, starting(wish_for(120), "11:00", "")).is_empty()
    expect listed(mia, wish_for(120)) == ["09:00 £0"]
  })
}

test "a way's cost leaves out a discount that was earned earlier" {
  play(() => {
    (mia, ann, _) = usual_day()
    mia.accept("Ann")
    offer_times(ann, ["12:00"], 2.00)
    expect listed(mia, wish_for(150))[0] == "09:00 £2, Ann to 12:00"
  })
}

test "groups go by cost, then by day, then as on the board, and never have a removed therapist" {
  play(() => {
    ((mia, _, _), zoe) = (usual_day(), works_only("Zoe", :wednesday, "11:00"))
    two_days = Wish { ..wish_for(120), last_day: wednesday }
    mias = "Mia 2: 10:30 £3, Bo to 12:30"
    expect groups(mia, two_days) == ["Zoe 3: 09:00 £0", mias]
    expect groups(mia, Wish { ..two_days, therapist_id: mia.place.therapist_id }) == [mias]

    _ = works_only("Ada", :wednesday, "11:00")
    expect groups(mia, Wish { ..two_days, last_day: time.Date { ..tuesday, day: 10 } }) == [
      "Zoe 3: 09:00 £0",
      "Ada 3: 09:00 £0",
      "Mia 9: 09:00 £0",
      "Zoe 10: 09:00 £0",
      "Ada 10: 09:00 £0",
      mias,
    ]

    zoe.remove_therapist()
    expect groups(mia, two_days) == ["Ada 3: 09:00 £0", mias]
    expect groups(mia, Wish { ..two_days, therapist_id: zoe.place.therapist_id }).is_empty()
  })
}

fn refused_field(diary: Salon, wish: Wish) -> Text? {
  _ = diary.desk.send(Server.fitting.search(wish)) catch e { return e.field }
  none
}

test "a search covers up to 14 days from today on, and no range may be backward" {
  play(() => {
    (mia, wish) = (mia_alone(), wish_for(120))
    fortnight = Wish { ..wish, first_day: monday, last_day: time.Date { ..monday, day: 14 } }
    expect groups(mia, fortnight) == ["Mia 2: 09:00 £0", "Mia 9: 09:00 £0"]
    expect refused_field(mia, Wish { ..fortnight, last_day: time.Date { ..monday, day: 15 } })
      == "last_day"
    yesterday = time.Date { year: 2027, month: 2, day: 28 }
    expect refused_field(mia, Wish { ..wish, first_day: yesterday }) == "first_day"
    expect refused_field(mia, Wish { ..wish, last_day: monday }) == "last_day"
    expect refused_field(mia, starting(wish, "11:00", "10:00")) == "latest"
    expect listed(mia, starting(wish, "10:00", "10:00")) == ["10:00 £0"]
    last = time.Date { year: 9999, month: 12, day: 31 }
    expect groups(mia, Wish { ..wish, first_day: last, last_day: last }).is_empty()
  })
}

test "on the day itself, no way uses time that has passed, or moves anyone without notice" {
  play(() => {
    (mia, _, _) = usual_day()
    wait_until(9h + 20m)
    expect listed(mia, wish_for(30))[0] == "09:30 £0"
    expect listed(mia, wish_for(120)) == ["10:30 £3, Bo to 12:30"]
    wait_until(10h + 30m)
    expect listed(mia, wish_for(120)).is_empty()
  })
}

test "a client or a visitor can't search" {
  play(() => {
    (_, ann, _) = usual_day()
    expect ann.send(Server.fitting.search(wish_for(120))) fails e and e.kind is :forbidden
    expect anonymous().send(Server.fitting.search(wish_for(120))) fails e and e.kind is :signed_out
  })
}
