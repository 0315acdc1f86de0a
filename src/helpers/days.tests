// The days that scenes start from.
import server/scenarios { TestClient }
import ../../share/hours { Hours, Weekday }
import ../../share/money { Amount }
import ../state { Profile }
import ./callers { fitting_cy }
import ./mailbox { wait_for_mail }
import ./salon { Salon, offer_times, salon }
import ./samples { span }
import ./users { joined }

// Ann has 12:00–12:30 and Bo has 14:00–15:00, so the largest stretch is 09:00–12:00. Ann would come
// at 09:00 for 5.00, which makes it 09:30–14:00.
pub fn with_offer() -> (Salon, TestClient) {
  (mia, ann) = (salon(), joined("ann"))
  mia.book("Ann", "12:00", 30)
  mia.book("Bo", "14:00", 60)
  offer_times(ann, ["09:00"], 5.00)
  (mia, ann)
}

// Bo has Legs at 12:00, has been told so, and offers 09:00 for £5.
pub fn with_flexible_bo() -> (Salon, TestClient) {
  (mia, bo) = (salon(), joined("bo"))
  mia.book_legs("Bo")
  offer_times(bo, ["09:00"], 5.00)
  wait_for_mail()
  (mia, bo)
}

// Adds a therapist who works from 09:00 until `end`, on just one day of the week.
pub fn works_only(name: Str, weekday: Weekday, end: Str) -> Salon {
  added = salon(name)
  added.change_week(was => Profile {
    ..was,
    weekdays: [weekday],
    hours: Hours { shift: span("09:00", end) },
  })

  added
}

pub fn mia_alone() -> Salon { works_only("Mia", :tuesday, "13:00") }

// Mia has Ann at 10:00 and Bo at 11:30, and both have been told. Eve has nobody.
pub fn mia_and_eve() -> (Salon, Salon) {
  (mia, eve) = (mia_alone(), works_only("Eve", :tuesday, "13:00"))
  mia.book("Ann", "10:00", 30)
  mia.book("Bo", "11:30", 30)
  wait_for_mail()
  (mia, eve)
}

// Books someone, who then offers one other time.
pub fn flexible(
  diary: Salon,
  name: Str,
  start: Str,
  minutes: Int,
  to: Str,
  asked: Amount,
) -> TestClient {
  client = joined(name.lower_ascii())
  diary.book(name, start, minutes)
  offer_times(client, [to], asked)
  client
}

// ## The usual day

// Ann has 10:00 and offers 09:00 for £5, and Bo has 11:30 and offers 12:30 for £3. Returns Mia's
// diary, Ann and Bo.
pub fn usual_day() -> (Salon, TestClient, TestClient) {
  mia = mia_alone()
  ann = flexible(mia, "Ann", "10:00", 30, "09:00", 5.00)
  bo = flexible(mia, "Bo", "11:30", 30, "12:30", 3.00)
  (mia, ann, bo)
}

// Its appointments at first, and once both have moved to fit Cy in for three hours.
pub const unmoved: List<Text> = ["Ann 10:00–10:30", "Bo 11:30–12:00"]
pub const sold: List<Text> = ["Ann 09:00–09:30", "Cy 09:30–12:30", "Bo 12:30–13:00"]

// Its histories then.
pub const made_room_for_cy: List<Text> = [
  "10:00 to 09:00, 5.00, Cy, Full body, 09:30",
  "11:30 to 12:30, 3.00, Cy, Full body, 09:30",
]

// Moves Ann to 09:00 for Cy, who cancels, and back, for nothing off. Going back helps once Di has
// 10:30–11:30 and the day runs from 08:00, since that leaves 08:00–10:00 free.
pub fn there_and_back(mia: Salon, ann: TestClient) {
  offer_times(ann, ["09:00"], 0.00)
  mia.desk.send(fitting_cy(mia, "09:30", 120))
  mia.cancel("Cy")
  mia.set_hours(Hours { shift: span("08:00", "13:00") })
  mia.book("Di", "10:30", 60)
  offer_times(ann, ["10:00"], 0.00)
  mia.accept("Ann")
}
