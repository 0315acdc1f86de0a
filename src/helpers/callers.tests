// Searching for a caller, and fitting them in.
import calls { ExportCall }
import time
import ../../share/appointment { Details }
import ../../share/way { Way }
import ../fitting { Wish }
import ../way_booking
import ./salon { Salon }
import ./samples { at, details_for, tuesday }

pub fn wish_for(minutes: Int) -> Wish {
  Wish { treatment: "Full body", minutes, price: 95.00, first_day: tuesday, last_day: tuesday }
}

pub fn starting(wish: Wish, earliest: Str, latest: Str) -> Wish {
  Wish { ..wish, earliest: time.TimeOfDay.parse(earliest), latest: time.TimeOfDay.parse(latest) }
}

pub fn cy_for(minutes: Int) -> Details {
  Details { ..details_for("Cy", minutes), treatment: "Full body", price: 95.00 }
}

pub fn way_at(diary: Salon, start: Str, minutes: Int) -> Way {
  found = diary.desk.send(Server.fitting.search(wish_for(minutes)))
  ways = found.filter(it => it.place == diary.place).flat_map(it => it.ways)
  ways.first_where(it => it.span.start == at(start)) else panic("not listed")
}

// The call that books Cy by the way that's listed now.
pub fn fitting_cy(diary: Salon, start: Str, minutes: Int) -> ExportCall<()> {
  Server.way_booking.book(diary.place, way_at(diary, start, minutes), cy_for(minutes))
}
