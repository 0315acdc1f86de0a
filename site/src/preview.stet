// Which suggested move the desk is pointing at, so that its diary can show how it would look.
import ../../share/clock { Minute }
import ../../src/board { Column }
import ../../src/suggestions { Suggestion }

pub var pointed_at: (Text, Minute)? = none

pub fn show(booking_id: Str, start: Minute) { @pointed_at = (booking_id, start) }
pub fn hide() { @pointed_at = none }

// This is looked up afresh, so a move that's no longer suggested isn't drawn.
pub fn suggestion_in(column: Column, pointed: (Text, Minute)?) -> Suggestion? {
  all = column.offers.flat_map(tried => tried.suggestions)
  copy all.first_where(it => (it.move.booking.id, it.move.start) == pointed)
}
