// Suggests clients as the desk types a name, which spares retyping an address.
import text_search
import server/backend { Now, Staff }
import ./access
import ./state { Place, State }

pub data KnownClient { name: Text, email: Text }

const most_suggestions = 8

// Looks among the last year's bookings and all later ones, latest first.
export query matching(staff: Staff, db: State, now: Now, typed: Text) -> List<KnownClient> {
  var found = List<KnownClient>()
  if typed.is_blank() { return found }

  a_year_ago = db.settings.today(now - 24h * 365)
  for (date, therapist_id) in db.diaries.all().from(a_year_ago).reversed().keys() {
    for _, booked in access.diary_at(db, staff, Place { date, therapist_id }).appointments {
      client = KnownClient {
        name: booked.details.client_name,
        email: booked.details.client_email else "",
      }

      if text_search.contains(client.name, typed) and not found.has(client) { found.push(client) }
      if found.size == most_suggestions { return found }
    }
  }

  found
}
