// The studio's price list. A booking copies its treatment, so a later change here leaves it alone.
import calls { Edit, Seen }
import fields
import server/backend { Staff, Tx }
import ../share/entries { Length, Name }
import ../share/money { Amount }
import ./state { State }

pub data Terms { name: Name, minutes: Length, price: Amount }
pub data Treatment { key id: Text, terms: Terms }

pub Treatment is fields.Fields
pub Terms is fields.Fields

export query list(_: Staff, db: State) -> List<Treatment> { price_list(db) }

// Shortest first.
pub fn price_list(db: State) -> List<Treatment> {
  listed = db.treatments.all().map(row => shown(row.key(), row.value()))
  listed.sorted_by(it => (it.terms.minutes, it.terms.price.units))
}

export mutation add(_: Staff, edit db: State, edit tx: Tx, terms: Terms) {
  save(edit db, tx.new_id(), terms)
}

export mutation update(_: Staff, edit db: State, id: Text, change: Edit<Terms>) -> Terms {
  terms = change.over(find(db, id).terms)
  save(edit db, id, terms)
  terms
}

export mutation remove(_: Staff, edit db: State, seen: Seen<Treatment>) {
  seen.check_unchanged(find(db, seen.value.id))
  db.treatments.remove(seen.value.id)
}

fn find(db: State, id: Str) -> Treatment {
  shown(id, db.treatments.get(id) else fail calls.not_found("That treatment has been removed."))
}

fn shown(id: Str, saved: state.Treatment) -> Treatment {
  Treatment { id, terms: Terms { name: saved.name, minutes: saved.minutes, price: saved.price } }
}

fn save(edit db: State, id: Str, terms: Terms) {
  Terms { name, minutes, price } = terms
  db.treatments.put(id, state.Treatment { name, minutes, price })
}
