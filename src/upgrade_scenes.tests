// Starts the server on data that an earlier release could have left.
import server/members
import server/rules
import server/saved_state
import server/scenarios { anonymous, checkpoint, kill, start }
import ../share/history { Line }
import ../share/money { Amount }
import ./account
import ./helpers/histories { history_of, line }
import ./helpers/salon { offer_times, salon, visit_of }
import ./helpers/samples { wednesday }
import ./helpers/upgrades { play_upgraded, upgrade }
import ./helpers/users { joined, mailed_code, signed_in }
import ./main { play_beside }
import ./reset
import ./state { database }

with scenarios

fn disable_ann_and_keep_her_offers(_name: Str) -> u8 {
  with saved_state.Store = database.open(state.store_options) {
    database.change(rules.no_caller(), (_, tx) => {
      ann = tx.members.by_name("ann@example.com") else panic("she has joined")
      members.disable(edit tx, ann.id, members.allowed_by_app(), database)
    })
  } catch e {
    panic("{e}")
  }

  0
}

test "a client who was disabled by an earlier release has no offer, even once enabled" {
  play_beside(disable_ann_and_keep_her_offers, () => {
    (mia, ann, bo) = (salon(), joined("ann"), joined("bo"))
    mia.book_legs("Ann")
    offer_times(ann, ["09:00"], 5.00)
    mia.on(wednesday).book_legs("Bo")
    offer_times(bo, ["09:00"], 5.00)
    on_screen = mia.accept_call("Ann")

    upgrade()
    expect mia.desk.send(on_screen) fails e and e.message.starts_with("Ann wasn't moved.")
    expect mia.column().offers.is_empty()
    mia.set_disabled("ann", false)
    expect visit_of(signed_in("ann")).appointment.offer is none
    expect visit_of(bo).appointment.offer is not none
  })
}

fn let_zoe_join(_name: Str) -> u8 {
  with saved_state.Store = database.open(state.store_options) {
    password = members.hash_password("a-password", database)
    database.change(rules.no_caller(), (_, tx) => {
      zoe = members.add_account(edit tx, "zoë@example.com", password, database)
      members.confirm_address(edit tx, zoe.id, zoe.name, members.allowed_by_app(), database)
    })
  } catch e {
    panic("{e}")
  }

  0
}

test "an account whose address can't be booked still signs in, and resets its password" {
  play_beside(let_zoe_join, () => {
    upgrade()
    (visitor, since) = (anonymous(), checkpoint())
    visitor.send(Server.account.sign_in("zoë@example.com", "a-password"))
    visitor.send(Server.reset.send_link("zoë@example.com"))
    visitor.send(Server.reset.set_password(mailed_code("zoë", since), "another-password"))
    visitor.send(Server.account.sign_in("zoë@example.com", "another-password"))
  })
}

// ## Before appointments had a history

fn earlier(to: Str, discount: Amount) -> Line {
  Line { ..line("10:00", to, discount), is_earlier: true }
}

test "an appointment that was saved moved or discounted starts with one earlier line" {
  saved: (Str, Amount) = each(("12:30", 7.00), ("09:00", 0.00), ("10:00", 7.00))
  play_upgraded(saved.0, saved.1, (mia, ann) => {
    expect history_of(mia, ann) == [earlier(saved.0, saved.1)]
    bo = joined("bo")
    expect history_of(mia, bo).is_empty() and visit_of(bo).appointment.asked() == 3.00
    expect visit_of(ann).appointment.usual_hours == mia.column().hours
  })
}

test "a later move follows the earlier line, and both outlast a restart" {
  play_upgraded("09:00", 5.00, (mia, ann) => {
    expect history_of(mia, ann) == [earlier("09:00", 5.00)]
    offer_times(ann, ["12:30"], 2.00)
    mia.accept("Ann")
    kill()
    start([])
    expect history_of(mia, ann) == [earlier("09:00", 5.00), line("09:00", "12:30", 2.00)]
  })
}
