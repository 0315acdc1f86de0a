// Offers that are of no more use.
import tasks
import test_tabs { css }
import server/scenarios { TestClient, wait }
import ./board
import ./helpers/salon { Salon, offer_call, offer_times, salon, visit_of }
import ./helpers/samples { at, wednesday }
import ./helpers/users { id_of, invited, joined, signed_in }
import ./main { play }
import ./people
import ./visits

with scenarios

// Offers 09:00 for £5 on each of their appointments.
fn offer_on_all(client: TestClient) {
  for listed in client.send(Server.visits.mine()).visits {
    client.send(offer_call(listed.visit, ["09:00"], 5.00))
  }
}

test "disabling a client ends all of their offers, and enabling them brings none back" {
  play(() => {
    (mia, ann) = (salon(), joined("ann"))
    days = [mia, mia.on(wednesday)]
    for day in days { day.book_legs("Ann") }
    offer_on_all(ann)
    expect days.all(day => day.best_move("Ann").gain == 180)

    on_screen = mia.accept_call("Ann")
    mia.set_disabled("ann", true)
    expect mia.desk.send(on_screen) fails e and e.message.starts_with("Ann wasn't moved.")
    expect days.all(day => day.column().offers.is_empty())
    expect mia.desk.send(Server.board.days_with_moves()).is_empty()

    mia.set_disabled("ann", false)
    expect mia.desk.send(on_screen) fails e and e.message.starts_with("Ann wasn't moved.")
    back = signed_in("ann")
    kept = back.send(Server.visits.mine()).visits.map(it => copy it.visit.appointment)
    expect kept.size == 2
    expect kept.all(it => (it.start, it.discount, it.offer) == (at("12:00"), 0.00, none))
    offer_times(back, ["09:00"], 5.00)
    expect mia.best_move("Ann").gain == 180
  })
}

test "a disabled client keeps their time and discount, and others keep their offers" {
  play(() => {
    (mia, bo, cy) = (salon(), joined("bo"), joined("cy"))
    mia.book_legs("Bo")
    offer_times(bo, ["09:00"], 5.00)
    mia.accept("Bo")
    offer_times(bo, ["16:00"], 2.00)
    mia.on(wednesday).book_legs("Cy")
    offer_on_all(cy)

    mia.set_disabled("bo", true)
    kept = mia.booking_of("Bo").appointment
    expect (kept.start, kept.discount, kept.offer) == (at("09:00"), 5.00, none)

    // Enabling someone who wasn't disabled changes nothing.
    mia.set_disabled("cy", false)
    expect mia.on(wednesday).best_move("Cy").gain == 180
  })
}

test "staff who are disabled lose their offers too, even the first manager" {
  play(() => {
    (desk, name) = (invited("max", :manager).0, each("admin", "rae"))
    mia = Salon { ..salon(), desk }
    client = if name == "admin" { signed_in(name) } else { invited(name, :receptionist).0 }
    mia.book_legs(name)
    offer_on_all(client)
    mia.set_disabled(name, true)
    expect mia.booking_of(name).appointment.offer is none
  })
}

test "a client who is disabled as they post an offer is left with none" {
  play(() => {
    simulate(only: [], () => {
      (mia, ann) = (salon(), joined("ann"))
      mia.book_legs("Ann")
      offer = offer_call(visit_of(ann), ["09:00"], 5.00)
      disable = Server.people.set_disabled(id_of(mia.desk, "ann"), true)
      replies = tasks.map_index(2, i => if i == 0 {
        mia.desk.post_call(disable)
      } else {
        ann.post_call(offer)
      })

      expect replies[0].status() == 200 and mia.booking_of("Ann").appointment.offer is none
    })
  })
}

test "removing a therapist ends the offers on their appointments, and refuses new ones" {
  play(() => {
    (mia, zoe, cy) = (salon(), salon("Zoe", wednesday), joined("cy"))
    for diary in [mia, mia.on(wednesday), zoe] { diary.book_legs("Cy") }
    before_offering = visit_of(cy)
    offer_on_all(cy)

    mia.remove_therapist()
    listed = cy.send(Server.visits.mine()).visits
    expect listed.size == 3
    for it in listed {
      is_with_mia = it.therapist == "Mia"
      expect it.visit.appointment.start == at("12:00")
      expect (it.visit.appointment.offer is none) == is_with_mia
      expect it.on_offer.is_empty() == is_with_mia and it.choices.is_empty() == is_with_mia
    }

    expect cy.send(offer_call(before_offering, ["09:00"], 5.00)) fails e
      and e.message == "This appointment can't be moved here."
  })
}

test "a removed therapist's client keeps their discount, and is told that they can't be moved"
    with test_tabs {
  play(() => {
    (mia, cy) = (salon(), joined("cy"))
    mia.book_legs("Cy")
    offer_times(cy, ["09:00"], 5.00)
    mia.accept("Cy")
    tab = cy.open_tab("/")
    tab.click("Offer to move")
    tab.click("16:00")
    tab.type("Discount you'd want (£)", "2")

    mia.remove_therapist()
    tab.click("Post offer")
    expect tab.has_text(css("dialog"), "This appointment can't be moved here.")
    tab.click("Cancel")
    wait(5s)
    expect tab.texts(css(".visit h2, .price > *, .offer > *"))
      == ["09:00–10:00", "£40", "£35", "This appointment can't be moved here."]
  })
}
