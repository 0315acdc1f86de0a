import calls { Seen }
import test_tabs { css, role }
import server/scenarios { becomes_true, wait }
import ../share/money { Money }
import ./helpers/days { with_offer }
import ./helpers/salon { offer_times, salon, visit_of }
import ./helpers/users { joined }
import ./main { play }
import ./visits

with scenarios

const tuesday_board = "/board?day=2027-03-02"

test "a card shows what the move gains and costs, for each time that helps" with test_tabs {
  play(() => {
    (mia, ann) = with_offer()
    offer_times(ann, ["09:00", "11:00", "13:00", "14:15", "14:30", "16:00", "16:30"], 5.00)
    for (name, minutes, price) in [
      ("Arms", 180, 90), ("Body", 240, 80), ("Legs", 200, 60), ("Spa", 300, 120),
    ] {
      mia.desk.send(Server.treatments.add(Terms { name, minutes, price: Money.units(price * 100) }))
    }

    tab = mia.desk.open_tab(tuesday_board)
    expect tab.texts(css(".move option"))
      == ["16:00 (+2 h)", "16:30 (+2 h)", "09:00 (+1 h 30 min)", "13:00 (+1 h)"]
    expect tab.texts(css(".gain, .length, .room, .rate"))
      == ["+2 h", "3 h", "5 h", "Makes room for Spa (£120)", "£2.50 per hour gained"]

    tab.type("New time for Ann", "09:00 (+1 h 30 min)")
    expect tab.texts(css(".gain, .length, .room, .rate"))
      == ["+1 h 30 min", "3 h", "4 h 30 min", "Makes room for Body (£80)", "£3.33 per hour gained"]
    expect tab.is_visible(role(:img, "Appointment 12:00–12:30, largest free stretch 09:00–12:00"))
    expect tab.is_visible(role(:img, "Appointment 09:00–09:30, largest free stretch 09:30–14:00"))
    drawn = tab.attribute(css("dd:nth-of-type(3) .free"), "style") else ""
    expect drawn.contains("left: 6.25%") and drawn.contains("width: 56.25%")

    tab.click("Times that wouldn't help")
    expect tab.texts(css(".ruled-out li"))
      == ["11:00 The largest free stretch would be no longer.", "14:15, 14:30 That overlaps Bo."]

    tab.hover(css(".move h3"))
    expect tab.texts(css(".preview span, .preview .who")) == ["4 h 30 min", "09:00 Ann"]
    expect tab.texts(css(".tag")) == ["£5"]

    tab.click("Accept for £5, and move Ann")
    expect tab.is_visible("Move Ann from 12:00 to 09:00?")
    tab.click("Move")
    expect tab.is_visible("Ann is moved from 12:00 to 09:00.")
    expect tab.texts(css(".block b")) == ["09:00 Ann", "14:00 Bo"] and tab.count(css(".move")) == 0
    expect tab.is_visible("Tomorrow · 2 appointments · 1 moved, for £5 off")
    expect tab.texts(css(".tag")) == ["−£5"]
    tab.click("Ann, 09:00–09:30")
    expect tab.is_visible("First booked for 12:00, and moved for £5 off. They pay £25.")
  })
}

test "the best move comes first, and accepting it works the others out again" with test_tabs {
  play(() => {
    ((mia, _), zoe) = (with_offer(), salon("Zoe"))
    offer_times(joined("bo"), ["09:00"], 1.00)
    for (name, start, offered, discount) in [
      ("Cy", "11:00", "09:00", 3), ("Di", "14:30", "09:00", 2),
    ] {
      zoe.book(name, start, 30)
      offer_times(joined(name), [offered], Money.units(discount * 100))
    }

    tab = mia.desk.open_tab(tuesday_board)
    expect tab.texts(css(".move h3, .gain"))
      == ["Di", "+2 h 30 min", "Cy", "+2 h", "Bo", "+1 h 30 min", "Ann", "+1 h 30 min"]
    tab.click("Accept for £2, and move Di")
    tab.click("Move")
    expect tab.texts(css(".move h3")) == ["Bo", "Ann"]
    expect tab.texts(css(".unhelpful small, .unhelpful .ruled-out li"))
      == ["11:00 with Zoe, for £3 off", "09:00 That overlaps Di."]
  })
}

test "a discount that goes up while the desk is deciding isn't accepted unseen" with test_tabs {
  play(() => {
    (mia, ann) = with_offer()
    tab = mia.desk.open_tab(tuesday_board)
    tab.click("Accept for £5, and move Ann")
    offer_times(ann, ["09:00"], 20.00)
    wait(5s)
    tab.click("Move")
    expect visit_of(ann).appointment.discount == 0.00
    expect tab.has_text(css("body"), "changed") and tab.is_visible("Accept for £20, and move Ann")
  })
}

test "a withdrawal that overtakes Accept is explained to the desk" with test_tabs {
  play(() => {
    (mia, ann) = with_offer()
    tab = mia.desk.open_tab(tuesday_board)
    tab.click("Accept for £5, and move Ann")
    tab.set_network(:late_request(2s))
    tab.click("Move")
    ann.send(Server.visits.withdraw(Seen.of(visit_of(ann))))
    expect becomes_true(10s, () => tab.has_text(css("body"), "Ann wasn't moved."))
  })
}

test "the desk ends an offer for a client who rings" with test_tabs {
  play(() => {
    (mia, ann) = with_offer()
    tab = mia.desk.open_tab(tuesday_board)
    tab.click("Ann, 12:00–12:30")
    expect tab.has_text(css(".note"), "Would move for £5 off, to 09:00.")
    tab.click("End it now")
    expect visit_of(ann).appointment.offer is none and tab.count(css(".move, .note")) == 0
  })
}

test "an offer that has run out leaves the board" with test_tabs {
  play(() => {
    (mia, _) = with_offer()
    wait(23h)
    tab = mia.desk.open_tab("/board")
    expect tab.count(css(".block")) == 2
      and tab.count(css(".flexible, .move, .unhelpful, .count")) == 0
  })
}
