// "Fit someone in", as the desk uses it.
import test_tabs { BrowserTab, css, open_blank_tab }
import server/scenarios { TestClient, move_clock, wait }
import ../share/appointment { Details }
import ./helpers/days { sold, unmoved, usual_day, works_only }
import ./helpers/mailbox { once_mailed, wait_for_mail }
import ./helpers/salon { Salon, offer_call, offer_times, salon, visit_of, wait_until }
import ./helpers/samples { details_for }
import ./helpers/users { sign_in_by_form }
import ./main { play }
import ./treatments { Terms }

with scenarios

// Searches from the board, for £95.
fn searching(mia: Salon, minutes: Int, board_day: Str = "2027-03-02") -> BrowserTab {
  tab = mia.desk.open_tab("/board?day={board_day}")
  search_from_board(tab, minutes)
  tab
}

fn search_from_board(tab: BrowserTab, minutes: Int) {
  tab.click("Fit someone in")
  tab.type("Treatment", "Full body")
  tab.type("Minutes", "{minutes}")
  tab.type("Price (£)", "95")
  tab.click("Find times")
}

// Who moves, and what that costs, for each way that's showing.
fn ways_on(tab: BrowserTab) -> List<Text> { tab.texts(css(".way .steps li, .way .cost")) }

// Whether the "Now" or "After" bar has a part of this kind here, in percent of the shift.
fn is_drawn(tab: BrowserTab, bar: Int, kind: Str, left: Str, width: Str) -> Bool {
  placed = "[style*='left: {left}%'][style*='width: {width}%']"
  tab.count(css(".way dd:nth-of-type({bar}) .{kind}{placed}")) == 1
}

const bos_move = "Bo moves from 11:30 to 12:30, for £3 off."
const anns_move = "Ann moves from 10:00 to 09:00, for £5 off."
const mias_starts = "Start with Mia on Tuesday 2 March"

test "a search starts on the board's day, at any time, with any therapist" with test_tabs {
  play(() => {
    (mia, _, _) = usual_day()
    mia.desk.send(Server.treatments.add(Terms { name: "Full body", minutes: 120, price: 95.00 }))
    tab = searching(mia, 120)
    tab.type("Last day", "2027-03-09")
    tab.click("Back to the board")
    tab.click("Fit someone in")
    fields = ["Minutes", "First day", "Last day", "Earliest start", "Latest start", "Therapist"]
    expect fields.map(it => tab.value(it)) == ["", "2027-03-02", "2027-03-02", "", "", ""]
    expect not tab.screen().contains("You had typed")

    tab.type("Treatment", "Full")
    tab.click(css("[role=option]"))
    expect (tab.value("Minutes"), tab.value("Price (£)")) == ("120", "95.00")
  })
}

test "a group shows its first start, and the desk can pick another" with test_tabs {
  play(() => {
    tab = searching(usual_day().0, 120)
    expect tab.is_focused(css("h2", text: "5 starts"))
    expect tab.texts(css(".way option"))
      == ["10:30 (£3)", "09:30 (£5)", "09:45 (£8)", "10:00 (£8)", "10:15 (£8)"]
    expect ways_on(tab) == [bos_move, "Costs £3, which leaves £92 of £95."]
    expect is_drawn(tab, 1, "booked", "25", "12.5") and is_drawn(tab, 1, "moving", "62.5", "12.5")
    expect is_drawn(tab, 2, "booked", "25", "12.5") and is_drawn(tab, 2, "moving", "87.5", "12.5")
    expect is_drawn(tab, 2, "caller", "37.5", "50") and tab.count(css(".day-bar > div")) == 5

    tab.type(mias_starts, "10:00 (£8)")
    expect ways_on(tab) == [anns_move, bos_move, "Costs £8, which leaves £87 of £95."]
    expect is_drawn(tab, 2, "moving", "0", "12.5") and is_drawn(tab, 2, "caller", "25", "50")
    expect tab.attribute(css(".way dd:last-of-type .day-bar"), "aria-label")
      == "The caller has 10:00–12:00. Also booked 09:00–09:30, 12:30–13:00"
  })
}

test "the list follows the days, times and therapist that are asked for" with test_tabs {
  play(() => {
    ((mia, _, _), _) = (usual_day(), works_only("Zoe", :wednesday, "11:00"))
    tab = searching(mia, 120)
    tab.type("Last day", "2027-03-03")
    expect ways_on(tab).is_empty()
    tab.click("Find times")
    expect tab.texts(css(".way header div > *, .way b.start"))
      == ["Wednesday 3 March", "with Zoe", "09:00", "Tuesday 2 March", "with Mia"]
    expect ways_on(tab)[..2] == ["Nobody moves.", "Costs £0, which leaves £95 of £95."]

    tab.type("Therapist", "Mia")
    tab.type("Earliest start", "09:45")
    tab.type("Latest start", "10:00")
    tab.click("Find times")
    expect tab.texts(css(".way option")) == ["09:45 (£8)", "10:00 (£8)"]

    tab.type("Price (£)", "2.99")
    tab.click("Find times")
    expect tab.is_visible("There's no way to fit them in") and ways_on(tab).is_empty()
  })
}

test "a search that's refused has the reason beside its field" with test_tabs {
  play(() => {
    tab = searching(usual_day().0, 120)
    tab.type("First day", "2027-02-28")
    tab.type("Last day", "2027-03-14")
    tab.type("Earliest start", "11:00")
    tab.type("Latest start", "10:00")
    tab.click("Find times")
    expect tab.texts(css("label:has(+ .field-error), label + .field-error")) == [
      "First day",
      "That day has already passed.",
      "Last day",
      "Search 14 days at most.",
      "Latest start",
      "This can't be before the earliest start.",
    ]

    expect ways_on(tab).is_empty()
  })
}

test "a client can't open the search" with test_tabs {
  play(() => {
    tab = usual_day().1.open_tab("/board/fit-in/2027-03-02")
    expect tab.is_visible("Back to the start") and not tab.is_visible("Find times")
  })
}

// ## Booking

fn choose_for_cy(tab: BrowserTab, start: Str) {
  tab.click("Choose {start} with Mia on Tuesday 2 March")
  tab.type("Client", "Cy")
  tab.type("Client's email", "Cy@example.com")
}

test "the desk picks a way and confirms once, and the board then shows that day" with test_tabs {
  play(() => {
    (mia, _, _) = usual_day()
    tab = searching(mia, 120, board_day: "2027-03-01")
    tab.type("Last day", "2027-03-03")
    tab.click("Find times")
    tab.type(mias_starts, "10:15 (£8)")
    choose_for_cy(tab, "10:15")
    expect tab.texts(css("dialog :is(hgroup > *, .steps li, .cost)")) == [
      "10:15–12:15 with Mia",
      "Full body on Tuesday 2 March",
      anns_move,
      bos_move,
      "Costs £8, which leaves £87 of £95.",
    ]

    tab.double_click("Move and book")
    wait(2s)
    expect tab.texts(css(".board-header hgroup > *"))
      == ["Tuesday 2 March", "Tomorrow · 3 appointments · 2 moved, for £8 off"]
    expect not tab.screen().contains("You had typed")
    expect tab.texts(css(".block b")) == ["09:00 Ann", "10:15 Cy", "12:30 Bo"]
    expect mia.booking_of("Cy").appointment.details
      == Details { ..details_for("Cy", 120), treatment: "Full body", price: 95.00 }
  })
}

test "the caller is booked at the price that was searched for, however it's written"
    with test_tabs {
  play(() => {
    ((mia, _, _), (language, price)) = (usual_day(), each(("en-GB", "1,234.50"), ("de", "1234,50")))
    tab = open_blank_tab()
    tab.set_language(language)
    tab.visit("/board?day=2027-03-02")
    sign_in_by_form(tab, "admin", "a-password")
    search_from_board(tab, 180)
    tab.type("Price (£)", price)
    tab.click("Find times")
    choose_for_cy(tab, "09:30")
    tab.click("Move and book")
    expect mia.booking_of("Cy").appointment.details.price == 1234.50
  })
}

test "a way needs a name, but no address" with test_tabs {
  play(() => {
    (mia, _, _) = usual_day()
    tab = searching(mia, 180)
    tab.click("Choose 09:30 with Mia on Tuesday 2 March")
    tab.type("Client", each("", " "))
    tab.click("Move and book")
    expect tab.count(css("dialog .field-error")) == 1 and mia.lines() == unmoved
    tab.type("Client", "Cy")
    tab.click("Move and book")
    expect mia.lines() == sold and mia.booking_of("Cy").appointment.details.client_email is none
  })
}

test "a refusal says why and brings a fresh list, and what was typed is kept" with test_tabs {
  play(() => {
    (mia, _, bo) = usual_day()
    tab = searching(mia, 180)
    choose_for_cy(tab, "09:30")
    offer_times(bo, ["12:30"], 4.00)
    wait(10s)
    tab.click("Move and book")
    expect tab.texts(css("dialog .alert"))
      == ["Nobody was moved or booked. Bo now asks for £4 off."]
    expect not tab.is_visible("Move and book")
    tab.click("See the fresh list")
    expect not tab.screen().contains("You had typed")
    expect ways_on(tab)[2] == "Costs £9, which leaves £86 of £95." and mia.lines() == unmoved
    expect (tab.value("Treatment"), tab.value("Minutes")) == ("Full body", "180")

    tab.click("Choose 09:30 with Mia on Tuesday 2 March")
    expect (tab.value("Client"), tab.value("Client's email")) == ("Cy", "Cy@example.com")
    tab.click("Move and book")
    expect mia.lines() == sold and mia.booking_of("Bo").appointment.discount == 4.00
  })
}

test "a way that has become too late is refused, and no longer listed" with test_tabs {
  play(() => {
    (mia, _, _) = usual_day()
    wait_until(10h + 25m)
    tab = searching(mia, 120)
    choose_for_cy(tab, "10:30")
    wait_until(10h + 30m)
    tab.click("Move and book")
    expect tab.texts(css(".alert"))
      == ["Nobody was moved or booked. Bo wasn't moved. That's less than an hour's notice."]
    tab.click("See the fresh list")
    expect tab.is_visible("There's no way to fit them in") and mia.lines() == unmoved
  })
}

test "a way is refused once its therapist has been removed" with test_tabs {
  play(() => {
    (mia, _, _) = usual_day()
    tab = searching(mia, 180)
    choose_for_cy(tab, "09:30")
    mia.remove_therapist()
    tab.click("Move and book")
    expect tab.texts(css("dialog .alert"))
      == ["Nobody was moved or booked. That therapist no longer works here."]
    tab.click("See the fresh list")
    expect tab.is_visible("There's no way to fit them in") and mia.lines() == unmoved
  })
}

test "a way whose reply is lost is booked once, and isn't reported as refused" with test_tabs {
  play(() => {
    (mia, _, _) = usual_day()
    tab = searching(mia, 180)
    choose_for_cy(tab, "09:30")
    tab.set_network(:lost_reply(1))
    tab.click("Move and book")
    wait(30s)
    expect tab.texts(css("h1")) == ["Tuesday 2 March"] and mia.lines() == sold
  })
}

// ## What's kept of a caller

fn caller_fields(tab: BrowserTab) -> (Text, Text) {
  (tab.value("Client"), tab.value("Client's email"))
}

test "a caller who isn't booked leaves nothing for the next one" with test_tabs {
  play(() => {
    (mia, _, _) = usual_day()
    tab = searching(mia, 120)
    choose_for_cy(tab, "10:30")
    tab.click("Cancel")
    tab.click("Choose 10:30 with Mia on Tuesday 2 March")
    expect caller_fields(tab) == ("", "")
    tab.type("Client", "Cy")
    tab.type("Client's email", "cy@example.com")
    tab.press("escape")

    tab.type("Treatment", "Brows")
    tab.type("Minutes", "30")
    tab.type("Price (£)", "20")
    tab.click("Find times")
    tab.click("Choose 09:00 with Mia on Tuesday 2 March")
    expect caller_fields(tab) == ("", "")
    since = once_mailed()
    tab.type("Client", "Di")
    tab.click("Book")
    wait_for_mail()
    expect mia.lines() == ["Di 09:00–09:30"] + unmoved and since.outgoing_calls("MAIL").is_empty()
  })
}

test "a new search forgets the caller that a refusal kept" with test_tabs {
  play(() => {
    (mia, _, bo) = usual_day()
    tab = searching(mia, 180)
    choose_for_cy(tab, "09:30")
    offer_times(bo, ["12:30"], 4.00)
    tab.click("Move and book")
    tab.click("See the fresh list")
    tab.click("Find times")
    tab.click("Choose 09:30 with Mia on Tuesday 2 March")
    expect caller_fields(tab) == ("", "")
  })
}

type Leaving = cancel | escape | refusal | refusal_and_escape
type Meanwhile = nothing | search | unfinished_search | another_dialog | board

const full_morning = "Choose 09:30 with Mia on Tuesday 2 March"

fn leave_dialog(tab: BrowserTab, bo: TestClient, leaving: Leaving) {
  if leaving is :refusal | :refusal_and_escape {
    offer_times(bo, ["12:30"], visit_of(bo).appointment.asked() + 1.00)
    tab.click("Move and book")
  }

  match leaving {
    :cancel => tab.click("Cancel")
    :refusal => tab.click("See the fresh list")
    :escape | :refusal_and_escape => tab.press("escape")
  }
}

fn do_meanwhile(tab: BrowserTab, meanwhile: Meanwhile) {
  match meanwhile {
    :nothing => {}
    :search => tab.press_in("Minutes", "enter")
    :unfinished_search => {
      tab.type("Minutes", "")
      tab.click("Find times")
      tab.type("Minutes", "180")
    }
    :another_dialog => {
      tab.click(full_morning)
      tab.click("Cancel")
    }
    :board => {
      tab.click("Back to the board")
      search_from_board(tab, 180)
    }
  }
}

test "a dialog starts blank, unless it's the first from a refusal's fresh list" with test_tabs {
  set_time_limit(3m)
  play(() => {
    ((mia, _, bo), leaving) = (usual_day(), each(Leaving.all))
    tab = searching(mia, 180)
    for meanwhile in Meanwhile.all {
      choose_for_cy(tab, "09:30")
      leave_dialog(tab, bo, leaving)
      do_meanwhile(tab, meanwhile)
      tab.click(full_morning)
      is_kept = leaving is :refusal | :refusal_and_escape and meanwhile is :nothing
      expect caller_fields(tab) == if is_kept { ("Cy", "Cy@example.com") } else { ("", "") }
      tab.click("Cancel")
    }
  })
}

test "the board's own dialog starts blank too" with test_tabs {
  play(() => {
    tab = salon().desk.open_tab("/board?day=2027-03-02")
    tab.click("Book with Mia")
    tab.type("Client", "Cy")
    tab.type("Client's email", "cy@example.com")
    if each(true, false) { tab.click("Cancel") } else { tab.press("escape") }
    tab.click("Book with Mia")
    expect caller_fields(tab) == ("", "")
  })
}

// ## A try that may have been saved

const tuesdays_board = "Check the board for Tuesday 2 March"

type Connection = working | losing_replies | losing_requests | offline

// Presses "Move and book" on a connection that stays like this for a minute.
fn press_on(tab: BrowserTab, connection: Connection, then_escape: Bool = false) {
  match connection {
    :working => {}
    :losing_replies => tab.set_network(:lost_reply(20), optional: true)
    :losing_requests => tab.set_network(:lost_request(20), optional: true)
    :offline => tab.set_network(:offline)
  }

  tab.click("Move and book")
  if then_escape { tab.press("escape") }
  wait(60s)
  tab.set_network(:ok)
  wait(10s)
}

fn expect_doubt(tab: BrowserTab) {
  shown = tab.screen()
  expect not ["Nobody was", "wasn't moved", "fresh list", "Nothing was"].any(
    it => shown.contains(it)
  )
  expect shown.contains("may already be booked") and tab.is_visible(tuesdays_board)
}

test "a changed press after a lost reply offers the board, and denies nothing" with test_tabs {
  play(() => {
    (mia, _, _) = usual_day()
    tab = searching(mia, 180)
    tab.click(full_morning)
    tab.type("Client", "Cy")
    press_on(tab, :losing_replies)
    tab.type("Client's email", "cy@example.com")
    for _ in 0..2 {
      tab.click("Move and book")
      expect_doubt(tab)
    }

    tab.click(tuesdays_board)
    expect tab.texts(css(".board-header hgroup > *"))
      == ["Tuesday 2 March", "Tomorrow · 3 appointments · 2 moved, for £8 off"]
    expect tab.texts(css(".block b")) == ["09:00 Ann", "09:30 Cy", "12:30 Bo"]
    expect not tab.screen().contains("You had typed")
  })
}

type Step = press(Connection) | press_and_escape | change_name | reopen | raise_offer | next_day
type Steps = List<Step> where it.size <= 6

fn take_step(tab: BrowserTab, bo: TestClient, step: Step) {
  match step {
    :press(connection) => press_on(tab, connection)
    :press_and_escape => {
      // Escape does nothing while a try is on its way.
      press_on(tab, :losing_replies, then_escape: true)
      if tab.count(css("dialog")) == 0 and tab.is_visible(full_morning) {
        choose_for_cy(tab, "09:30")
      }
    }
    :change_name => tab.type("Client", if tab.value("Client") == "Cy" { "Cyd" } else { "Cy" })
    :reopen => {
      tab.click("Cancel")
      choose_for_cy(tab, "09:30")
    }
    :raise_offer => _ = bo.post_call(offer_call(visit_of(bo), ["12:30"], 4.00))
    :next_day => move_clock(24h)
  }
}

// Compares what the desk is told with the diary, until the dialog has no more to press.
fn check_steps(steps: [Step]) {
  (mia, _, bo) = usual_day()
  tab = searching(mia, 180)
  choose_for_cy(tab, "09:30")
  for step in steps {
    take_step(tab, bo, step)
    is_booked = mia.lines() != unmoved
    if tab.texts(css("h1")) == ["Tuesday 2 March"] {
      expect is_booked
      return
    }

    if is_booked { expect_doubt(tab) }
    if tab.is_visible("See the fresh list") { return }
  }
}

test "the desk is never told that nobody was booked when someone was" (steps: Steps)
    with test_tabs {
  set_time_limit(2m)
  play(() => check_steps(steps))
}

// Drawn steps seldom have a lost reply and then two more presses.
test "nor is it told so after a lost reply, whatever it then does" with test_tabs {
  set_time_limit(2m)
  play(() => {
    lost = Step.press(:losing_replies)
    first: List<Step> = each(
      [lost, :change_name],
      [lost, :reopen, :change_name],
      [lost, :next_day],
      [:press_and_escape],
    )
    last = Step.press(each(Connection.all))
    check_steps(first + [:press(:working), last, last])
  })
}

test "pressing again with nothing changed books once, whether or not the first try arrived"
    with test_tabs {
  play(() => {
    (mia, _, _) = usual_day()
    tab = searching(mia, 180)
    choose_for_cy(tab, "09:30")
    press_on(tab, each(Connection.losing_replies, :losing_requests))
    expect_doubt(tab)
    tab.click("Move and book")
    expect tab.texts(css("h1")) == ["Tuesday 2 March"] and mia.lines() == sold
  })
}

test "a press while offline saves nothing, and works once the desk is back" with test_tabs {
  play(() => {
    (mia, _, _) = usual_day()
    tab = searching(mia, 180)
    choose_for_cy(tab, "09:30")
    press_on(tab, :offline)
    expect tab.is_visible("The server can't be reached. Please try again.")
    expect not tab.screen().contains("may already be booked") and mia.lines() == unmoved
    tab.click("Move and book")
    expect mia.lines() == sold
  })
}

test "a try that can't have been saved leaves no doubt, and nor does a new search" with test_tabs {
  play(() => {
    ((mia, _, bo), connection) = (usual_day(), each(Connection.offline, :losing_requests))
    tab = searching(mia, 180)
    choose_for_cy(tab, "09:30")
    press_on(tab, connection)
    if connection is :losing_requests {
      tab.click("Cancel")
      tab.click("Find times")
      choose_for_cy(tab, "09:30")
      tab.type("Client", "Di")
    }

    offer_times(bo, ["12:30"], 4.00)
    tab.click("Move and book")
    expect tab.texts(css("dialog .alert"))
      == ["Nobody was moved or booked. Bo now asks for £4 off."]
  })
}
