// An appointment's history, as the desk and its client read it.
import test_tabs { BrowserTab, css }
import server/scenarios { TestClient, wait }
import ../share/appointment { Details }
import ./helpers/callers { fitting_cy }
import ./helpers/days { there_and_back, usual_day }
import ./helpers/salon { Salon, offer_times }
import ./helpers/upgrades { play_upgraded }
import ./main { play }

with scenarios

fn opened(mia: Salon, name: Str) -> BrowserTab {
  tab = mia.desk.open_tab("/board?day=2027-03-02")
  tab.click("{name}, {mia.booking_of(name).appointment.span().text()}")
  tab
}

// Closes the tab. None means that it had no list.
fn lines_on(tab: BrowserTab) -> List<Text>? {
  lines = if tab.count(css(".history")) > 0 { some(tab.texts(css(".history li"))) } else { none }
  tab.close()
  lines
}

// The lines on the board, which have to be the ones on the client's page.
fn in_both(mia: Salon, name: Str, client: TestClient) -> List<Text>? {
  lines = lines_on(opened(mia, name))
  expect lines_on(client.open_tab("/")) == lines
  lines
}

const anns_first = "10:00 to 09:00 £5 off"
const anns_second = "09:00 to 12:30 £2 off"

test "the desk and the client see each move, with the first time and the totals" with test_tabs {
  play(() => {
    (mia, ann, bo) = usual_day()
    expect in_both(mia, "Ann", ann) is none and in_both(mia, "Bo", bo) is none
    mia.accept("Ann")
    expect in_both(mia, "Ann", ann) == [anns_first] and in_both(mia, "Bo", bo) is none

    offer_times(ann, ["12:30"], 2.00)
    mia.accept("Ann")
    expect in_both(mia, "Ann", ann) == [anns_first, anns_second]
    expect opened(mia, "Ann")
      .is_visible("First booked for 10:00, and moved for £7 off. They pay £23.")
    expect ann.open_tab("/").texts(css(".price > *, .moved"))
      == ["£30", "£23", "First booked for 10:00. You get £7 off for moving."]
  })
}

test "a client still sees the moves once their appointment is over" with test_tabs {
  play(() => {
    (mia, ann, bo) = usual_day()
    mia.accept("Ann")
    wait(30h)
    expect ann.open_tab("/").texts(css(".earlier .history li")) == [anns_first]
    expect lines_on(bo.open_tab("/")) is none
  })
}

test "a move for nothing off is listed" with test_tabs {
  play(() => {
    (mia, _, bo) = usual_day()
    offer_times(bo, ["12:30"], 0.00)
    mia.accept("Bo")
    expect in_both(mia, "Bo", bo) == ["11:30 to 12:30 Nothing off"]
    expect bo.open_tab("/").texts(css(".price > *")) == ["£30"]
  })
}

test "the desk sees whom a move made room for, and the client doesn't" with test_tabs {
  play(() => {
    (mia, ann, _) = usual_day()
    mia.desk.send(fitting_cy(mia, "09:30", 180))
    expect lines_on(opened(mia, "Cy")) is none
    for step in 0..3 {
      if step == 1 {
        mia.correct("Cy", was => Details { ..was, client_name: "Cyd" })
      }

      if step == 2 { mia.cancel("Cyd") }
      expect lines_on(opened(mia, "Ann")) == ["{anns_first} Made room for Cy's Full body at 09:30"]
      expect lines_on(opened(mia, "Bo"))
        == ["11:30 to 12:30 £3 off Made room for Cy's Full body at 09:30"]
    }

    tab = ann.open_tab("/")
    expect not tab.received_text().contains("Full body") and lines_on(tab) == [anns_first]
  })
}

test "an appointment that's back at its first time lists both moves" with test_tabs {
  play(() => {
    (mia, ann, _) = usual_day()
    there_and_back(mia, ann)
    (out, back) = ("10:00 to 09:00 Nothing off", "09:00 to 10:00 Nothing off")
    expect lines_on(opened(mia, "Ann")) == ["{out} Made room for Cy's Full body at 09:30", back]
    expect lines_on(ann.open_tab("/")) == [out, back]
  })
}

// The line under the day's heading, and each block's tag.
fn heading_and_tags(mia: Salon) -> List<Text> {
  mia.desk.open_tab("/board?day=2027-03-02").texts(css(".board-header hgroup p, .block .tag.moved"))
}

test "the board tags and counts a move for nothing off" with test_tabs {
  play(() => {
    (mia, ann, _) = usual_day()
    offer_times(ann, ["09:00"], 0.00)
    mia.accept("Ann")
    expect heading_and_tags(mia) == ["Tomorrow · 2 appointments · 1 moved, for £0 off", "−£0"]
  })
}

test "the board neither tags nor counts one that has come back for nothing" with test_tabs {
  play(() => {
    (mia, ann, _) = usual_day()
    there_and_back(mia, ann)
    expect heading_and_tags(mia) == ["Tomorrow · 3 appointments"]
    expect lines_on(opened(mia, "Ann"))?.size == 2
  })
}

test "what was earned before lines were kept is marked as earlier" with test_tabs {
  play_upgraded("09:00", 5.00, (mia, ann) => {
    offer_times(ann, ["12:30"], 2.00)
    mia.accept("Ann")
    expect in_both(mia, "Ann", ann) == ["10:00 to 09:00 Earlier £5 off", anns_second]
    expect lines_on(opened(mia, "Bo")) is none
  })
}
