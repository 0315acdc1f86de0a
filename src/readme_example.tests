// README.md's worked example, step by step.
import test_tabs { BrowserTab, css, open_tab }
import server/scenarios { checkpoint }
import ./helpers/mailbox { letters_to, once_mailed }
import ./helpers/users { mailed_code, sign_in_by_form }
import ./main { play }

with scenarios

fn book_legs(desk: BrowserTab, name: Str, email: Str, start: Str) {
  desk.click("Book with Mia")
  desk.type("Client", name)
  desk.type("Client's email", email)
  desk.type("Treatment", "Legs")
  desk.type("Minutes", "30")
  desk.type("Price (£)", "30")
  desk.type("Starts at", start)
  desk.click("Book")
}

fn join_as_ann() -> BrowserTab {
  (ann, since) = (open_tab("/", browser: "private"), checkpoint())
  ann.click("Create an account")
  ann.type("Email", "ann@example.com")
  ann.type("Name", "Ann")
  ann.type("Password", "anns-own-password")
  ann.click("Join")
  ann.type("Code", mailed_code("ann", since))
  ann.click("Join")
  ann
}

test "the worked example goes from an empty studio to an accepted move" with test_tabs {
  set_time_limit(2m)
  play(() => {
    desk = open_tab("/")
    sign_in_by_form(desk, "admin", "a-password")
    desk.click("Set up the studio")
    desk.click("Add a therapist")
    desk.type("Name", "Mia")
    desk.type("Finishes", "13:00")
    desk.click("Save")

    desk.click("Board")
    desk.click("Next week")
    desk.click("Tuesday 9 March")
    book_legs(desk, "Ann", "ann@example.com", "10:00")
    book_legs(desk, "Bo", "", "11:30")
    expect desk.texts(css(".gap span")) == ["1 h", "1 h", "1 h"]

    ann = join_as_ann()
    ann.click("Offer to move")
    ann.click("09:00")
    ann.type("Discount you'd want (£)", "5")
    ann.click("Post offer")

    since = once_mailed()
    expect desk.texts(css(".move :is(h3, .times b, .gain, .rate)"))
      == ["Ann", "+1 h", "10:00", "09:00", "£5 per hour gained"]
    desk.click(css("button", text: "Accept for £5"))
    desk.click("Move")
    expect desk.texts(css(".board-header hgroup p"))
      == ["In 8 days · 2 appointments · 1 moved, for £5 off"]
    expect desk.texts(css(".block b, .block .tag")) == ["09:00 Ann", "−£5", "11:30 Bo"]
    expect desk.texts(css(".gap.largest")) == ["Largest free stretch 2 h"]
    expect letters_to("ann", since)
      == ["Legs with Mia has moved from 10:00 to 09:00 on Tuesday 9 March, as you offered."]
    expect ann.texts(css(".visit h2, .visit .price b")) == ["09:00–09:30", "£25"]
  })
}
