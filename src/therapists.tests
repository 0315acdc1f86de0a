import test_tabs { css }
import server/scenarios
import ../share/hours { Hours }
import ./helpers/salon { salon }
import ./helpers/samples { monday, span }
import ./helpers/users { joined, signed_in }
import ./main { play }

with scenarios

test "the desk adds a therapist, changes their week, and removes them" with test_tabs {
  play(() => {
    tab = signed_in("admin").open_tab("/studio")
    tab.click("Add a therapist")
    tab.type("Name", "Mia")
    tab.click("Save")
    expect tab.texts(css(".therapists small")) == ["Mon, Tue, Wed, Thu, Fri · 09:00–17:00"]

    tab.click("Edit Mia")
    expect tab.is_visible(
      "A day keeps its hours while it has an appointment, or if they were saved on the board."
    )
    tab.click("Mon")
    tab.click("Sat")
    tab.type("Finishes", "18:30")
    tab.click("Takes a break")
    tab.click("Save")
    expect tab.texts(css(".therapists small"))
      == ["Tue, Wed, Thu, Fri, Sat · 09:00–18:30, break 13:00–13:30"]

    tab.click("Remove Mia")
    tab.click("Remove")
    expect tab.count(css(".therapists li")) == 0
  })
}

test "hours that make no sense are explained" with test_tabs {
  play(() => {
    tab = signed_in("admin").open_tab("/studio")
    tab.click("Add a therapist")
    tab.type("Name", "Mia")
    tab.type("Finishes", "08:00")
    tab.click("Save")
    expect tab.has_text(css("dialog"), "End later than you start.")
    tab.type("Finishes", "12:00")
    tab.click("Takes a break")
    tab.click("Save")
    expect tab.has_text(css("dialog"), "Put the break inside the hours.")
  })
}

test "a client can't open the studio's screen" with test_tabs {
  play(() => {
    tab = joined("ann").open_tab("/studio")
    expect not tab.is_visible("Add a therapist") and tab.is_visible("Back to the start")
  })
}

test "a new usual week leaves a booked day's hours alone" {
  play(() => {
    mia = salon()
    mia.book("Ann", "09:00", 30)
    was = copy mia.desk.send(Server.therapists.list())[0].profile
    late = Profile { ..was, hours: Hours { shift: span("12:00", "20:00") } }
    _ = mia.desk.send(Server.therapists.update(mia.place.therapist_id, Edit.of(was, late)))
    expect mia.column().hours == was.hours and mia.on(monday).column().hours == late.hours
  })
}
