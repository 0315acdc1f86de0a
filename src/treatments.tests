import test_tabs { css }
import server/scenarios
import ./helpers/users { signed_in }
import ./main { play }

test "the desk keeps a price list, shortest first" with scenarios, test_tabs {
  play(() => {
    desk = signed_in("admin")
    desk.send(Server.treatments.add(Terms { name: "Full leg", minutes: 75, price: 42.50 }))
    tab = desk.open_tab("/studio")
    tab.click("Add a treatment")
    tab.type("Name", "Brows")
    tab.type("Minutes", "2")
    tab.type("Price (£)", "12")
    tab.click("Save")
    expect tab.is_visible("Enter from 5 to 480 minutes.")
    tab.type("Minutes", "15")
    tab.click("Save")
    expect tab.texts(css("tbody td:not(:last-child)"))
      == ["Brows", "15 min", "£12", "Full leg", "1 h 15 min", "£42.50"]

    tab.click("Edit Brows")
    tab.type("Price (£)", "14")
    tab.click("Save")
    tab.click("Remove Full leg")
    tab.click("Remove")
    expect tab.texts(css("tbody td:not(:last-child)")) == ["Brows", "15 min", "£14"]
  })
}
