import test_tabs { css }
import server/scenarios
import ./helpers/users { invited, signed_in }
import ./main { play }

with scenarios

test "the studio's time zone decides which day it is" with test_tabs {
  play(() => {
    tab = signed_in("admin").open_tab("/studio")
    tab.type("Studio's name", "Bare & Co")
    tab.type("Time zone", "Pacific/Honolulu")
    tab.click("Save settings")
    expect tab.texts(css("h1")) == ["Bare & Co"]
    tab.click("Board")
    expect tab.texts(css("h1")) == ["Sunday 28 February"]
  })
}

test "only a manager changes the settings, and only to a real zone" with test_tabs {
  play(() => {
    (manager, (receptionist, _)) = (signed_in("admin"), invited("rae", :receptionist))
    expect not receptionist.open_tab("/studio").is_visible("Save settings")
    seen = manager.send(Server.preferences.get())
    to_euros = Server.preferences.update(Edit.of(seen, Preferences { ..seen, currency: :eur }))
    expect receptionist.send(to_euros) fails e and e.kind is :forbidden
    to_mars = Server.preferences.update(Edit.of(seen, Preferences { ..seen, zone: "Mars/Olympus" }))
    expect manager.send(to_mars) fails e and e.message == "Choose a time zone from the list."
  })
}
