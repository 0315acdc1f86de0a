import test_tabs { css, open_tab }
import server/scenarios { anonymous, as_user, checkpoint, wait }
import ./helpers/salon { salon, visit_of }
import ./helpers/users { joined, mailed_code, post_join, sign_in_by_form, signed_in }
import ./main { play }
import ./people

test "signing in takes the right password, which its owner can change" with scenarios, test_tabs {
  play(() => {
    (_, tab) = (joined("ann"), open_tab("/"))
    sign_in_by_form(tab, "ann", "a-wrong-one")
    expect tab.is_visible("Those details don't match an account.")
    sign_in_by_form(tab, "ann", "a-password")
    tab.visit("/account")
    tab.type("Current password", "a-password")
    tab.type("New password", "another-password")
    tab.click("Change password")
    expect tab.is_visible("Your password has been changed.")
  })
}

test "nobody joins without the code that was mailed to their address" with scenarios {
  play(() => {
    since = checkpoint()
    _ = post_join("ann", none)
    code = if anyone_may_join { mailed_code("ann", since) } else { "" }
    refusal = if anyone_may_join { "That code is wrong" } else { "You need an invitation" }
    expect post_join("bo", code).contains(refusal)
    expect anonymous().send(Server.account.sign_in("bo@example.com", "a-password")) fails _
  })
}

const unbookable = "The studio can't book under that address. Use one with no accents or unusual symbols, such as ann@example.com."

test "an address that the desk couldn't book can't join or be invited" with scenarios {
  play(() => {
    (admin, since) = (signed_in("admin"), checkpoint())
    expect anonymous()
        .send(Server.account.join("Zoë", "zoë@example.com", "a-password", none)) fails e
      and e.message == unbookable
      and e.field == "email"
    expect admin.send(Server.people.invite("Zoë", "zoë@example.com", :client)) fails e
      and e.message == unbookable
      and e.field == "email"
    wait(1m)
    expect since.outgoing_calls("MAIL").is_empty() and admin.send(Server.people.list()).size == 1
  })
}

// A browser lets the slash through, and refuses the ë with a reason of its own.
test "both forms say beside the field why an address is refused" with scenarios, test_tabs {
  play(() => {
    (address, reason) = each(("zoe/work@example.com", unbookable), ("zoë@example.com", "ë"))
    beside_field = css("div:has(> label > [name=email]) .field-error")
    office = signed_in("admin").open_tab("/people")
    office.click("Invite someone")
    office.type("Their name", "Zoë")
    office.type("Their email", address)
    office.click("Invite")
    expect office.has_text(beside_field, reason)

    tab = open_tab("/", browser: "zoe")
    tab.click("Create an account")
    tab.type("Email", address)
    tab.type("Name", "Zoë")
    tab.type("Password", "a-password")
    tab.click("Join")
    expect tab.has_text(beside_field, reason)
  })
}

test "an address with capitals joins, and sees what was booked without them" with scenarios {
  play(() => {
    salon().book_legs("Zoe")
    (visitor, since) = (anonymous(), checkpoint())
    visitor.send(Server.account.join("Zoe", "Zoe@Example.com", "a-password", none))
    joining = Server.account.join("Zoe", "Zoe@Example.com", "a-password", mailed_code("zoe", since))
    zoe = as_user("zoe").with_login(visitor.post_call(joining))
    expect visit_of(zoe).appointment.is_for("zoe@example.com")
  })
}
