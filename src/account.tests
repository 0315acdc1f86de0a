// Scenes get their users from `joined`, `signed_in` and `join_by_form`, and from people.tests.
import test_tabs { BrowserTab, css, open_tab }
import server/scenarios {
  Checkpoint, Reply, TestClient, anonymous, as_user, becomes_true, checkpoint, wait,
}
import ./main { play }
import ./people { invited }
import ./salon { salon, visit_of }

// `Server.FILE.NAME(…)` makes the call that the page would. A client's `send` sends it and returns
// the result, or fails as it would on the page. `post_call` returns the whole reply.
pub fn joined(name: Str) -> TestClient {
  if not anyone_may_join { return invited(name).0 }
  since = checkpoint()
  _ = post_join(name, none)
  as_user(name).with_login(post_join(name, mailed_code(name, since)))
}

fn post_join(name: Str, code: Text?) -> Reply {
  anonymous().post_call(Server.account.join(name, "{name}@example.com", "a-password", code))
}

// Returns the code in the newest mail to them, which starts with that or with a link that ends in
// it.
pub fn mailed_code(name: Str, since: Checkpoint) -> Text {
  expect becomes_true(20s, () => not account_mails(name, since).is_empty())
  line = Text((account_mails(name, since).last() else never).lines()[0])
  Text(line.cut('#').1 else line)
}

// This leaves out the letters about their appointments.
fn account_mails(name: Str, since: Checkpoint) -> List<Text> {
  bodies = since.outgoing_calls("MAIL {name.lower_ascii()}@example.com").map(sent => copy sent.body)
  bodies.filter(body => body.contains("If you didn't expect this email"))
}

// The settings in `play` add an admin, who is `signed_in("admin")`.
pub fn signed_in(name: Str) -> TestClient {
  signing_in = Server.account.sign_in("{name}@example.com", "a-password")
  as_user(name).with_login(anonymous().post_call(signing_in))
}

pub fn join_by_form(tab: BrowserTab, name: Str) {
  if not anyone_may_join {
    _ = invited(name)
    return sign_in_by_form(tab, name, "a-password")
  }

  tab.click("Create an account")
  tab.type("Email", "{name}@example.com")
  tab.type("Name", name)
  tab.type("Password", "a-password")
  since = checkpoint()
  tab.click("Join")
  tab.type("Code", mailed_code(name, since))
  tab.click("Join")
}

pub fn sign_in_by_form(tab: BrowserTab, name: Str, password: Str) {
  tab.type("Email", "{name}@example.com")
  tab.type("Password", password)
  tab.click("Sign in")
}

test "signing in takes the right password, which its owner can change" with scenarios, test_tabs {
  play(() => {
    (_, tab) = (joined("ann"), open_tab("/"))
    sign_in_by_form(tab, "ann", "a-wrong-one")
    expect tab.is_visible("Those details don't match an account.")
    sign_in_by_form(tab, "ann", "a-password")
    tab.visit("/account")
    tab.type("Current password", "a-password")
    tab.type("New password", "another-password")
    tab.click("Change password")
    expect tab.is_visible("Your password has been changed.")
  })
}

test "nobody joins without the code that was mailed to their address" with scenarios {
  play(() => {
    since = checkpoint()
    _ = post_join("ann", none)
    code = if anyone_may_join { mailed_code("ann", since) } else { "" }
    refusal = if anyone_may_join { "That code is wrong" } else { "You need an invitation" }
    expect post_join("bo", code).contains(refusal)
    expect anonymous().send(Server.account.sign_in("bo@example.com", "a-password")) fails _
  })
}

const unbookable = "The studio can't book under that address. Use one with no accents or unusual symbols, such as ann@example.com."

test "an address that the desk couldn't book can't join or be invited" with scenarios {
  play(() => {
    (admin, since) = (signed_in("admin"), checkpoint())
    expect anonymous()
        .send(Server.account.join("Zoë", "zoë@example.com", "a-password", none)) fails e
      and e.message == unbookable
      and e.field == "email"
    expect admin.send(Server.people.invite("Zoë", "zoë@example.com", :client)) fails e
      and e.message == unbookable
      and e.field == "email"
    wait(1m)
    expect since.outgoing_calls("MAIL").is_empty() and admin.send(Server.people.list()).size == 1
  })
}

// A browser lets the slash through, and refuses the ë with a reason of its own.
test "both forms say beside the field why an address is refused" with scenarios, test_tabs {
  play(() => {
    (address, reason) = each(("zoe/work@example.com", unbookable), ("zoë@example.com", "ë"))
    beside_field = css("div:has(> label > [name=email]) .field-error")
    office = signed_in("admin").open_tab("/people")
    office.click("Invite someone")
    office.type("Their name", "Zoë")
    office.type("Their email", address)
    office.click("Invite")
    expect office.has_text(beside_field, reason)

    tab = open_tab("/", browser: "zoe")
    tab.click("Create an account")
    tab.type("Email", address)
    tab.type("Name", "Zoë")
    tab.type("Password", "a-password")
    tab.click("Join")
    expect tab.has_text(beside_field, reason)
  })
}

test "an address with capitals joins, and sees what was booked without them" with scenarios {
  play(() => {
    salon().book_legs("Zoe")
    (visitor, since) = (anonymous(), checkpoint())
    visitor.send(Server.account.join("Zoe", "Zoe@Example.com", "a-password", none))
    joining = Server.account.join("Zoe", "Zoe@Example.com", "a-password", mailed_code("zoe", since))
    zoe = as_user("zoe").with_login(visitor.post_call(joining))
    expect visit_of(zoe).appointment.is_for("zoe@example.com")
  })
}
