// Scenes get the first curator from `signed_in`, and everyone else from `invited` in people.tests.
import test_tabs { BrowserTab, css, open_tab }
import server/scenarios {
  Checkpoint, TestClient, anonymous, as_user, becomes_true, checkpoint, last_as_reply,
}
import ./catalog { add_core }
import ./main { play }
import ./people { id_of, invited }
import ./remarks
import ./reset

// Returns the code at the end of the link that the newest mail to them starts with.
pub fn mailed_code(name: Str, since: Checkpoint) -> Text {
  to_them: Text = "MAIL {name.lower_ascii()}@example.com"
  expect becomes_true(20s, () => not since.outgoing_calls(to_them).is_empty())
  line = copy last_as_reply(since.outgoing_calls(to_them)).body.lines()[0]
  Text(line.cut('#').1 else panic("that isn't a link with a code"))
}

// The settings in `play` add a curator, who is `signed_in("curator")`.
//
// `Server.FILE.NAME(…)` makes the call that the page would. A client's `send` sends it and returns
// the result, or fails as it would on the page. `post_call` returns the whole reply.
pub fn signed_in(name: Str) -> TestClient {
  signing_in = Server.account.sign_in("{name}@example.com", "a-password")
  as_user(name).with_login(anonymous().post_call(signing_in))
}

// For an account in a saved library, since a scene can't check a password that was hashed outside
// it.
pub fn recovered(name: Str) -> TestClient {
  since = checkpoint()
  anonymous().send(Server.reset.send_link("{name}@example.com"))
  anonymous().send(Server.reset.set_password(mailed_code(name, since), "a-password"))
  signed_in(name)
}

pub fn sign_in_by_form(tab: BrowserTab, name: Str, password: Str) {
  tab.type("Email", "{name}@example.com")
  tab.type("Password", password)
  tab.click("Sign in")
}

test "signing in takes the right password, which its owner can change" with scenarios, test_tabs {
  play(() => {
    (_, tab) = (invited("ann"), open_tab("/"))
    sign_in_by_form(tab, "ann", "a-wrong-one")
    expect tab.is_visible("Those details don't match an account.")
    sign_in_by_form(tab, "ann", "a-password")
    tab.visit("/account")
    tab.type("Current password", "a-password")
    tab.type("New password", "another-password")
    tab.click("Change password")
    expect tab.is_visible("Your password has been changed.")
  })
}

// No screen makes this call, so it's written out as it has always been sent.
test "a stranger can't join, and is told to get an invitation" with scenarios, test_tabs {
  code = each(`null`, `""`, `"k7qm-2x9d-ht4b"`)
  body = `{"name":"bo","email":"bo@example.com","password":"a-password","code":CODE}`
  play(() => {
    reply = anonymous().post("/_calls/account/join", body.replace("CODE", code))
    expect reply.status() == 403 and reply.contains("You need an invitation to join.")
    expect anonymous().send(Server.account.sign_in("bo@example.com", "a-password")) fails _
    expect open_tab("/").is_visible("New here? Ask the curator for an invitation.")
  })
}

test "the first curator can give their own name" with scenarios, test_tabs {
  play(() => {
    curator = signed_in("curator")
    tab = curator.open_tab("/account")
    tab.type("Your name", "Cleo Marsh")
    tab.click("Change name")
    expect curator.send(Server.account.my_name()) == "Cleo Marsh"
  })
}

test "nobody can change their name to match someone else's" with scenarios, test_tabs {
  play(() => {
    (curator, ann, _) = (signed_in("curator"), invited("ann"), invited("bo"))
    ash = add_core(curator, "Ash", 10, "Chalk")
    ann.send(Server.remarks.add(ash, "This can go."))
    tab = ann.open_tab("/account")
    for (name, holder) in [("Curator", "Curator"), (" curator ", "Curator"), ("BO", "bo")] {
      tab.type("Your name", name)
      tab.click("Change name")
      expect curator.send(Server.remarks.on_core(ash)).map(remark => remark.author) == ["ann"]
      expect tab.has_text(css("form"), "Someone else is already called {holder}.")
    }

    for name in ["ANN", "Ann Lee"] {
      tab.type("Your name", name)
      tab.click("Change name")
      expect curator.send(Server.remarks.on_core(ash)).map(remark => remark.author) == [Text(name)]
    }
  })
}

test "a name is taken while its owner is only invited, or has been disabled" with scenarios {
  play(() => {
    (curator, ann, _) = (signed_in("curator"), invited("Ann"), invited("Cy"))
    curator.send(Server.people.invite("Bo", "bo@example.com", :geologist))
    curator.send(Server.people.set_disabled(id_of(curator, "Cy"), true))
    name: UserName = each("Bo", "Cy")
    expect ann.send(Server.account.rename(Edit.of("Ann", name))) fails e
      and e.message == "Someone else is already called {name}."

    curator.send(Server.people.withdraw(id_of(curator, "Bo")))
    expect ann.send(Server.account.rename(Edit.of("Ann", "Bo"))) == "Bo"
  })
}

test "a name that's already shared stays, but can't be respelled" with scenarios {
  play(() => {
    (curator, namesake) = (signed_in("curator"), invited("ann"))
    curator.send(Server.people.invite("ann", "another@example.com", :geologist))
    expect namesake.send(Server.account.rename(Edit.of("ann", "ann"))) == "ann"
    expect namesake.send(Server.account.rename(Edit.of("ann", "A\u{200b}nn"))) fails e
      and e.message == "Someone else is already called ann."
    expect namesake.send(Server.account.rename(Edit.of("ann", "Ann Lee"))) == "Ann Lee"
  })
}

test "signing out ends the session" with scenarios, test_tabs {
  play(() => {
    ann = invited("ann")
    tab = ann.open_tab("/account")
    tab.click("Account menu")
    tab.click("Sign out")
    expect tab.is_visible("Sign in")
    expect ann.send(Server.account.my_name()) fails e and e.kind is :signed_out
  })
}
