// Scenes get their users from `signed_in`, and from `invited` in people.tests.
//
// `Server.FILE.NAME(…)` makes the call that the page would. A client's `send` sends it and returns
// the result, or fails as it would on the page. `post_call` returns the whole reply.
import test_tabs { BrowserTab, css, open_tab, wait }
import server/scenarios {
  Checkpoint, TestClient, anonymous, as_user, becomes_true, checkpoint, last_as_reply,
}
import ./main { play }
import ./people { invited }

// Returns the code in the newest mail to them, which starts with a link that ends in it.
pub fn mailed_code(name: Str, since: Checkpoint) -> Text {
  to_them: Text = "MAIL {name.lower_ascii()}@example.com"
  expect becomes_true(20s, () => not since.outgoing_calls(to_them).is_empty())
  line = copy last_as_reply(since.outgoing_calls(to_them)).body.lines()[0]
  Text(line.cut('#').1 else panic("a link has its code after the #"))
}

// The settings in `play` add a manager, who is `signed_in("manager")`.
pub fn signed_in(name: Str) -> TestClient {
  signing_in = Server.account.sign_in("{name}@example.com", "a-password")
  as_user(name).with_login(anonymous().post_call(signing_in))
}

pub fn sign_in_by_form(tab: BrowserTab, name: Str, password: Str) {
  tab.type("Email", "{name}@example.com")
  tab.type("Password", password)
  tab.click("Sign in")
}

test "signing in takes the right password, which its owner can change" with scenarios, test_tabs {
  play(() => {
    (_, tab) = (invited("ann"), open_tab("/"))
    sign_in_by_form(tab, "ann", "a-wrong-one")
    expect tab.is_visible("Those details don't match an account.")
    sign_in_by_form(tab, "ann", "a-password")
    tab.visit("/account")
    tab.type("Current password", "a-password")
    tab.type("New password", "another-password")
    tab.click("Change password")
    expect tab.is_visible("Your password has been changed.")
  })
}

test "a call to join is refused for want of an invitation, and gives no account" with scenarios {
  play(() => {
    for (name, code) in [("ann", none), ("bo", some(""))] {
      email = "{name}@example.com"
      expect anonymous().send(Server.account.join(name, email, "a-password", code)) fails e
        and e.message == "You need an invitation to join."
      expect anonymous().send(Server.account.sign_in(email, "a-password")) fails _
    }
  })
}

test "a newcomer is told to ask the manager, and a call to join does nothing"
    with scenarios, test_tabs {
  play(() => {
    (tab, since) = (open_tab("/"), checkpoint())
    expect tab.is_visible("New here? Ask the building manager for an invitation.")
    expect tab.texts(css(".sign-in :is(a, button)")) == ["Sign in", "Forgot your password?"]

    code = each(none, some("123456"))
    joining = Server.account.join("ann", "ann@example.com", "a-password", code)
    expect anonymous().send(joining) fails e and e.kind is :forbidden
    wait(1m)
    expect since.outgoing_calls("MAIL ann@example.com").is_empty()
    expect signed_in("manager").send(Server.people.list()).map(it => copy it.name) == ["Manager"]

    _ = invited("ann")
    expect since.outgoing_calls("MAIL ann@example.com").size == 1
    sign_in_by_form(tab, "ann", "a-password")
    expect tab.is_visible("You don't have an apartment here yet")
  })
}
