// Scenes get their users from `joined` and `signed_in`, and from people.tests.
import test_tabs { BrowserTab, css, open_tab }
import server/scenarios {
  Checkpoint, TestClient, anonymous, as_user, becomes_true, checkpoint, consistently, last_as_reply,
}
import ./main { play }
import ./people { invited }

// `Server.FILE.NAME(…)` makes the call that the page would. A client's `send` sends it and returns
// the result, or fails as it would on the page. `post_call` returns the whole reply.
pub fn joined(name: Str) -> TestClient { invited(name).0 }

// Returns the code in the newest mail to them, which starts with a link that ends in it.
pub fn mailed_code(name: Str, since: Checkpoint) -> Text {
  to_them: Text = "MAIL {name.lower_ascii()}@example.com"
  expect becomes_true(20s, () => not since.outgoing_calls(to_them).is_empty())
  line = copy last_as_reply(since.outgoing_calls(to_them)).body.lines()[0]
  Text(line.cut('#').1 else panic("it has no link"))
}

// The settings in `play` add an admin, who is `signed_in("admin")`.
pub fn signed_in(name: Str) -> TestClient {
  signing_in = Server.account.sign_in("{name}@example.com", "a-password")
  as_user(name).with_login(anonymous().post_call(signing_in))
}

pub fn sign_in_by_form(tab: BrowserTab, name: Str, password: Str) {
  tab.type("Email", "{name}@example.com")
  tab.type("Password", password)
  tab.click("Sign in")
}

test "signing in takes the right password, which its owner can change" with scenarios, test_tabs {
  play(() => {
    (_, tab) = (joined("ann"), open_tab("/"))
    sign_in_by_form(tab, "ann", "a-wrong-one")
    expect tab.is_visible("Those details don't match an account.")
    sign_in_by_form(tab, "ann", "a-password")
    tab.visit("/account")
    tab.type("Current password", "a-password")
    tab.type("New password", "another-password")
    tab.click("Change password")
    expect tab.is_visible("Your password has been changed.")
  })
}

test "a visitor isn't offered an account" with scenarios, test_tabs {
  play(() => {
    tab = open_tab("/")
    expect tab.texts(css("button")) == ["Sign in"]
    expect tab.texts(css("a")) == ["Forgot your password?"]
  })
}

test "a request to join is refused, sends no mail and adds nobody" with scenarios {
  play(() => {
    (master, since) = (signed_in("admin"), checkpoint())
    joining = `{"name":"Elif","email":"stranger@example.com","password":"a-password","code":null}`
    reply = anonymous().post("/_calls/account/join", joining)

    // There's no such call.
    expect reply.status() == 400 and reply.text_at("kind") == "out_of_date"
    expect consistently(1m, () => since.outgoing_calls("MAIL").is_empty())
    expect master.send(Server.people.list()).map(it => it.name) == ["Head master"]

    // Someone who is invited still gets their link, chooses a password and signs in.
    expect invited("Elif").0.send(Server.account.me()).name == "Elif"
  })
}

test "an apprentice sees their name, and is told to ask a master" with scenarios, test_tabs {
  play(() => {
    (_, tab) = (invited("elif", name: "Elif Şahin"), open_tab("/"))
    sign_in_by_form(tab, "elif", "a-password")
    expect tab.is_visible("Kolay gelsin, Elif Şahin")
    tab.click("Account")
    expect tab.texts(css(".card.stack p"))
      == ["Your name is Elif Şahin.", "Ask a master if it should be changed."]
    expect not tab.is_visible("Change name")
  })
}

test "a master changes their own name, to one that's free" with scenarios, test_tabs {
  play(() => {
    tab = invited("usta", :master).0.open_tab("/account")
    tab.type("Your name", "head master")
    tab.click("Change name")
    expect tab.is_visible("That name is taken.")
    tab.type("Your name", "Ayşe Usta")
    tab.click("Change name")
    expect tab.texts(css(".own-name")) == ["Ayşe Usta"]
  })
}
