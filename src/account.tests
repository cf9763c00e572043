import test_tabs { css, open_tab }
import server/scenarios { anonymous, checkpoint, consistently }
import ./helpers/accounts { invited, joined, signed_in }
import ./helpers/screens { sign_in_by_form }
import ./main { play }
import ./people

test "signing in takes the right password, which its owner can change" with scenarios, test_tabs {
  play(() => {
    (_, tab) = (joined("ann"), open_tab("/"))
    sign_in_by_form(tab, "ann", "a-wrong-one")
    expect tab.is_visible("Those details don't match an account.")
    sign_in_by_form(tab, "ann", "a-password")
    tab.visit("/account")
    tab.type("Current password", "a-password")
    tab.type("New password", "another-password")
    tab.click("Change password")
    expect tab.is_visible("Your password has been changed.")
  })
}

test "a visitor isn't offered an account" with scenarios, test_tabs {
  play(() => {
    tab = open_tab("/")
    expect tab.texts(css("button")) == ["Sign in"]
    expect tab.texts(css("a")) == ["Forgot your password?"]
  })
}

test "a request to join is refused, sends no mail and adds nobody" with scenarios {
  play(() => {
    (master, since) = (signed_in("admin"), checkpoint())
    joining = `{"name":"Elif","email":"stranger@example.com","password":"a-password","code":null}`
    reply = anonymous().post("/_calls/account/join", joining)

    // There's no such call.
    expect reply.status() == 400 and reply.text_at("kind") == "out_of_date"
    expect consistently(1m, () => since.outgoing_calls("MAIL").is_empty())
    expect master.send(Server.people.list()).map(it => it.name) == ["Head master"]

    // Someone who is invited still gets their link, chooses a password and signs in.
    expect invited("Elif").0.send(Server.account.me()).name == "Elif"
  })
}

test "an apprentice sees their name, and is told to ask a master" with scenarios, test_tabs {
  play(() => {
    (_, tab) = (invited("elif", name: "Elif Şahin"), open_tab("/"))
    sign_in_by_form(tab, "elif", "a-password")
    expect tab.is_visible("Kolay gelsin, Elif Şahin")
    tab.click("Account")
    expect tab.texts(css(".card.stack p"))
      == ["Your name is Elif Şahin.", "Ask a master if it should be changed."]
    expect not tab.is_visible("Change name")
  })
}

test "a master changes their own name, to one that's free" with scenarios, test_tabs {
  play(() => {
    tab = invited("usta", :master).0.open_tab("/account")
    tab.type("Your name", "head master")
    tab.click("Change name")
    expect tab.is_visible("That name is taken.")
    tab.type("Your name", "Ayşe Usta")
    tab.click("Change name")
    expect tab.texts(css(".own-name")) == ["Ayşe Usta"]
  })
}
