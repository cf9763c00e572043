// README.md's first set, done on the page just as it says.
import test_tabs { css, open_tab }
import server/scenarios { checkpoint }
import ./helpers/accounts { mailed_code }
import ./helpers/screens { sign_in_by_form, type_verdict }
import ./main { play }

with scenarios, test_tabs

test "a new workshop goes from an invitation to its first sorted batch" {
  play(() => {
    (master, since) = (open_tab("/", browser: "office"), checkpoint())
    sign_in_by_form(master, "admin", "a-password")
    master.click("People")
    master.type("Their name", "Elif")
    master.type("Their email", "elif@example.com")
    master.click("Invite")

    elif = open_tab("/reset#{mailed_code("elif", since)}", browser: "studio")
    elif.type("Password", "her-own-password")
    elif.click("Set password")
    elif.click("Sign in with it")
    sign_in_by_form(elif, "elif", "her-own-password")

    master.click("Workshop")
    master.click("Assign a set")
    master.type("For", "Elif (elif@example.com)")
    master.type("Good tiles needed", "48")
    master.click("Assign")

    elif.reload()
    elif.click("Lale, Set 1")
    expect elif.texts(css(".plan h2")) == ["Start 67 tiles"]
    elif.type("Tiles painted", "30")
    elif.click("Log batch")
    expect elif.texts(css(".plan h2")) == ["Start 37 more tiles"]

    master.click("Kiln")
    master.click("Load a new firing")
    master.click("Load Elif's batch 1 of Lale, Set 1")
    master.click("Load")
    expect master.is_visible("Loaded into firing 1")
    master.click("Done")
    type_verdict(master, 20, 5, 5)
    master.click("Save outcomes")
    expect master.is_visible("Usual kiln loss: 14%")

    elif.reload()
    expect elif.texts(css(".figure")) == ["80%", "5", "5", "0"]
    expect elif.texts(css(".plan h2")) == ["Start 41 more tiles"]
  })
}
