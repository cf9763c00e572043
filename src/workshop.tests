import test_tabs { css, open_tab }
import server/scenarios { wait }
import ./helpers/accounts { id_of, invited, joined, signed_in }
import ./helpers/samples { busy_workshop }
import ./helpers/screens { cells, sign_in_by_form }
import ./helpers/work { assign_set, log_batch, look_at_set, summary_of }
import ./main { play }
import ./people
import ./sets

with scenarios, test_tabs

test "a master sees the workshop's figures, and its sets with the soonest due first" {
  play(() => {
    tab = busy_workshop().master.open_tab("/")
    expect tab.texts(css(".figure")) == ["3", "57", "42", "64%"] and tab.is_visible("1 overdue")
    expect tab.texts(css(".row-link"))
      == ["Seljuk star Set 1", "Lale border Set 2", "Karanfil Set 3"]
    expect cells(tab, 1)[1..] == ["Can", "30 of 40", "55%", "30", "0", "Mar 4, 2027"]
    expect cells(tab, 2)[1..] == ["Elif", "24 of 48", "75%", "12", "25", "Mar 26, 2027"]
    expect cells(tab, 3)[1..] == ["Elif", "0 of 20", "", "0", "32", ""]

    // Can's bar has 30 of 40 accepted, and no more on the way than the 10 that are missing.
    expect tab.attribute(css("tbody tr:nth-child(1) .accepted"), "style") == "width: 75%;"
    expect tab.attribute(css("tbody tr:nth-child(1) .waiting"), "style") == "width: 25%;"

    tab.click("Earlier sets")
    expect cells(tab, 1)[1..] == ["Elif", "13 of 12", "72%", "0"]
      and tab.count(css("tbody tr")) == 1
  })
}

test "a master sees each apprentice's record, and who has nothing to paint" {
  play(() => {
    (workshop, _) = (busy_workshop(), joined("deniz"))
    tab = workshop.master.open_tab("/")
    tab.click("Apprentices")
    expect tab.texts(css(".row-link")) == ["Can", "deniz", "Elif"]
    expect cells(tab, 2)[1..] == ["Needs a set", "0", "0", "0", "0", ""]
    expect cells(tab, 3)[1..] == ["2", "1", "37", "13", "10", "74%"]

    tab.click("Elif")
    expect tab.texts(css("h3")) == ["Lale border Set 2", "Karanfil Set 3", "Çintemani Set 1"]
    expect workshop.can.open_tab("/apprentices/{id_of(workshop.elif)}")
      .is_visible("There's no such apprentice.")
  })
}

test "a new workshop has nothing to show, and says so" {
  play(() => {
    tab = signed_in("admin").open_tab("/")
    expect tab.texts(css(".figure")) == ["0", "0", "0", "None yet"]
    expect tab.is_visible("No sets are underway.")
  })
}

test "a closed set needs no more tiles, but its batches still await firing" {
  play(() => {
    workshop = busy_workshop()
    workshop.master.send(
      Server.sets.set_closed(look_at_set(workshop.master, workshop.tulips), true)
    )
    tab = workshop.master.open_tab("/")
    expect tab.texts(css(".figure")) == ["2", "32", "42", "64%"]
    tab.click("Apprentices")
    expect cells(tab, 2)[1..] == ["1", "1", "37", "13", "10", "74%"]
    expect workshop.elif.open_tab("/").texts(css(".figure")) == ["74%", "13", "10", "12"]
  })
}

test "an apprentice who has left is off the list, but their sets stay" {
  play(() => {
    workshop = busy_workshop()
    workshop.master.send(Server.people.set_disabled(id_of(workshop.can), true))
    tab = workshop.master.open_tab("/")
    expect tab.is_visible("Seljuk star Set 1")
    tab.click("Apprentices")
    expect tab.texts(css(".row-link")) == ["Elif"]
  })
}

test "a disabled apprentice's tiles still count, and once he's enabled he goes on as before" {
  play(() => {
    (master, (can, id)) = (signed_in("admin"), invited("Can"))
    set = assign_set(master, can, 20)
    master.send(Server.people.set_disabled(id, true))
    his = open_tab("/", browser: "can")
    sign_in_by_form(his, "can", "a-password")
    expect his.is_visible("Sign in") and not his.is_visible("Sign out")
    expect master.open_tab("/").texts(css(".figure"))[1] == "28"

    master.send(Server.people.set_disabled(id, false))
    back = signed_in("can")
    expect log_batch(back, set, 5).value.number == 1
    expect summary_of(back, assign_set(master, back, 10)).number == 2
  })
}

test "a search narrows the table of sets, and leaves the figures above it" {
  play(() => {
    tab = busy_workshop().master.open_tab("/")
    searches: List<(Text, List<Text>)> = [
      ("elif", ["Lale border Set 2", "Karanfil Set 3"]),
      ("star", ["Seljuk star Set 1"]),
      ("zzz", []),
    ]
    for (typed, found) in searches {
      tab.type(css("input[type=search]"), typed)
      wait(1s)
      expect tab.texts(css(".row-link")) == found
      expect tab.texts(css(".figure")) == ["3", "57", "42", "64%"]
    }
  })
}
