import test_tabs { css }
import server/scenarios
import ./helpers/accounts { joined, signed_in }
import ./helpers/samples { busy_workshop }
import ./helpers/work { assign_set }
import ./main { play }
import ./sets

with scenarios, test_tabs

test "a master assigns a set, whose motif follows its pattern until they name it" {
  play(() => {
    (elif, tab) = (joined("elif"), signed_in("admin").open_tab("/"))
    tab.click("Assign a set")
    tab.type("For", "elif (elif@example.com)")
    tab.click("Karanfil (Carnation)")
    expect tab.value("Name of the motif") == "Karanfil"
    tab.type("Name of the motif", "Garden panel")
    tab.click("Selvi (Cypress)")
    tab.type("Good tiles needed", "18")
    tab.type("Due (optional)", "2027-02-28")
    tab.click("Assign")
    expect tab.is_visible("That day has already passed.")

    tab.type("Due (optional)", "2027-04-01")
    tab.click("Assign")
    expect tab.is_visible("Start 25 tiles") and tab.count(css(".wall .bare")) == 18
    terms = elif.send(Server.sets.list())[0].terms
    expect terms.motif == "Garden panel" and terms.pattern is :cypress
  })
}

test "a master lowers a set's number, closes it and reopens it" {
  play(() => {
    workshop = busy_workshop()
    address: Text = "/sets/{workshop.tulips}"
    tab = workshop.master.open_tab(address)
    tab.click("Edit set")
    tab.type("Good tiles needed", "36")
    tab.click("Save")
    expect tab.is_visible("Start 7 more tiles")

    tab.click("Change set")
    expect not tab.is_visible("Delete set")
    tab.click("Close set")
    tab.click("Close it")
    hers = workshop.elif.open_tab(address)
    expect hers.is_visible("Closed, 12 tiles short")
    expect not hers.is_visible("Log batch") and not hers.is_visible("Edit set")

    tab.click("Change set")
    tab.click("Reopen set")
    expect tab.is_visible("Start 7 more tiles")
  })
}

test "a master deletes a set that was assigned by mistake" {
  play(() => {
    master = signed_in("admin")
    tab = master.open_tab("/sets/{assign_set(master, joined("elif"), 24)}")
    tab.click("Change set")
    tab.click("Delete set")
    tab.click("Delete")
    expect tab.address() == "/" and tab.is_visible("No sets are underway.")
  })
}
