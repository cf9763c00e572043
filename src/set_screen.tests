import test_tabs { BrowserTab, css }
import server/scenarios { wait }
import ./helpers/accounts { joined, signed_in }
import ./helpers/samples { busy_workshop }
import ./helpers/screens { cells }
import ./helpers/work { assign_set, log_and_sort, summary_of, verdict_of }
import ./main { play }

with scenarios, test_tabs

// The places on the wall that are filled, likely to be, and bare.
fn wall(tab: BrowserTab) -> List<Int> {
  [tab.count(css(".wall .filled")), tab.count(css(".wall .likely")), tab.count(css(".wall .bare"))]
}

test "a set's screen shows its wall, its figures and the sum behind its plan" {
  play(() => {
    tab = busy_workshop().elif.open_tab("/")
    tab.click("Lale border, Set 2")
    expect tab.texts(css(".plan h2")) == ["Start 25 more tiles"]
    expect tab.texts(css(".plan dd")) == ["24", "87%", "75%", "37", "12"]
    expect tab.is_visible("This set's success rate")
    expect tab.texts(css(".figure")) == ["75%", "8", "8", "12"]

    // 12 × 87% × 75% is 7.8.
    expect wall(tab) == [24, 7, 17]
    expect tab.texts(css("figcaption > span"))
      == ["24 of 48 accepted", "7 likely from the 12 awaiting firing", "17 still to come"]
  })
}

test "each batch is listed with its outcomes, newest first" {
  play(() => {
    workshop = busy_workshop()
    tab = workshop.elif.open_tab("/sets/{workshop.tulips}")
    expect cells(tab, 1)[..7] == ["Batch 3", "Mar 5, 2027", "12", "", "", "", ""]
    expect cells(tab, 2)[..7] == ["Batch 2", "Mar 2, 2027", "24", "15", "2", "7", "88%"]
    expect cells(tab, 3)[..7] == ["Batch 1", "Mar 1, 2027", "16", "9", "6", "1", "60%"]
    expect tab.has_text(css("tbody"), "The red is too thin on the petals.")
    expect tab.attribute(css("tbody tr:nth-child(3) .faults"), "style") == "width: 37.5%;"
    expect tab.attribute(css("tbody tr:nth-child(3) .kiln-losses"), "style") == "width: 6.25%;"
  })
}

test "logging a batch updates the plan, and a mistake is explained" {
  play(() => {
    elif = joined("elif")
    tab = elif.open_tab("/sets/{assign_set(signed_in("admin"), elif, 24)}")
    expect tab.is_visible("Start 34 tiles") and tab.is_visible("No batches have been logged yet.")
    expect tab.value("Painted on") == "2027-03-01"

    tab.type("Tiles painted", "0")
    tab.click("Log batch")
    expect tab.is_visible("A batch has 1 to 1,000 tiles.")

    tab.type("Tiles painted", "20")
    tab.type("Painted on", "2026-03-01")
    tab.click("Log batch")
    expect tab.has_text(css("form"), "The earliest day is January 30, 2027.")

    tab.type("Painted on", "2027-03-01")
    tab.click("Log batch")
    expect tab.is_visible("Start 14 more tiles") and tab.value("Tiles painted") == ""
    expect wall(tab) == [0, 14, 10]
  })
}

test "a batch is logged once, whatever the network does" {
  play(() => {
    elif = joined("elif")
    set = assign_set(signed_in("admin"), elif, 24)
    tab = elif.open_tab("/sets/{set}")
    tab.type("Tiles painted", "20")
    tab.set_network(each(:lost_request(1), :lost_reply(1), :repeat(5s)))
    tab.click("Log batch")
    wait(45s)
    expect summary_of(elif, set).waiting == 20 and tab.value("Tiles painted") == ""
  })
}

test "the wall fills by itself when the master sorts a batch, and never overflows" {
  play(() => {
    (master, elif) = (signed_in("admin"), joined("elif"))
    set = assign_set(master, elif, 12)
    tab = elif.open_tab("/sets/{set}")
    log_and_sort(master, elif, set, verdict_of(14, 0, 2))
    wait(15s)
    expect wall(tab) == [12, 0, 0] and tab.is_visible("The set is finished")
    expect tab.texts(css("figcaption > span")) == ["12 of 12 accepted, and 2 to spare"]
  })
}

test "another apprentice can't open the set, and a master isn't offered its log" {
  play(() => {
    workshop = busy_workshop()
    address: Text = "/sets/{workshop.tulips}"
    expect workshop.can.open_tab(address)
      .is_visible("There's no such set. It may have been deleted.")
    expect not workshop.master.open_tab(address).is_visible("Log batch")
  })
}

test "a screen that's left open overnight logs a batch under the new day" {
  play(() => {
    elif = joined("elif")
    tab = elif.open_tab("/sets/{assign_set(signed_in("admin"), elif, 24)}")
    wait(13h)
    expect tab.value("Painted on") == "2027-03-02"
  })
}

test "the largest set gets its whole wall" {
  play(() => {
    (master, elif) = (signed_in("admin"), joined("elif"))
    set = assign_set(master, elif, 2_000)
    log_and_sort(master, elif, set, verdict_of(800, 100, 100))

    // 1,200 ÷ 90% ÷ 89% is 1,498.1.
    tab = elif.open_tab("/sets/{set}")
    expect wall(tab) == [800, 0, 1_200] and tab.is_visible("Start 1,499 more tiles")
  })
}

test "a rate that rests on a few judged tiles is steadied, and is called an estimate" {
  play(() => {
    (master, elif) = (signed_in("admin"), joined("elif"))
    set = assign_set(master, elif, 24)
    log_and_sort(master, elif, set, verdict_of(4, 6, 15))

    // Ten tiles at 40% and ten at the assumed 80% make 60%. The kiln lost 15 of 25, and 25 more at
    // the assumed 10% make that 35%.
    tab = elif.open_tab("/sets/{set}")
    expect tab.texts(css(".plan dd")) == ["20", "65%", "60%", "52", "0"]
    expect tab.is_visible("An estimate, until 20 tiles of this set are judged")
    expect tab.texts(css(".figure"))[0] == "40%"
  })
}
