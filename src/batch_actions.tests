import test_tabs { css }
import server/scenarios { wait }
import ./helpers/samples { busy_workshop }
import ./helpers/screens { type_verdict }
import ./helpers/work { log_batch, look_at, sizes, sort_batch, verdict_of }
import ./main { play }
import ./sorting

with scenarios, test_tabs

test "an apprentice recounts a waiting batch and withdraws it, but can't touch a sorted one" {
  play(() => {
    workshop = busy_workshop()
    tab = workshop.elif.open_tab("/sets/{workshop.tulips}")
    expect not tab.is_visible("Change batch 2")

    tab.click("Change batch 3")
    expect not tab.is_visible("Enter outcomes")
    tab.click("Edit batch")
    tab.type("Tiles in the batch", "17")
    tab.click("Save")
    expect tab.is_visible("Start 20 more tiles")

    tab.click("Change batch 3")
    tab.click("Withdraw batch")
    tab.click("Withdraw")
    expect tab.is_visible("Start 37 more tiles") and tab.is_visible("Withdrawn")
    expect not tab.is_visible("Change batch 3")
  })
}

test "a master sorts a batch, corrects it and takes it back, and the figures follow" {
  play(() => {
    workshop = busy_workshop()
    tab = workshop.master.open_tab("/sets/{workshop.tulips}")
    tab.click("Change batch 3")
    tab.click("Enter outcomes")
    type_verdict(tab, 6, 6, 0)
    tab.click("Save outcomes")
    expect tab.texts(css(".figure")) == ["68%", "14", "8", "0"]

    // The faults turn out to have been the kiln's doing.
    tab.click("Change batch 3")
    tab.click("Correct outcomes")
    type_verdict(tab, 6, 0, 6)
    tab.click("Save correction")
    expect tab.texts(css(".figure")) == ["79%", "8", "14", "0"]

    tab.click("Change batch 3")
    tab.click("Take outcomes back")
    tab.click("Take back")
    expect tab.texts(css(".figure")) == ["75%", "8", "8", "12"]
  })
}

test "an apprentice whose batch is sorted while they edit it is told so" {
  play(() => {
    workshop = busy_workshop()
    tab = workshop.elif.open_tab("/sets/{workshop.tulips}")
    tab.click("Change batch 3")
    tab.click("Edit batch")
    tab.type("Tiles in the batch", "2")
    batch = look_at(workshop.master, workshop.tulips, 3)
    workshop.master.send(Server.sorting.sort(batch, verdict_of(2, 10, 0)))
    wait(15s)
    tab.click("Save")
    expect tab.is_visible("This batch has already been fired and sorted.")
  })
}

test "a batch's form stays open when its row moves to the next page" {
  play(() => {
    workshop = busy_workshop()
    tab = workshop.master.open_tab("/sets/{workshop.tulips}")
    tab.click("Change batch 3")
    tab.click("Edit batch")
    tab.type("Tiles in the batch", "17")
    for _ in 0..25 { _ = log_batch(workshop.elif, workshop.tulips, 1) }
    wait(15s)
    tab.click("Save")
    expect sizes(workshop.elif, workshop.tulips)[2] == 17 and not tab.is_visible("Batch 3")
  })
}

test "an open menu shuts when someone else sorts its batch" {
  play(() => {
    workshop = busy_workshop()
    tab = workshop.master.open_tab("/sets/{workshop.tulips}")
    tab.click("Change batch 3")
    sort_batch(workshop.master, workshop.tulips, 3, verdict_of(2, 10, 0))
    wait(15s)
    expect tab.count(css("[role=menuitem]")) == 0
    tab.click("Change batch 3")
    expect tab.texts(css("[role=menuitem]"))
      == ["Record late cracks", "Correct outcomes", "Take outcomes back"]
  })
}
