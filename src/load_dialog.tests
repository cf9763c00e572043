import calls { Edit }
import test_tabs { css }
import server/scenarios { wait }
import ./batches
import ./helpers/samples { Pair, two_painters }
import ./helpers/work { load_kiln, painted, sizes, whole }
import ./kiln
import ./main { play }

with scenarios, test_tabs

const her_batch = "Elif's batch 1 of Lale, Set 1"
const his_batch = "Can's batch 1 of Lale, Set 1"

test "a master sees the total of what's chosen, loads it, and is told how to mark the new tray" {
  play(() => {
    Pair { master, elif, hers, .. } = two_painters()
    tab = master.open_tab("/kiln")
    tab.click("Load a new firing")
    tab.click("Load")
    expect tab.has_text(css("dialog"), "Choose at least one batch to load.")

    tab.click("Load {her_batch}")
    tab.click("Load {his_batch}")
    expect tab.texts(css("dialog output")) == ["42 tiles in 2 batches"]
    for typed in ["0", "31"] {
      tab.type("Tiles to load from {her_batch}", typed)
      tab.click("Load")
      expect tab.has_text(css("dialog"), "Load 1 to 30 tiles of {her_batch}.")
        and sizes(elif, hers) == [30]
    }

    tab.type("Tiles to load from {her_batch}", "18")
    expect tab.texts(css("dialog output")) == ["30 tiles in 2 batches"]
    tab.click("Load")
    wait(1m)  // It stays until there's been time to find a tray.
    expect tab.texts(css("dialog h2, dialog p")) == [
      "Loaded into firing 1",
      "Batch 1 has 12 tiles left over. Mark the new tray “Elif, Set 1, Batch 2”.",
    ]

    tab.click("Done")
    tab.click("Add batches to firing 1")
    expect tab.count(css("dialog li")) == 1
    tab.click("Load Elif's batch 2 of Lale, Set 1")
    tab.click("Load")
    expect tab.texts(css("dialog h2, dialog p")) == ["Loaded into firing 1"]
    tab.click("Done")
    expect tab.texts(css("section hgroup > *"))
      == ["Firing 1", "Loaded Mar 5 · 42 tiles in 3 batches"]
  })
}

test "a load is refused if a batch is recounted after it's chosen, even if the screen shows that" {
  play(() => {
    Pair { master, elif, can, hers, his } = two_painters()
    tab = master.open_tab("/kiln")
    tab.click("Load a new firing")
    tab.click("Load {her_batch}")
    tab.type("Tiles to load from {her_batch}", "18")
    tab.click("Load {his_batch}")
    _ = can.send(Server.batches.amend(his, 1, Edit.of(painted(12), painted(10))))
    wait(each(0s, 15s))
    tab.click("Load")
    wait(15s)
    expect tab.has_text(css("dialog"), "This batch has changed since you saw it.")
    expect tab.has_text(css("dialog"), "{his_batch} has changed since you chose it.")
    expect master.send(Server.kiln.overview()).unsorted.is_empty() and sizes(elif, hers) == [30]

    tab.click("Load {his_batch}")
    expect tab.texts(css("dialog output")) == ["28 tiles in 2 batches"]
    tab.click("Load")
    expect tab.is_visible("Loaded into firing 1") and sizes(elif, hers) == [18, 12]
  })
}

test "a chosen batch that another master loads has to be left out before the rest is loaded" {
  play(() => {
    Pair { master, his, .. } = two_painters()
    tab = master.open_tab("/kiln")
    tab.click("Load a new firing")
    tab.click("Load {his_batch}")
    tab.click("Load {her_batch}")
    tab.type("Tiles to load from {her_batch}", "18")
    _ = load_kiln(master, [whole(master, his, 1)])
    wait(15s)
    tab.click("Load")
    expect tab.has_text(css("dialog"), "This batch is already in a firing.")

    tab.click("Leave it out")
    expect tab.value("Tiles to load from {her_batch}") == "18"
    tab.click("Load")
    expect master.send(Server.kiln.overview()).unsorted.map(it => it.firing.tiles) == [12, 18]
  })
}
