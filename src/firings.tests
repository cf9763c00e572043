// A firing from its loading to its sorting, as the master and the painters see it.
import calls { Edit }
import test_tabs { css }
import server/scenarios { TestClient, wait }
import ../share/batch { Painting }
import ./batches
import ./helpers/accounts { invited }
import ./helpers/samples { Pair, two_painters }
import ./helpers/screens { type_verdict }
import ./helpers/work {
  fire_together, load_kiln, log_batch, look_at, look_at_set, march, mark_accident, part, sizes,
  sort_batch, summary_of, verdict_of, whole,
}
import ./loading
import ./main { play }
import ./sets
import ./sorting

with scenarios, test_tabs

// Firing 1 has 18 of Elif's 30 tiles, and all of Can's 12.
fn Pair.load_first_firing(self) {
  _ = load_kiln(@master, [part(@master, @hers, 1, 18), whole(@master, @his, 1)])
}

fn waiting_and_to_start(painter: TestClient, set_id: Str) -> (Int, Int) {
  summary = summary_of(painter, set_id)
  (summary.waiting, summary.plan.to_start)
}

fn firing(master: TestClient, number: Int) -> FiringSummary {
  master.send(Server.firings.one(number)).summary
}

fn second_rack(tiles: Int) -> Painting { Painting { tiles, day: march(4), note: "Second rack" } }

test "a split leaves the painter two batches, the same figures, and its history on both" {
  play(() => {
    pair = two_painters()
    Pair { master, elif, can, hers, his } = pair
    expect (waiting_and_to_start(elif, hers), waiting_and_to_start(can, his))
      == ((30, 37), (12, 16))
    pair.load_first_firing()
    expect (waiting_and_to_start(elif, hers), waiting_and_to_start(can, his))
      == ((30, 37), (12, 16))
    expect firing(master, 1) is FiringSummary { tiles: 30, batch_count: 2, .. }
    expect elif.send(Server.sets.one(hers)).batches.map(it => (copy it.painting, it.loaded_on))
      == [(second_rack(18), march(5)), (second_rack(12), none)]

    tab = elif.open_tab("/sets/{hers}")
    expect tab.texts(css(".outcome .badge")) == ["Awaiting firing", "In the kiln since Mar 5"]
    expect tab.is_visible("Change batch 2") and not tab.is_visible("Change batch 1")
    tab.click("History")
    expect tab.texts(css(".history p")) == [
      "Head master split batch 2, of 12 tiles, off from batch 1.",
      "Head master loaded batch 1, of 18 tiles, into the kiln.",
      "Head master split batch 1, keeping 18 of its 30 tiles. The rest became batch 2.",
      "Elif logged batch 1, of 30 tiles.",
    ]
    expect tab.texts(css(".history .author")) == ["A master", "A master", "A master", "The painter"]
    expect log_batch(elif, hers, 5).value.number == 3
  })
}

test "only a master recounts a loaded batch, even if its painter had begun to" {
  play(() => {
    pair = two_painters()
    Pair { master, elif, hers, .. } = pair
    (editing, withdrawing) = (elif.open_tab("/sets/{hers}"), elif.open_tab("/sets/{hers}"))
    editing.click("Change batch 1")
    editing.click("Edit batch")
    editing.type("Tiles in the batch", "5")
    withdrawing.click("Change batch 1")
    withdrawing.click("Withdraw batch")
    pair.load_first_firing()
    wait(each(0s, 15s))
    editing.click("Save")
    withdrawing.click("Withdraw")
    expect sizes(elif, hers) == [18, 12] and waiting_and_to_start(elif, hers) == (30, 37)

    expect elif.send(
      Server.batches.amend(hers, 1, Edit.of(second_rack(18), second_rack(5)))
    ) fails e and e.message == "This batch is in the kiln, so only a master can change it."
    expect firing(elif, each(1, 2)) fails e and e.kind is :forbidden
    _ = elif.send(Server.batches.amend(hers, 2, Edit.of(second_rack(12), second_rack(10))))

    tab = master.open_tab("/kiln")
    tab.click("Change Elif's batch 1 of Lale, Set 1")
    expect tab.texts(css("[role=menuitem]")) == ["Recount batch", "Take out of the firing"]
    tab.click("Recount batch")
    expect tab.is_disabled("Day it was painted") and tab.is_disabled("Note")
    tab.type("Tiles in the batch", "17")
    tab.click("Save")
    expect tab.is_visible("Loaded Mar 5 · 29 tiles in 2 batches")
    expect waiting_and_to_start(elif, hers) == (27, 40)
  })
}

test "a sorted batch stays in its firing, even if its outcomes are taken back" {
  play(() => {
    pair = two_painters()
    Pair { master, elif, hers, .. } = pair
    pair.load_first_firing()
    seen = look_at(master, hers, 1)
    expect master.send(Server.sorting.sort(seen, verdict_of(20, 5, 5))) fails e
      and e.message == "These add up to 30, but the batch has 18 tiles."
    master.send(Server.sorting.sort(seen, verdict_of(12, 3, 3)))

    tab = master.open_tab("/kiln")
    expect tab.texts(css(".losses li > :not(.track)")) == ["Firing 1 Mar 5", "3 of 18", "17%"]
    expect tab.is_visible("Usual kiln loss: 12%")
    fired = summary_of(elif, hers).fired
    expect fired.still_good == 12 and fired.success_rate() == 80
    expect waiting_and_to_start(elif, hers) == (12, 40)
    expect master.send(Server.loading.take_out(look_at(master, hers, 1))) fails e
      and e.message == "This batch has already been fired and sorted."

    _ = load_kiln(master, [whole(master, hers, 2)], into: 1)
    expect firing(master, 1).tiles == 42
    master.send(Server.sorting.take_back(look_at(master, hers, 1)))
    expect firing(master, 1).tiles == 42 and waiting_and_to_start(elif, hers) == (30, 37)
    expect elif.send(Server.batches.withdraw(look_at(elif, hers, 1))) fails e
      and e.kind is :forbidden
  })
}

test "taking batches out undoes no split, and a closed set's batch can still be split" {
  play(() => {
    pair = two_painters()
    Pair { master, elif, hers, .. } = pair
    pair.load_first_firing()
    tab = master.open_tab("/kiln")
    for painter in ["Elif", "Can"] {
      tab.click("Change {painter}'s batch 1 of Lale, Set 1")
      tab.click("Take out of the firing")
      tab.click("Take out")
    }

    expect tab.texts(css("section hgroup > *")) == ["Not yet loaded", "42 tiles in 3 batches"]
    expect firing(master, 1) fails e and e.kind is :not_found
    expect sizes(elif, hers) == [18, 12]
    for i, tiles in [18, 12] {
      noted = Painting { ..second_rack(tiles), note: "Top rack" }
      _ = elif.send(Server.batches.amend(hers, i + 1, Edit.of(second_rack(tiles), noted)))
    }

    master.send(Server.sets.set_closed(look_at_set(master, hers), true))
    expect load_kiln(master, [part(master, hers, 2, 5)]) == 2 and sizes(elif, hers) == [18, 5, 7]

    history = elif.open_tab("/sets/{hers}")
    history.click("History")
    expect history.is_visible("Head master took batch 1 out of the kiln.")
  })
}

test "a painter sees an accident and its reason on just the batches that were in it" {
  play(() => {
    pair = two_painters()
    Pair { master, elif, hers, .. } = pair
    pair.load_first_firing()
    mark_accident(master, 1, "Power cut")
    tab = elif.open_tab("/sets/{hers}")
    expect tab.texts(css(".outcome > :not(small)"))
      == ["Awaiting firing", "In the kiln since Mar 5", "Kiln accident Power cut"]

    sort_batch(master, hers, 1, verdict_of(2, 0, 16))
    tab.reload()
    expect tab.texts(css(".outcome .badge")) == ["Awaiting firing", "Kiln accident"]
    expect not tab.screen().contains("Firing")
  })
}

test "a master opens a firing, sees how its batches came out, and sorts or adds to it there" {
  play(() => {
    pair = two_painters()
    pair.load_first_firing()
    tab = pair.master.open_tab("/kiln")
    tab.click("Firing 1")
    expect tab.is_visible("No tiles have been sorted")
    tab.click("Change Elif's batch 1 of Lale, Set 1")
    tab.click("Enter outcomes")
    type_verdict(tab, 11, 4, 3)
    tab.click("Save outcomes")
    expect tab.texts(css(".figure")) == ["3", "11", "4", "12"]
      and tab.is_visible("17% of the 18 sorted")

    tab.click("Add batches")
    tab.click("Load Elif's batch 2 of Lale, Set 1")
    tab.click("Load")
    tab.click("Done")
    expect tab.texts(css("hgroup p"))
      == ["Loaded Mar 5, 2027 · 42 tiles in 3 batches · All firings"]
    expect tab.texts(css("tbody td:not(:last-child)")).chunks(6).map(row => row.join("|")) == [
      "Can|Lale, Set 1, Batch 1|12|||",
      "Elif|Lale, Set 1, Batch 1|18|11|4|3",
      "Elif|Lale, Set 1, Batch 2|12|||",
    ]

    for address in ["/kiln/firings", "/kiln/firings/1", "/kiln/firings/2"] {
      expect pair.elif.open_tab(address)
        .is_visible("Only a master can load, open or change a firing.")
    }
  })
}

test "a firing that's too old for the chart can be opened from the list" {
  set_time_limit(2m)
  play(() => {
    Pair { master, can, his, .. } = two_painters()
    tab = master.open_tab("/kiln/firings")
    expect tab.is_visible("The kiln hasn't been loaded yet.")

    mark_accident(master, fire_together(master, can, his, [verdict_of(1, 1, 6)]), "Power cut")
    wait(24h)
    for _ in 0..12 { _ = fire_together(master, can, his, [verdict_of(9, 0, 1)]) }
    _ = load_kiln(master, [whole(master, his, 1)])
    tab.visit("/kiln")
    expect not tab.is_visible("Firing 1")
    tab.click("All firings")
    rows = tab.texts(css("tbody td")).chunks(7).map(row => row.join("|"))
    expect rows.size == 14 and rows[0] == "Firing 14|Mar 6, 2027|12|0|||"
    expect rows[13] == "Firing 1|Mar 5, 2027|8|8|6|75%|Power cut"
    tab.click("Firing 1")
    expect tab.texts(css(".figure")) == ["6", "1", "1", "0"]
  })
}

test "masters mark an accident, change its reason and remove it, and see who last marked it" {
  play(() => {
    Pair { master, can, his, .. } = two_painters()
    _ = fire_together(master, can, his, [verdict_of(30, 0, 20)])
    tab = master.open_tab("/kiln/firings/1")
    tab.click("Mark as an accident")
    tab.type("Reason", "  ")
    tab.click("Save")
    expect tab.has_text(css("dialog"), "Give a reason of up to 500 characters.")
    tab.type("Reason", "Power cut")
    tab.click("Save")
    expect tab.is_visible("Kiln accident Power cut") and not tab.is_visible("Mark as an accident")
    expect tab.has_text(css(".accident"), "Marked by Head master on Mar 5, 2027")
    expect summary_of(can, his).odds.kiln_loss == 10

    wait(13h)  // It's still the fifth in UTC.
    other = invited("Hasan", :master).0.open_tab("/kiln/firings/1")
    other.click("Change reason")
    expect other.value("Reason") == "Power cut"
    other.type("Reason", "Broken element")
    other.click("Save")
    wait(15s)
    expect tab.is_visible("Kiln accident Broken element")
    expect tab.has_text(css(".accident"), "Marked by Hasan on Mar 6, 2027, at 1:00")

    other.click("Remove mark")
    other.click("Remove")
    expect other.is_visible("Mark as an accident") and summary_of(can, his).odds.kiln_loss == 40
  })
}

test "a master who takes out a firing's last batch from its screen is told that it's gone" {
  play(() => {
    Pair { master, his, .. } = two_painters()
    _ = load_kiln(master, [whole(master, his, 1)])
    tab = master.open_tab("/kiln/firings/1")
    tab.click("Change Can's batch 1 of Lale, Set 1")
    tab.click("Take out of the firing")
    tab.click("Take out")
    expect tab.is_visible("There's no such firing. Its batches may have been taken out.")
  })
}
