import calls { Edit }
import test_tabs { css }
import server/scenarios { wait }
import ../share/tally { percent }
import ./batches
import ./helpers/accounts { id_of, invited, joined, signed_in }
import ./helpers/samples { Workshop, busy_workshop }
import ./helpers/screens { type_verdict }
import ./helpers/work {
  assign_set, fire_together, load_kiln, log_and_sort, log_batch, march, mark_accident, painted,
  part, sort_batch, summary_of, verdict_of, whole,
}
import ./main { play }
import ./people
import ./sets
import ./sorting

with scenarios, test_tabs

test "the kiln lists what's waiting, oldest first, and what each day's firing lost" {
  play(() => {
    tab = busy_workshop().master.open_tab("/")
    tab.click("Kiln")
    expect tab.is_visible("Awaiting firing: 42 tiles in 2 batches")
    expect tab.texts(css("article h2")) == ["Can, 30 tiles", "Elif, 12 tiles"]
    expect tab.is_visible("Usual kiln loss: 13%")
    expect tab.texts(css(".losses li > :not(.track)"))
      == ["Mar 4", "7 of 24", "29%", "Mar 2", "8 of 96", "8%"]
    expect tab.attribute(css(".losses li:first-child .track > span"), "style") == "width: 29%;"
  })
}

test "the kiln groups what's unsorted by firing, and charts what each has lost so far" {
  play(() => {
    Workshop { master, elif, can, tulips } = busy_workshop()
    stars = can.send(Server.sets.list())[0].id
    _ = log_batch(elif, tulips, 7)
    _ = load_kiln(master, [part(master, tulips, 3, 10), whole(master, tulips, 4)])
    wait(24h)
    _ = load_kiln(master, [part(master, stars, 2, 20)])
    sort_batch(master, tulips, 4, verdict_of(3, 1, 3))
    mark_accident(master, fire_together(master, can, stars, [verdict_of(1, 0, 9)]), "Power cut")
    mark_accident(master, 2, "Power cut")
    log_and_sort(master, elif, tulips, verdict_of(4, 0, 0))

    tab = master.open_tab("/kiln")
    expect tab.is_visible("Awaiting firing: 42 tiles in 4 batches")
    expect tab.texts(css("section hgroup > *, article h2")) == [
      "Firing 1",
      "Loaded Mar 5 · 17 tiles in 2 batches · 7 tiles sorted",
      "Elif, 10 tiles",
      "Firing 2",
      "Loaded Mar 6 · 20 tiles in 1 batch Accident",
      "Can, 20 tiles",
      "Not yet loaded",
      "12 tiles in 2 batches",
      "Can, 10 tiles",
      "Elif, 2 tiles",
    ]

    expect tab.texts(css(".losses li > :not(.track)")) == [
      "Firing 3 Mar 6 · Accident", "9 of 10", "90%",
      "Mar 6", "0 of 4", "0%",
      "Firing 1 Mar 5", "3 of 7", "43%",
      "Mar 4", "7 of 24", "29%",
      "Mar 2", "8 of 96", "8%",
    ]
    expect tab.is_visible("Usual kiln loss: 14%")  // 18 of 131
  })
}

test "the chart has the latest twelve bars of either kind, and none for an unsorted firing" {
  play(() => {
    (master, elif) = (signed_in("admin"), joined("elif"))
    set = assign_set(master, elif, 500)
    log_and_sort(master, elif, set, verdict_of(9, 0, 1))
    for _ in 1..=13 { _ = fire_together(master, elif, set, [verdict_of(9, 0, 1)]) }
    _ = load_kiln(master, [whole(master, set, log_batch(elif, set, 5).value.number)])
    wait(24h)
    log_and_sort(master, elif, set, verdict_of(9, 0, 1))
    expect master.send(Server.kiln.overview()).bars.map(it => it.firing)
      == [3, 4, 5, 6, 7, 8, 9, 10, 11, 12, 13, none]
  })
}

test "the form counts along with the master, and is only saved once it adds up" {
  play(() => {
    (master, elif) = (signed_in("admin"), joined("elif"))
    set = assign_set(master, elif, 24)
    _ = log_batch(elif, set, 12)
    tab = master.open_tab("/kiln")
    expect tab.is_visible("12 tiles left to place")

    type_verdict(tab, 9, 3, 1)
    expect tab.is_visible("1 tile too many")
    tab.click("Save outcomes")
    expect tab.is_visible("These add up to 13, but the batch has 12 tiles.")

    type_verdict(tab, 9, 2, 1)
    expect tab.is_visible("Adds up to 12")
    tab.click("Save outcomes")
    expect tab.is_visible("Sorted elif's batch 1 of Lale, Set 1.")
      and tab.count(css("article")) == 0
    expect summary_of(elif, set).fired == Tally { still_good: 9, faults: 2, all_kiln_losses: 1 }
  })
}

test "a master who is slower than the painter's recount is told so, and nothing is saved" {
  play(() => {
    (master, elif) = (signed_in("admin"), joined("elif"))
    set = assign_set(master, elif, 24)
    _ = log_batch(elif, set, 12)
    tab = master.open_tab("/kiln")
    type_verdict(tab, 12, 0, 0)
    tab.set_network(:late_request(2s))
    tab.click("Save outcomes")
    _ = elif.send(Server.batches.amend(set, 1, Edit.of(painted(12), painted(14))))
    wait(15s)
    expect tab.has_text(css("body"), "This batch has changed since you saw it.")
    expect tab.is_visible("2 tiles left to place") and summary_of(elif, set).waiting == 14
  })
}

test "the kiln is only for masters, and doesn't offer them their own batches or withdrawn ones" {
  play(() => {
    (master, elif) = (signed_in("admin"), joined("elif"))
    set = assign_set(master, elif, 24)
    elif.send(Server.batches.withdraw(log_batch(elif, set, 5)))
    _ = log_batch(elif, set, 12)
    expect elif.open_tab("/kiln").is_visible("Only a master can look over the kiln.")

    master.send(Server.people.set_role(id_of(elif), :master))
    tab = elif.open_tab("/kiln")
    expect tab.texts(css("article h2")) == ["elif, 12 tiles"]
      and not tab.is_visible("Save outcomes")
  })
}

test "only the last twelve firings are shown, each of them in full" {
  play(() => {
    (master, elif) = (signed_in("admin"), joined("elif"))
    set = assign_set(master, elif, 500)
    for day in 1..=13 {
      for _ in 0..2 { log_and_sort(master, elif, set, verdict_of(10, 0, day)) }
      wait(24h)
    }

    bars = master.send(Server.kiln.overview()).bars
    expect bars.size == 12 and bars[0].fired == Tally { still_good: 20, all_kiln_losses: 4 }
  })
}

test "a correction is in its own master's name, and stays with the day of its firing" {
  play(() => {
    (head, (usta, _), elif) = (signed_in("admin"), invited("usta", :master), joined("elif"))
    set = assign_set(head, elif, 24)
    log_and_sort(head, elif, set, verdict_of(8, 2, 0))
    wait(48h)
    _ = usta.send(Server.sorting.correct(set, 1, Edit.of(verdict_of(8, 2, 0), verdict_of(8, 0, 2))))
    expect elif.send(Server.sets.one(set)).batches[0].sorted_by == "usta"
    expect head.send(Server.kiln.overview()).bars
      == [Bar { day: march(1), fired: Tally { still_good: 8, all_kiln_losses: 2 } }]
  })
}

test "a firing just after midnight in Türkiye belongs to the new day" {
  play(() => {
    (master, elif) = (signed_in("admin"), joined("elif"))
    set = assign_set(master, elif, 24)
    log_and_sort(master, elif, set, verdict_of(8, 2, 0))
    wait(12h)  // It's still the first in UTC.
    log_and_sort(master, elif, set, verdict_of(5, 0, 1))
    expect master.send(Server.kiln.overview()).bars.map(it => it.day) == [march(1), march(2)]
  })
}

test "a kiln that loses four tiles in five isn't said to lose half" {
  play(() => {
    (master, elif) = (signed_in("admin"), joined("elif"))
    set = assign_set(master, elif, 40)
    log_and_sort(master, elif, set, verdict_of(20, 0, 80))
    expect master.open_tab("/kiln").texts(css("aside h2")) == ["Usual kiln loss: 50% or more"]

    // At that rate these would give 8 of the 20 that are missing.
    _ = log_batch(elif, set, 40)
    expect not elif.open_tab("/sets/{set}").has_text(css(".plan"), "should be enough")
  })
}

// With this many tiles, none of the starting guesses is left.
type Judged = Int where 50 <= it <= 100
type Lost = Int where 0 <= it <= 150

test "a plan's limits are never passed off as the real losses" (judged: Judged, lost: Lost) {
  set_time_limit(2m)
  play(() => {
    faults = each(0, judged / 2, judged - 1)
    verdict = verdict_of(judged - faults, faults, lost)
    (master, elif, fired) = (signed_in("admin"), joined("elif"), verdict.tally())
    set = assign_set(master, elif, fired.still_good + 1)
    log_and_sort(master, elif, set, verdict)
    _ = log_batch(elif, set, 100)

    loss = percent(fired.all_kiln_losses, fired.total())
    kiln = master.open_tab("/kiln")
    shown: Text = if loss < 50 { "{loss}%" } else { "50% or more" }
    expect kiln.texts(css("aside h2")) == ["Usual kiln loss: {shown}"]
    expect kiln.has_text(css("aside"), "Every plan allows for this") == (loss < 50)

    is_within_limits = loss < 50 and percent(fired.still_good, fired.judged()) > 10
    tab = elif.open_tab("/sets/{set}")
    expect tab.has_text(css(".plan"), "should be enough") == is_within_limits
    expect tab.has_text(css(".plan"), "more may be needed") == not is_within_limits
  })
}
