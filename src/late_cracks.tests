import calls { Edit }
import tasks
import test_tabs { BrowserTab, css }
import server/scenarios { TestClient, anonymous, kill, start, wait }
import ../share/batch { Verdict }
import ../share/tally { Tally }
import ./batches
import ./firings
import ./helpers/accounts { id_of, invited, joined, signed_in }
import ./helpers/work {
  assign_set, fire_together, log_and_sort, log_batch, look_at, look_at_set, march, mark_accident,
  record_cracks, summary_of, verdict_of,
}
import ./history { Change }
import ./kiln
import ./main { play }
import ./people
import ./sets
import ./sorting

with scenarios, test_tabs

data Scene {
  head: TestClient,
  hasan: TestClient,
  elif: TestClient,
  can: TestClient,
  hers: Text,
  his: Text,
}

// Elif has a set of 48, and Can one of 100. Firing 1 is her batch of 60, which the head master
// sorted as 50, 0 and 10.
fn sorted_firing() -> Scene {
  (head, (hasan, _)) = (signed_in("admin"), invited("Hasan", :master))
  (elif, can) = (joined("Elif"), joined("Can"))
  (hers, his) = (assign_set(head, elif, 48), assign_set(head, can, 100))
  _ = fire_together(head, elif, hers, [verdict_of(50, 0, 10)])
  Scene { head, hasan, elif, can, hers, his }
}

// The same, once Hasan has recorded 5 late cracks.
fn cracked_firing() -> Scene {
  scene = sorted_firing()
  record_cracks(scene.hasan, scene.hers, 0, 5)
  scene
}

// Elif's accepted tiles, kiln losses and tiles to start, the usual loss, and Can's tiles to start.
fn Scene.figures(self) -> List<Int> {
  (hers, his) = (summary_of(@elif, @hers), summary_of(@can, @his))
  usual_loss = @head.send(Server.kiln.overview()).usual_loss
  [
    hers.fired.still_good,
    hers.fired.all_kiln_losses,
    hers.plan.to_start,
    usual_loss,
    his.plan.to_start,
  ]
}

// What has happened to her batch since it was logged, loaded and sorted, and who did it.
fn Scene.later_history(self) -> List<(Text, Change)> {
  @elif.send(Server.history.of_set(@hers)).reversed()[3..].map(it => (copy it.by, it.change))
}

test "late cracks become kiln losses, and a finished set is underway again" {
  play(() => {
    scene = sorted_firing()
    expect scene.figures() == [50, 10, 0, 17, 151]
    expect summary_of(scene.elif, scene.hers).status is :finished
    record_cracks(scene.hasan, scene.hers, 0, 5)
    if each(false, true) {
      kill()
      start([])
    }

    fired = Tally { still_good: 45, all_kiln_losses: 15, late_cracks: 5 }
    detail = scene.elif.send(Server.sets.one(scene.hers))
    expect detail.batches[0].fired == fired and detail.batches[0].sorted_by == "Head master"
    expect detail.summary.status is :underway and scene.figures() == [45, 15, 4, 25, 167]
    expect scene.head.send(Server.firings.one(1)).summary.fired == fired
    expect scene.head.send(Server.kiln.overview()).bars.map(it => it.fired) == [fired]
    expect scene.later_history() == [("Hasan", :cracked(0, 5))]
  })
}

test "the number can be changed or removed, and saving the same one changes nothing" {
  play(() => {
    scene = cracked_firing()
    record_cracks(scene.hasan, scene.hers, 5, 2)
    expect scene.figures() == [48, 12, 0, 20, 157]
    expect summary_of(scene.elif, scene.hers).status is :finished

    seen = look_at(scene.head, scene.hers, 1).value
    record_cracks(scene.head, scene.hers, 2, 2)
    expect look_at(scene.head, scene.hers, 1).value == seen

    record_cracks(scene.hasan, scene.hers, 2, 0)
    expect scene.figures() == [50, 10, 0, 17, 151]
    expect scene.later_history().map(it => it.1) == [:cracked(0, 5), :cracked(5, 2), :cracked(2, 0)]
  })
}

test "late cracks move no success rate or painting rate, even if every accepted tile cracks" {
  play(() => {
    (master, elif) = (signed_in("admin"), joined("Elif"))
    (set, next_set) = (assign_set(master, elif, 48), assign_set(master, elif, 20))
    log_and_sort(master, elif, set, verdict_of(30, 10, 0))
    cracks = each(10, 30)
    record_cracks(master, set, 0, cracks)

    summary = summary_of(elif, set)
    expect summary.fired.still_good == 30 - cracks and summary.fired.success_rate() == 75
    expect summary.odds.painting_rate == 75 and summary_of(elif, next_set).odds.painting_rate == 75
  })
}

test "only tiles that were accepted at sorting can crack" {
  play(() => {
    scene = cracked_firing()
    for number in [51, -1, Int.max_value()] {
      expect record_cracks(scene.hasan, scene.hers, 5, number) fails e
        and e.message == "Enter a number from 0 to 50, which is how many were accepted at sorting."
    }

    batch = log_batch(scene.can, scene.his, 10)
    if each(false, true) { scene.can.send(Server.batches.withdraw(batch)) }
    for number in [0, 1] {
      expect record_cracks(scene.hasan, scene.his, 0, number) fails e
        and e.message == "This batch isn't sorted, so it can't have late cracks."
    }

    record_cracks(scene.hasan, scene.hers, 5, 50)
    expect scene.figures()[..2] == [0, 60]
  })
}

test "only a master records late cracks, and never for their own tiles" {
  play(() => {
    scene = cracked_firing()
    if each(false, true) {
      scene.head.send(Server.people.set_role(id_of(scene.elif), :master))
    }

    removing = Server.sorting.record_cracks(scene.hers, 1, Edit.of(5, 0))
    for (person, status) in [(copy scene.elif, 403), (copy scene.can, 404), (anonymous(), 401)] {
      expect person.post_call(removing).status() == status
    }

    expect scene.figures()[..2] == [45, 15]
  })
}

test "a master can't change a number that has changed since they saw it" {
  play(() => {
    scene = cracked_firing()
    record_cracks(scene.head, scene.hers, 5, 7)
    expect record_cracks(scene.hasan, scene.hers, 5, each(6, 5)) fails e
      and e.code == "changed_elsewhere"
    expect scene.figures()[..2] == [43, 17]
  })
}

test "when two masters record cracks while a third corrects the batch, just one succeeds" {
  play(() => {
    (scene, (usta, _)) = (sorted_firing(), invited("usta", :master))
    correction = Edit.of(verdict_of(50, 0, 10), verdict_of(4, 0, 56))
    simulate(only: [], () => {
      replies = tasks.map_index(3, i => match i {
        0 => scene.head.post_call(Server.sorting.record_cracks(scene.hers, 1, Edit.of(0, 7)))
        1 => scene.hasan.post_call(Server.sorting.record_cracks(scene.hers, 1, Edit.of(0, 6)))
        else => usta.post_call(Server.sorting.correct(scene.hers, 1, correction))
      })

      expect replies.count(it => it.status() == 200) == 1 and replies.all(it => it.status() < 500)
      winner = replies.find_where(it => it.status() == 200) else never
      expect scene.figures()[0] == [43, 44, 4][winner]
    })
  })
}

test "outcomes aren't corrected or taken back until the late cracks are removed" {
  play(() => {
    Scene { head, hers, .. } = cracked_firing()
    refusal = "This batch has late cracks. Remove them first, and then you can change its outcomes."
    sorted = verdict_of(50, 0, 10)
    corrected = each(verdict_of(49, 0, 11), Verdict { ..sorted, remark: "Good" })
    correcting = Server.sorting.correct(hers, 1, Edit.of(sorted, corrected))
    expect head.send(correcting) fails e and e.message == refusal
    expect head.send(Server.sorting.take_back(look_at(head, hers, 1))) fails e
      and e.message == refusal

    record_cracks(head, hers, 5, 0)
    expect head.send(correcting) == corrected
    head.send(Server.sorting.take_back(look_at(head, hers, 1)))
    expect summary_of(head, hers).waiting == 60
  })
}

test "an accident's late cracks are left out of the usual loss" {
  play(() => {
    scene = cracked_firing()
    mark_accident(scene.head, 1, "Cooled too fast")
    expect scene.figures()[3..] == [10, 139]
    record_cracks(scene.hasan, scene.hers, 5, 14)
    expect scene.figures() == [36, 24, 14, 10, 139]
    fired = scene.head.send(Server.firings.one(1)).summary.fired
    expect fired.all_kiln_losses == 24 and fired.total() == 60
  })
}

test "a closed set stays closed, and its late cracks go in the bar of the day of sorting" {
  play(() => {
    (master, elif) = (signed_in("admin"), joined("Elif"))
    set = assign_set(master, elif, 48)
    wait(24h)
    log_and_sort(master, elif, set, verdict_of(50, 0, 10))
    master.send(Server.sets.set_closed(look_at_set(master, set), true))
    wait(24h * 7)
    record_cracks(master, set, 0, 5)

    summary = summary_of(elif, set)
    expect summary.status is :closed and summary.fired.still_good == 45
    expect log_batch(elif, set, 4) fails e
      and e.message == "This set has been closed, so it takes no more batches."
    bars = master.send(Server.kiln.overview()).bars
    expect bars.map(it => (it.day, Int(it.fired.all_kiln_losses), Int(it.fired.total())))
      == [(march(2), 15, 60)]
  })
}

// ## On the page

fn save_cracks(tab: BrowserTab, number: Int) {
  tab.type("Tiles that cracked later", "{number}")
  tab.click("Save")
}

test "a master records, changes and removes late cracks, and the painter sees each" {
  play(() => {
    scene = sorted_firing()
    (tab, hers) = (scene.hasan.open_tab("/sets/{scene.hers}"), scene.elif.open_tab("/"))
    tab.click("Change batch 1")
    tab.click("Record late cracks")
    save_cracks(tab, 51)
    expect tab.has_text(css("dialog"), "Enter a number from 0 to 50,")
    save_cracks(tab, 5)

    hers.visit("/sets/{scene.hers}")
    for screen in [copy tab, copy hers] {
      expect screen.texts(css("td"))[2..7] == ["60", "45", "0", "15", "100%"]
      for text in ["5 cracked later", "Sorted by Head master", "45 of 48 accepted", "Underway"] {
        expect screen.is_visible(text)
      }
    }

    expect hers.is_visible("Start 4 more tiles") and not hers.is_visible("Change batch 1")
    for (was, now) in [(5, 2), (2, 0)] {
      tab.click("Change batch 1")
      tab.click("Record late cracks")
      expect tab.value("Tiles that cracked later") == "{was}"
      save_cracks(tab, now)
    }

    hers.reload()
    expect hers.is_visible("Finished") and not hers.screen().contains("cracked later")
    hers.click("History")
    expect hers.texts(css(".history p"))[..4] == [
      "Hasan removed batch 1's 2 late cracks.",
      "Hasan changed batch 1's late cracks from 5 to 2.",
      "Hasan recorded that 5 tiles of batch 1 cracked later.",
      "Head master sorted batch 1 into 50 accepted, 0 painting faults, 10 kiln losses.",
    ]
    expect hers.texts(css(".history .author"))[..3].all(it => it == "A master")
  })
}

test "a firing's screen records late cracks too, and it and the chart show them" {
  play(() => {
    tab = sorted_firing().hasan.open_tab("/kiln/firings/1")
    tab.click("Change Elif's batch 1 of Lale, Set 1")
    tab.click("Record late cracks")
    save_cracks(tab, 5)
    expect tab.is_visible("5 cracked later")
      and tab.texts(css("td"))[2..6] == ["60", "45", "0", "15"]
    expect tab.texts(css(".figure")) == ["15", "45", "0", "0"]
    tab.visit("/kiln")
    expect tab.is_visible("15 of 60") and tab.is_visible("Usual kiln loss: 25%")
  })
}

test "every screen shows the success rate that it did before the cracks" {
  play(() => {
    (master, elif) = (signed_in("admin"), joined("Elif"))
    set = assign_set(master, elif, 48)
    log_and_sort(master, elif, set, verdict_of(40, 10, 0))
    record_cracks(master, set, 0, 10)

    hers = elif.open_tab("/")
    expect hers.is_visible("80% success")
    for address in ["/", "/sets/{set}"] {
      hers.visit(address)
      expect hers.texts(css(".figure")) == ["80%", "10", "10", "0"]
      expect hers.is_visible("40 of 50 that survived the kiln, counting 10 that cracked later")
    }

    expect hers.texts(css("td"))[2..7] == ["50", "30", "10", "10", "80%"]
    tab = master.open_tab("/")
    expect tab.texts(css(".figure"))[3] == "80%" and tab.texts(css("td")).has("80%")
    tab.click("Apprentices")
    expect tab.texts(css("td"))[3..] == ["30", "10", "10", "80%"]
  })
}

test "a master who would change the outcomes is told to remove the late cracks first" {
  play(() => {
    scene = cracked_firing()
    tab = scene.head.open_tab("/sets/{scene.hers}")
    (item, button) =
      each(("Correct outcomes", "Save correction"), ("Take outcomes back", "Take back"))
    tab.click("Change batch 1")
    tab.click(item)
    expect tab.has_text(css("dialog"), "Remove this batch's late cracks first")
    expect not tab.is_visible(button)
    save_cracks(tab, 0)

    tab.click("Change batch 1")
    tab.click(item)
    expect tab.is_visible(button)
  })
}

test "a form that was opened before another master saved doesn't undo their number" {
  play(() => {
    scene = cracked_firing()
    tab = scene.hasan.open_tab("/sets/{scene.hers}")
    tab.click("Change batch 1")
    tab.click("Record late cracks")
    tab.type("Tiles that cracked later", "6")
    record_cracks(scene.head, scene.hers, 5, 7)
    wait(each(0s, 15s))
    tab.click("Save")
    expect tab.is_visible(css("dialog")) and scene.figures()[..2] == [43, 17]
  })
}

// ## Faulty tiles crack too

test "after late cracks in a batch with faults, a plan asks for enough" {
  play(() => {
    (head, elif, can) = (signed_in("admin"), joined("Elif"), joined("Can"))
    (hers, his) = (assign_set(head, elif, 1_000), assign_set(head, can, 100))
    scene = Scene { head, hasan: head, elif, can, hers, his }
    _ = fire_together(head, elif, hers, [verdict_of(800, 200, 0)])
    expect scene.figures() == [800, 0, 250, 0, 125]

    record_cracks(head, hers, 0, 200)
    expect scene.figures() == [600, 200, 667, 25, 167]
    fired = Tally { still_good: 600, faults: 200, all_kiln_losses: 200, late_cracks: 200 }
    detail = elif.send(Server.sets.one(hers))
    expect detail.summary.fired.success_rate() == 80 and detail.summary.odds.painting_rate == 80
    expect detail.batches[0].fired == fired
      and head.send(Server.firings.one(1)).summary.fired == fired

    kiln = head.open_tab("/kiln")
    expect kiln.texts(css("aside h2")) == ["Usual kiln loss: 25%"]
    expect kiln.has_text(css("aside"), "The usual loss allows for faulty tiles that crack later")
    expect kiln.has_text(css(".losses"), "200 of 1000")

    mark_accident(head, 1, "Power cut")
    expect scene.figures() == [600, 200, 556, 10, 139]
  })
}

test "the faulty tiles that count as lost come from everyone's totals, rounded down" {
  play(() => {
    (head, elif, can) = (signed_in("admin"), joined("Elif"), joined("Can"))
    (hers, his) = (assign_set(head, elif, 48), assign_set(head, can, 100))
    scene = Scene { head, hasan: head, elif, can, hers, his }
    log_and_sort(head, elif, hers, verdict_of(40, 15, 5))
    log_and_sort(head, can, his, verdict_of(10, 20, 10))
    expect head.send(Server.kiln.overview()).usual_loss == 15

    // 35 × 7 ÷ 50 is 4.9, so 15 + 7 + 4 of the 100 are lost.
    record_cracks(head, hers, 0, 7)
    expect scene.figures() == [33, 12, 28, 26, 369]
    expect summary_of(elif, hers).fired.success_rate() == 73
    expect summary_of(can, his).fired.success_rate() == 33
  })
}

test "a correction to kiln losses lowers the success rate, where late cracks raise the usual loss" {
  play(() => {
    (master, elif) = (signed_in("admin"), joined("Elif"))
    (set, sorted) = (assign_set(master, elif, 100), verdict_of(48, 12, 0))
    log_and_sort(master, elif, set, sorted)
    (is_correction, rate, loss) = each((true, 67, 40), (false, 80, 50))
    if is_correction {
      _ = master.send(Server.sorting.correct(set, 1, Edit.of(sorted, verdict_of(24, 12, 24))))
    } else {
      record_cracks(master, set, 0, 24)
    }

    summary = summary_of(elif, set)
    expect summary.fired.success_rate() == rate and summary.plan.to_start == 190
    expect master.send(Server.kiln.overview()).usual_loss == loss
  })
}
