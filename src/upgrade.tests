// Starts the server on data that today's rules wouldn't let in, as an earlier release saved it.
import calls { Edit, Seen }
import test_tabs { css }
import server/scenarios { anonymous, becomes_true, start, wait }
import ./account
import ./batches
import ./firings
import ./helpers/accounts { id_of, invited, signed_in }
import ./helpers/earlier_release { odd_names, play_before_upgrade, play_upgraded }
import ./helpers/work {
  assign_set, fire_together, load_kiln, locked_message, log_batch, look_at, look_at_set, march,
  mark_accident, part, record_cracks, summary_of, verdict_of,
}
import ./kiln
import ./people
import ./sets
import ./sorting

fn numbers_and_targets(login: Str) -> List<(Int, Int)> {
  signed_in(login).send(Server.sets.list()).map(it => (it.number, Int(it.terms.target)))
}

test "older sets are numbered as they were assigned, and keep their figures" with scenarios {
  play_upgraded(:older_sets, () => {
    (master, elif) = (signed_in("admin"), signed_in("elif"))
    expect numbers_and_targets("elif") == [(1, 48), (2, 20), (3, 30)]
    expect numbers_and_targets("can") == [(1, 10)]

    // The kiln's usual loss is 16%, and the painting rates are 77%, 73% and 70%. So her sets need
    // 39 ÷ 84% ÷ 77% less the 12, 20 ÷ 84% ÷ 73%, and 20 ÷ 84% ÷ 70%, which is just over 34.
    sets = elif.send(Server.sets.list())
    expect sets.map(it => (it.fired.success_rate() else -1, Int(it.waiting), Int(it.plan.to_start)))
      == [(82, 12, 49), (-1, 0, 33), (67, 0, 35)]
    expect sets[2].status is :closed

    master.send(Server.sets.delete(look_at_set(master, sets[1].id)))
    start([])
    _ = assign_set(master, elif, 5)
    expect numbers_and_targets("elif") == [(1, 48), (3, 30), (4, 5)]
  })
}

test "an upgrade that's cut short gives the same numbers" with scenarios {
  play_before_upgrade(:older_sets, () => {
    simulate(() => {
      start([])
      wait(1s)
    })

    // A start that fails, as when it can't listen, ends the program. Without `autostart`, nothing
    // starts it again or waits for it to listen.
    wait(30s)
    if not scenarios.program_is_running() { start([]) }
    expect becomes_true(30s, () => anonymous().get("/healthz").end is :status(200))
    expect numbers_and_targets("elif") == [(1, 48), (2, 20), (3, 30)]
  })
}

test "an older batch keeps a day that's too early, and nothing is stopped"
    with scenarios, test_tabs {
  play_upgraded(:older_sets, () => {
    (master, elif) = (signed_in("admin"), signed_in("elif"))
    set = elif.send(Server.sets.list())[0].id
    tab = elif.open_tab("/sets/{set}")
    tab.click("Change batch 2")
    tab.click("Edit batch")
    tab.type("Tiles in the batch", "10")
    tab.type("Day it was painted", "2026-03-06")
    tab.click("Save")
    expect tab.has_text(css("dialog"), "The earliest day is February 3, 2027.")
    tab.type("Day it was painted", "2026-03-05")
    tab.click("Save")

    batch = elif.send(Server.sets.one(set)).batches[1]
    expect batch.painting.tiles == 10 and "{batch.painting.day}" == "2026-03-05"
    seen = Seen.of(batch.reference)
    master.send(each(Server.batches.withdraw(seen), Server.sorting.sort(seen, verdict_of(9, 1, 0))))
  })
}

test "the rest of an older batch keeps a day that's too early" with scenarios {
  play_upgraded(:older_sets, () => {
    (master, elif) = (signed_in("admin"), signed_in("elif"))
    set = elif.send(Server.sets.list())[0].id
    _ = load_kiln(master, [part(master, set, 2, 5)])
    rest = elif.send(Server.sets.one(set)).batches[2].painting
    expect rest.tiles == 7 and "{rest.day}" == "2026-03-05"
  })
}

test "older batches are in no firing, and an accident brings the oldest back into the usual loss"
    with scenarios {
  play_upgraded(:hundred_batches, () => {
    (master, elif) = (signed_in("admin"), signed_in("elif"))
    upgraded = master.send(Server.kiln.overview())
    expect upgraded.usual_loss == 9 and master.send(Server.firings.list()).is_empty()
    expect upgraded.bars.map(it => (it.day, Int(it.fired.all_kiln_losses), Int(it.fired.total())))
      == [(march(1), 100, 100), (march(2), 0, 330), (march(3), 0, 330), (march(4), 0, 330)]

    set = elif.send(Server.sets.list())[0].id
    expect fire_together(master, elif, set, [verdict_of(0, 0, 10)]) == 1
    expect master.send(Server.kiln.overview()).usual_loss == 1
    mark_accident(master, 1, "Power cut")
    marked = master.send(Server.kiln.overview())
    expect marked.usual_loss == 9 and marked.bars[..4] == upgraded.bars
  })
}

test "older batches have no late cracks, and recording some doesn't bring one into the last hundred"
    with scenarios {
  play_upgraded(:hundred_and_one_batches, () => {
    (master, elif) = (signed_in("admin"), signed_in("elif"))
    upgraded = elif.send(Server.sets.list())[0]
    expect upgraded.fired == verdict_of(50, 0, 10).tally() and upgraded.status is :finished
    expect signed_in("can").send(Server.sets.list())[0].plan.to_start == 1_000
    expect master.send(Server.kiln.overview()).usual_loss == 0

    record_cracks(master, upgraded.id, 0, 5)
    expect master.send(Server.kiln.overview()).usual_loss == 0
    expect summary_of(elif, upgraded.id).plan.to_start == 3
  })
}

test "a painter can't withdraw a batch that an older release took back, or its rest"
    with scenarios {
  play_upgraded(:locked_batch, () => {
    (master, can) = (signed_in("admin"), signed_in("can"))
    set = can.send(Server.sets.list())[0].id
    expect can.send(Server.batches.withdraw(look_at(can, set, 1))) fails e
      and e.message == locked_message

    _ = load_kiln(master, [part(master, set, 1, 5)])
    withdrawing = Server.batches.withdraw(look_at(can, set, 2))
    expect can.send(withdrawing) fails e and e.message == locked_message
    master.send(withdrawing)
    expect summary_of(can, set).waiting == 5
  })
}

test "people who already share a name keep it, and it blocks nothing else" with scenarios {
  play_upgraded(:older_sets, () => {
    master = signed_in("admin")
    for can in [signed_in("can"), signed_in("other-can")] {
      _ = log_batch(can, assign_set(master, can, 10), 5)
      expect can.send(Server.account.me()).name == "Can"
    }

    master.send(Server.people.invite("Can", "invited-can@example.com", :apprentice))
    _ = master.send(Server.account.rename(Edit.of("Head master", "Head master")))
    _ = invited("deniz")
    expect invited("fourth-can", name: "Can") fails e and e.message == "That name is taken."

    // Once it's changed, it has to be to a name that's free.
    id = id_of(signed_in("other-can"))
    expect master.send(Server.people.rename(id, Edit.of("Can", "CAN"))) fails e
      and e.message == "That name is taken."
    expect master.send(Server.people.rename(id, Edit.of("Can", "Can Demir"))) == "Can Demir"
  })
}

test "older names with invisible characters stay until a master changes them" with scenarios {
  play_upgraded(:odd_names, () => {
    master = signed_in("admin")
    for (login, name) in odd_names {
      expect signed_in(login).send(Server.account.me()).name == name
    }

    (login, name) = odd_names[each(0..odd_names.size)]
    id = id_of(signed_in(login))
    expect master.send(Server.people.rename(id, Edit.of(name, name))) == name
    expect master.send(Server.people.rename(id, Edit.of(name, "ELIF"))) fails e
      and e.message == "That name is taken."
    expect master.send(Server.people.rename(id, Edit.of(name, "Elif Kaya"))) == "Elif Kaya"
  })
}
