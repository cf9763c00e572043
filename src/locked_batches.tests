// A batch is locked once it has been sorted, so that its painter can't edit or withdraw it.
import calls { Edit }
import test_tabs { css }
import server/scenarios { TestClient, kill, start }
import ../share/batch { Painting }
import ./batches
import ./helpers/accounts { id_of, joined, signed_in }
import ./helpers/work {
  assign_set, fire_together, load_kiln, locked_message, log_and_sort, log_batch, look_at, march,
  painted, part, sizes, sort_batch, summary_of, verdict_of,
}
import ./kiln
import ./loading
import ./main { play }
import ./people
import ./sorting

with scenarios, test_tabs

data Scene { master: TestClient, can: TestClient, set: Text }

// Can's first batch of 20 was sorted as 5, 15 and 0, and taken back. His second is sorted as 20, 0
// and 0, and his third has never been sorted.
fn one_locked_batch() -> Scene {
  (master, can) = (signed_in("admin"), joined("Can"))
  set = assign_set(master, can, 100)
  log_and_sort(master, can, set, verdict_of(5, 15, 0))
  log_and_sort(master, can, set, verdict_of(20, 0, 0))
  _ = log_batch(can, set, 20)
  expect summary_of(can, set).fired.success_rate() == 63
  master.send(Server.sorting.take_back(look_at(master, set, 1)))
  Scene { master, can, set }
}

test "a painter can't change a batch that's taken back, even as a master, but another master can" {
  play(() => {
    Scene { master, can, set } = one_locked_batch()
    if each(false, true) { master.send(Server.people.set_role(id_of(can), :master)) }
    if each(false, true) {
      kill()
      start([])
    }

    expect can.send(Server.batches.withdraw(look_at(can, set, 1))) fails e
      and e.message == locked_message
    changes = [
      painted(19),
      Painting { ..painted(20), day: march(1).plus_days(-1) else never },
      Painting { ..painted(20), note: "Top rack" },
    ]
    for changed in changes {
      expect can.send(Server.batches.amend(set, 1, Edit.of(painted(20), changed))) fails e
        and e.message == locked_message
    }

    _ = can.send(Server.batches.amend(set, 3, Edit.of(painted(20), painted(19))))
    can.send(Server.batches.withdraw(look_at(can, set, 3)))

    _ = master.send(Server.batches.amend(set, 1, Edit.of(painted(20), painted(19))))
    sort_batch(master, set, 1, verdict_of(5, 14, 0))
    expect summary_of(can, set).fired.success_rate() == 64
  })
}

test "a painter's screen has no menu for that batch or its rest, and another master's has" {
  play(() => {
    Scene { master, can, set } = one_locked_batch()
    if each(false, true) { master.send(Server.people.set_role(id_of(can), :master)) }
    his = can.open_tab("/sets/{set}")
    expect not his.is_visible("Change batch 1") and his.is_visible("Change batch 3")

    _ = load_kiln(master, [part(master, set, 1, 5)])
    his.reload()
    expect his.is_visible("Batch 4") and not his.is_visible("Change batch 4")

    tab = master.open_tab("/sets/{set}")
    tab.click("Change batch 4")
    expect tab.texts(css("[role=menuitem]")) == ["Enter outcomes", "Edit batch", "Withdraw batch"]
  })
}

test "a painter who has become a master still loads that batch, but can't withdraw its rest" {
  play(() => {
    Scene { master, can, set } = one_locked_batch()
    master.send(Server.people.set_role(id_of(can), :master))
    _ = load_kiln(can, [part(can, set, 1, 1)])
    expect sizes(can, set) == [1, 20, 20, 19]
    expect can.send(Server.kiln.overview()).unloaded.map(it => it.batch.allowed)
      == [[:edit, :withdraw, :load], [:load]]
    expect can.send(Server.batches.withdraw(look_at(can, set, 4))) fails e
      and e.message == locked_message
  })
}

test "a locked batch that's in the kiln is refused for that, until it's taken out" {
  play(() => {
    (head, can) = (signed_in("admin"), joined("Can"))
    set = assign_set(head, can, 100)
    _ = fire_together(head, can, set, [verdict_of(5, 15, 0)])
    head.send(Server.sorting.take_back(look_at(head, set, 1)))
    withdrawing = Server.batches.withdraw(look_at(can, set, 1))
    expect can.send(withdrawing) fails e
      and e.message == "This batch is in the kiln, so only a master can change it."

    head.send(Server.people.set_role(id_of(can), :master))
    expect can.send(withdrawing) fails e
      and e.message == "Another master has to change your own batch while it's in the kiln."

    menu = "Change Can's batch 1 of Lale, Set 1"
    screens: List<(Text, List<Text>)> = [
      ("/kiln", ["Recount batch", "Take out of the firing"]),
      ("/kiln/firings/1", ["Enter outcomes", "Recount batch", "Take out of the firing"]),
    ]
    for (address, items) in screens {
      (his, tab) = (can.open_tab(address), head.open_tab(address))
      expect his.has_text(css("main"), "Batch 1") and not his.is_visible(menu)
      tab.click(menu)
      expect tab.texts(css("[role=menuitem]")) == items
    }

    head.send(Server.loading.take_out(look_at(head, set, 1)))
    expect can.send(Server.batches.withdraw(look_at(can, set, 1))) fails e
      and e.message == locked_message
  })
}

test "a rest is only locked if it was split off after the sorting" {
  play(() => {
    (master, can) = (signed_in("admin"), joined("Can"))
    set = assign_set(master, can, 100)
    _ = log_batch(can, set, 20)
    _ = load_kiln(master, [part(master, set, 1, 12)])
    sort_batch(master, set, 1, verdict_of(4, 8, 0))
    master.send(Server.sorting.take_back(look_at(master, set, 1)))
    master.send(Server.loading.take_out(look_at(master, set, 1)))
    _ = load_kiln(master, [part(master, set, 1, 5)])
    expect sizes(can, set) == [5, 8, 7]

    his = can.open_tab("/sets/{set}")
    for number in 1..=3 {
      expect his.is_visible("Change batch {number}") == (number == 2)
    }

    replies = [1, 2, 3].map(it => can.post_call(Server.batches.withdraw(look_at(can, set, it))))
    expect replies.map(it => it.status()) == [403, 200, 403]
  })
}
