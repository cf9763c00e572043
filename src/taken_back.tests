// Once a batch has been sorted, its painter can't correct or withdraw it.
import calls { Edit }
import test_tabs { css }
import server/scenarios { TestClient, kill, start }
import ../share/batch { Painting }
import ./batches
import ./helpers/accounts { id_of, joined, signed_in }
import ./helpers/work {
  assign_set, load_kiln, locked_message, log_and_sort, log_batch, look_at, march, painted, part,
  sizes, sort_batch, summary_of, verdict_of,
}
import ./main { play }
import ./people
import ./sorting

with scenarios, test_tabs

data Scene { master: TestClient, can: TestClient, set: Text }

// Can's first batch of 20 was sorted as 5, 15 and 0, and taken back. His second is sorted as 20, 0
// and 0, and his third has never been sorted.
fn taken_back() -> Scene {
  (master, can) = (signed_in("admin"), joined("Can"))
  set = assign_set(master, can, 100)
  log_and_sort(master, can, set, verdict_of(5, 15, 0))
  log_and_sort(master, can, set, verdict_of(20, 0, 0))
  _ = log_batch(can, set, 20)
  expect summary_of(can, set).fired.success_rate() == 63
  master.send(Server.sorting.take_back(look_at(master, set, 1)))
  Scene { master, can, set }
}

test "a painter can't change a batch that's taken back, even as a master, but another master can" {
  play(() => {
    Scene { master, can, set } = taken_back()
    if each(false, true) { master.send(Server.people.set_role(id_of(can), :master)) }
    if each(false, true) {
      kill()
      start([])
    }

    expect can.send(Server.batches.withdraw(look_at(can, set, 1))) fails e
      and e.message == locked_message
    changes = [
      painted(19),
      Painting { ..painted(20), day: march(1).plus_days(-1) else never },
      Painting { ..painted(20), note: "Top rack" },
    ]
    for changed in changes {
      expect can.send(Server.batches.amend(set, 1, Edit.of(painted(20), changed))) fails e
        and e.message == locked_message
    }

    _ = can.send(Server.batches.amend(set, 3, Edit.of(painted(20), painted(19))))
    can.send(Server.batches.withdraw(look_at(can, set, 3)))

    _ = master.send(Server.batches.amend(set, 1, Edit.of(painted(20), painted(19))))
    sort_batch(master, set, 1, verdict_of(5, 14, 0))
    expect summary_of(can, set).fired.success_rate() == 64
  })
}

test "a painter's screen has no menu for that batch or its rest, and another master's has" {
  play(() => {
    Scene { master, can, set } = taken_back()
    if each(false, true) { master.send(Server.people.set_role(id_of(can), :master)) }
    his = can.open_tab("/sets/{set}")
    expect not his.is_visible("Change batch 1") and his.is_visible("Change batch 3")

    _ = load_kiln(master, [part(master, set, 1, 5)])
    his.reload()
    expect his.is_visible("Batch 4") and not his.is_visible("Change batch 4")

    tab = master.open_tab("/sets/{set}")
    tab.click("Change batch 4")
    expect tab.texts(css("[role=menuitem]")) == ["Enter outcomes", "Edit batch", "Withdraw batch"]
  })
}

test "a painter who has become a master still loads that batch, but can't withdraw its rest" {
  play(() => {
    Scene { master, can, set } = taken_back()
    master.send(Server.people.set_role(id_of(can), :master))
    _ = load_kiln(can, [part(can, set, 1, 1)])
    expect sizes(can, set) == [1, 20, 20, 19]
    expect can.send(Server.batches.withdraw(look_at(can, set, 4))) fails e
      and e.message == locked_message
  })
}
