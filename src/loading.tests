import calls { Edit }
import tasks
import server/scenarios { TestClient, kill, start, wait }
import ../share/batch { Painting }
import ./batches
import ./helpers/accounts { id_of, invited, joined, signed_in }
import ./helpers/work {
  assign_set, load_kiln, log_and_sort, log_batch, look_at, march, painted, part, sizes, summary_of,
  verdict_of, whole,
}
import ./history
import ./main { play }
import ./people
import ./sets

with scenarios

fn days_loaded(person: TestClient, set_id: Str) -> List<Int?> {
  person.send(Server.sets.one(set_id)).batches.map(it => it.loaded_on.map(on => Int(on.day)))
}

test "a master loads batches as a new firing or into an old one, and no figure moves" {
  play(() => {
    (master, elif, can) = (signed_in("admin"), joined("elif"), joined("can"))
    (hers, his) = (assign_set(master, elif, 48), assign_set(master, can, 20))
    for _ in 0..4 { _ = log_batch(elif, hers, 5) }
    _ = log_batch(can, his, 12)
    figures = master.send(Server.sets.list())

    expect load_kiln(master, [whole(master, hers, 1), whole(master, his, 1)]) == 1
    wait(24h)
    expect load_kiln(master, [whole(master, hers, 2)]) == 2
    wait(36h)  // It's still the third in UTC.
    expect load_kiln(master, [whole(master, hers, 3)], into: 1) == 1
    expect load_kiln(master, [whole(master, hers, 4)], into: each(0, 3)) fails e
      and e.kind is :not_found

    expect days_loaded(elif, hers) == [1, 2, 4, none] and days_loaded(can, his) == [1]
    expect master.send(Server.sets.list()) == figures
    expect elif.send(Server.history.of_set(hers))[0].change == :loaded(5)
  })
}

test "a load with anything wrong in it saves nothing, and uses up no number" {
  play(() => {
    (master, elif, can) = (signed_in("admin"), joined("elif"), joined("can"))
    (hers, his) = (assign_set(master, elif, 48), assign_set(master, can, 20))
    _ = (log_batch(elif, hers, 30), log_batch(can, his, 12))
    (good, stale) = (part(master, hers, 1, 18), whole(master, his, 1))
    _ = can.send(Server.batches.amend(his, 1, Edit.of(painted(12), painted(10))))
    log_and_sort(master, can, his, verdict_of(4, 1, 1))
    can.send(Server.batches.withdraw(log_batch(can, his, 5)))
    _ = log_batch(can, his, 5)
    _ = load_kiln(master, [whole(master, his, 4)])

    refusals: List<(List<Pick>, Text)> = [
      ([], "Choose at least one batch to load."),
      ([good, stale], "This batch has changed since you saw it. Look it over, and try again."),
      ([good, good], "A batch can only be loaded once."),
      ([good, whole(master, his, 2)], "This batch has already been fired and sorted."),
      ([good, whole(master, his, 3)], "This batch has been withdrawn."),
      ([good, whole(master, his, 4)], "This batch is already in a firing."),
      ([Pick { ..good, tiles: 31 }], "You can't load 31 tiles from a batch of 30."),

      // This is what the first pick would add.
      (
        [good, Pick { seen: BatchRef { ..good.seen, number: 2 }, tiles: 12 }],
        "There's no such batch.",
      ),
    ]
    before = elif.send(Server.sets.one(hers))
    for (picks, refusal) in refusals {
      expect load_kiln(master, picks) fails e and e.message == refusal
      expect load_kiln(master, picks, into: 1) fails e and e.message == refusal
      expect elif.send(Server.sets.one(hers)) == before
    }

    // A pick of no tiles can only be written by hand.
    request = `{"picks":[{"seen":{"set_id":"ID","number":1,"revision":1},"tiles":0}],"into":null}`
    refusal = master.post("/_calls/loading/load", request.replace("ID", hers))
    expect refusal.status() == 400 and refusal.body.contains("A batch has 1 to 1,000 tiles.")

    expect sizes(elif, hers) == [30] and load_kiln(master, [good]) == 2
  })
}

test "if two masters load a batch at the same moment, just one succeeds" {
  play(() => {
    (head, (usta, _), elif) = (signed_in("admin"), invited("usta", :master), joined("elif"))
    (set, masters) = (assign_set(head, elif, 48), [copy head, usta])
    _ = log_batch(elif, set, 30)
    loading = Server.loading.load([part(head, set, 1, 18)], none)
    simulate(only: [], () => {
      expect tasks.map_index(2, i => masters[i].post_call(loading).status()).sorted() == [200, 400]
      expect days_loaded(elif, set) == [1, none] and sizes(elif, set) == [18, 12]
    })
  })
}

test "only a master loads the kiln, and does so as a master even with their own tiles" {
  play(() => {
    (master, elif) = (signed_in("admin"), joined("elif"))
    set = assign_set(master, elif, 48)
    _ = log_batch(elif, set, 30)
    expect load_kiln(elif, [whole(elif, set, 1)], into: each(none, 1)) fails e
      and e.kind is :forbidden

    master.send(Server.people.set_role(id_of(elif), :master))
    expect load_kiln(elif, [part(elif, set, 1, 18)]) == 1
    expect elif.send(Server.history.of_set(set)).map(it => it.is_by_painter)
      == [false, false, false, true]
  })
}

test "its painter can't change a loaded batch or take it out, even once she's a master" {
  play(() => {
    (master, elif) = (signed_in("admin"), joined("elif"))
    set = assign_set(master, elif, 48)
    before_loading = log_batch(elif, set, 30)
    _ = load_kiln(master, [whole(master, set, 1)])
    if each(false, true) { master.send(Server.people.set_role(id_of(elif), :master)) }

    expect elif.send(Server.batches.amend(set, 1, Edit.of(painted(30), painted(20)))) fails e
      and e.kind is :forbidden
    for seen in [before_loading, look_at(elif, set, 1)] {
      expect elif.send(Server.batches.withdraw(seen)) fails e and e.kind is :forbidden
      expect elif.send(Server.loading.take_out(seen)) fails e and e.kind is :forbidden
    }
  })
}

test "a master recounts a loaded batch, but has to take it out to change anything else" {
  play(() => {
    (master, elif) = (signed_in("admin"), joined("elif"))
    set = assign_set(master, elif, 48)
    _ = log_batch(elif, set, 30)
    _ = load_kiln(master, [whole(master, set, 1)])
    before_recount = look_at(master, set, 1)
    _ = master.send(Server.batches.amend(set, 1, Edit.of(painted(30), painted(31))))

    changed = each(
      Painting { ..painted(31), note: "Top rack" },
      Painting { tiles: 20, day: march(1).plus_days(-1) else never },
    )
    amending = Server.batches.amend(set, 1, Edit.of(painted(31), changed))
    refusal = "This batch is in the kiln, so it can only be recounted. Take it out first."
    expect master.send(amending) fails e and e.message == refusal
    expect master.send(Server.batches.withdraw(look_at(master, set, 1))) fails e
      and e.message == refusal
    expect master.send(Server.loading.take_out(before_recount)) fails e
      and e.code == "changed_elsewhere"

    master.send(Server.loading.take_out(look_at(master, set, 1)))
    expect master.send(Server.loading.take_out(look_at(master, set, 1))) fails e
      and e.message == "This batch isn't in a firing."
    _ = master.send(amending)
    master.send(Server.batches.withdraw(look_at(master, set, 1)))
  })
}

test "a firing goes with its last batch, and its number isn't used again, even after a crash" {
  play(() => {
    (master, elif) = (signed_in("admin"), joined("elif"))
    set = assign_set(master, elif, 48)
    _ = (log_batch(elif, set, 30), log_batch(elif, set, 5))
    _ = load_kiln(master, [whole(master, set, 1)])
    _ = load_kiln(master, [whole(master, set, 2)], into: 1)
    master.send(Server.loading.take_out(look_at(master, set, 1)))
    expect load_kiln(master, [whole(master, set, 1)], into: 1) == 1
    for number in 1..=2 {
      master.send(Server.loading.take_out(look_at(master, set, number)))
    }

    kill()
    start([])
    expect load_kiln(master, [whole(master, set, 1)], into: 1) fails e and e.kind is :not_found
    expect load_kiln(master, [whole(master, set, 1)]) == 2
    expect elif.send(Server.history.of_set(set)).filter(it => it.number == 2).map(it => it.change)
      == [:taken_out, :loaded(5), :logged(5)]
  })
}

test "a batch that's recounted by its painter as it's loaded is either loaded or recounted" {
  play(() => {
    (master, elif) = (signed_in("admin"), joined("elif"))
    set = assign_set(master, elif, 48)
    _ = log_batch(elif, set, 30)
    loading = Server.loading.load([whole(master, set, 1)], none)
    recounting = Server.batches.amend(set, 1, Edit.of(painted(30), painted(10)))
    simulate(only: [], () => {
      are_saved = tasks.map_index(2, i => match i {
        0 => master.post_call(loading).status() == 200
        else => elif.post_call(recounting).status() == 200
      })

      outcome =
        (are_saved[0], are_saved[1], summary_of(elif, set).waiting, days_loaded(elif, set)[0])
      expect outcome is (true, false, 30, some(1)) | (false, true, 10, none)
    })
  })
}

test "each batch that's split gets the set's next number, and can be split again" {
  play(() => {
    (master, elif) = (signed_in("admin"), joined("Elif"))
    (_, set) = (assign_set(master, elif, 5), assign_set(master, elif, 48))
    _ = (log_batch(elif, set, 1_000), log_batch(elif, set, 2), log_batch(elif, set, 7))
    elif.send(Server.batches.withdraw(log_batch(elif, set, 9)))
    figures = summary_of(elif, set)

    picks = [part(master, set, 2, 1), whole(master, set, 3), part(master, set, 1, 1)]
    expect master.send(Server.loading.load(picks, none)).new_trays == [
      NewTray { painter: "Elif", set_number: 2, number: 5, tiles: 1, split_from: 2 },
      NewTray { painter: "Elif", set_number: 2, number: 6, tiles: 999, split_from: 1 },
    ]

    _ = load_kiln(master, [part(master, set, 6, 998)])
    master.send(Server.loading.take_out(look_at(master, set, 6)))
    _ = load_kiln(master, [part(master, set, 6, 990)])
    expect sizes(elif, set) == [1, 1, 7, 9, 1, 990, 1, 8] and summary_of(elif, set) == figures
    expect elif.send(Server.history.of_set(set))
        .filter(it => it.number == 6)
        .map(it => it.change)
        .reversed()
      == [
        :split_off(999, 1), :split(999, 998, 7), :loaded(998), :taken_out, :split(998, 990, 8),
        :loaded(990),
      ]
  })
}

test "a load is saved whole or not at all, and once, through crashes and lost replies" {
  play(() => {
    (master, elif) = (signed_in("admin"), joined("elif"))
    set = assign_set(master, elif, 48)
    _ = (log_batch(elif, set, 30), log_batch(elif, set, 12))
    loading = Server.loading.load([part(master, set, 1, 18), whole(master, set, 2)], none)
    simulate(() => { _ = master.post_call(loading) })

    wait(30s)
    saved = (sizes(elif, set), days_loaded(elif, set))
    expect saved == ([30, 12], [none, none]) or saved == ([18, 12, 12], [1, 1, none])
    expect master.post_call(loading).status() == if saved.0.size == 2 { 200 } else { 400 }
    expect sizes(elif, set) == [18, 12, 12] and load_kiln(master, [whole(master, set, 3)]) == 2
  })
}
