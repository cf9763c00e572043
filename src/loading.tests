import calls { Edit }
import tasks
import server/scenarios { TestClient, wait }
import ./account { joined, signed_in }
import ./batches { log_batch, look_at, painted }
import ./main { play }
import ./people { invited }
import ./sets { assign_set, id_of, march, summary_of }
import ./sorting { fire, verdict_of }
import ./history

with scenarios

// All of a batch, as it is now.
pub fn whole(person: TestClient, set_id: Str, number: Int) -> Pick {
  Pick { seen: look_at(person, set_id, number).value }
}

// Returns the firing's number.
pub fn load_kiln(master: TestClient, picks: List<Pick>, into: Int? = none) -> Int {
  master.send(Server.loading.load(picks, into)).firing
}

fn days_loaded(person: TestClient, set_id: Str) -> List<Int?> {
  person.send(Server.sets.one(set_id)).batches.map(it => it.loaded_on.map(on => Int(on.day)))
}

test "a master loads batches as a new firing or into an old one, and no figure moves" {
  play(() => {
    (master, elif, can) = (signed_in("admin"), joined("elif"), joined("can"))
    (hers, his) = (assign_set(master, elif, 48), assign_set(master, can, 20))
    for _ in 0..4 { _ = log_batch(elif, hers, 5) }
    _ = log_batch(can, his, 12)
    figures = master.send(Server.sets.list())

    expect load_kiln(master, [whole(master, hers, 1), whole(master, his, 1)]) == 1
    wait(24h)
    expect load_kiln(master, [whole(master, hers, 2)]) == 2
    wait(36h)  // It's still the third in UTC.
    expect load_kiln(master, [whole(master, hers, 3)], into: 1) == 1
    expect load_kiln(master, [whole(master, hers, 4)], into: each(0, 3)) fails e
      and e.kind is :not_found

    expect days_loaded(elif, hers) == [1, 2, 4, none] and days_loaded(can, his) == [1]
    expect master.send(Server.sets.list()) == figures
    expect elif.send(Server.history.of_set(hers))[0].change == :loaded(5)
  })
}

test "a load with anything wrong in it saves nothing, and uses up no number" {
  play(() => {
    (master, elif, can) = (signed_in("admin"), joined("elif"), joined("can"))
    (hers, his) = (assign_set(master, elif, 48), assign_set(master, can, 20))
    _ = (log_batch(elif, hers, 30), log_batch(can, his, 12))
    (good, stale) = (whole(master, hers, 1), whole(master, his, 1))
    _ = can.send(Server.batches.amend(his, 1, Edit.of(painted(12), painted(10))))
    fire(master, can, his, verdict_of(4, 1, 1))
    can.send(Server.batches.withdraw(log_batch(can, his, 5)))
    _ = log_batch(can, his, 5)
    _ = load_kiln(master, [whole(master, his, 4)])

    refusals: List<(List<Pick>, Text)> = [
      ([], "Choose at least one batch to load."),
      ([good, stale], "This batch has changed since you saw it. Look it over, and try again."),
      ([good, good], "A batch can only be loaded once."),
      ([good, whole(master, his, 2)], "This batch has already been fired and sorted."),
      ([good, whole(master, his, 3)], "This batch has been withdrawn."),
      ([good, whole(master, his, 4)], "This batch is already in a firing."),
    ]
    before = elif.send(Server.sets.one(hers))
    for (picks, refusal) in refusals {
      expect load_kiln(master, picks) fails e and e.message == refusal
      expect load_kiln(master, picks, into: 1) fails e and e.message == refusal
      expect elif.send(Server.sets.one(hers)) == before
    }

    expect load_kiln(master, [good]) == 2
  })
}

test "if two masters load a batch at the same moment, just one succeeds" {
  play(() => {
    (head, (usta, _), elif) = (signed_in("admin"), invited("usta", :master), joined("elif"))
    (set, masters) = (assign_set(head, elif, 48), [copy head, usta])
    _ = log_batch(elif, set, 30)
    loading = Server.loading.load([whole(head, set, 1)], none)
    simulate(only: [], () => {
      expect tasks.map_index(2, i => masters[i].post_call(loading).status()).sorted() == [200, 400]
      expect days_loaded(elif, set) == [1]
    })
  })
}

test "only a master loads the kiln, and does so as a master even with their own tiles" {
  play(() => {
    (master, elif) = (signed_in("admin"), joined("elif"))
    set = assign_set(master, elif, 48)
    _ = log_batch(elif, set, 30)
    expect load_kiln(elif, [whole(elif, set, 1)], into: each(none, 1)) fails e
      and e.kind is :forbidden

    master.send(Server.people.set_role(id_of(elif), :master))
    expect load_kiln(elif, [whole(elif, set, 1)]) == 1
    expect elif.send(Server.history.of_set(set)).map(it => it.is_by_painter) == [false, true]
  })
}
