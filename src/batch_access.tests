// Tries every action on a batch in every position, as each kind of person.
import calls { Edit }
import server/scenarios { TestClient }
import ./batches
import ./firings
import ./helpers/accounts { id_of, joined, signed_in }
import ./helpers/work {
  assign_set, load_kiln, log_batch, look_at, painted, sort_batch, verdict_of, whole,
}
import ./kiln
import ./loading
import ./main { play }
import ./people
import ./sets
import ./sorting
import ./state { BatchAction }

with scenarios

type Person = painter | promoted_painter | other_master

// What has happened to the batch since it was logged.
type Past = nothing | loaded | sorted | sorted_in_kiln | taken_back | taken_back_in_kiln | withdrawn

// These are NOTES.md's table, written out by hand.
table may(person: Person, past: Past) -> List<BatchAction> {
  :painter          | :nothing                       => [:edit, :withdraw]
  :promoted_painter | :nothing                       => [:edit, :withdraw, :load]
  :promoted_painter | :taken_back                    => [:load]
  :other_master     | :nothing or :taken_back        => [:edit, :withdraw, :load, :sort]
  :other_master     | :loaded or :taken_back_in_kiln => [:recount, :take_out, :sort]
  :other_master     | :sorted or :sorted_in_kiln     => [:correct, :take_back, :record_cracks]
  _                 | _                              => []
}

const verdict = verdict_of(5, 15, 0)

fn is_in_kiln(past: Past) -> Bool { past is :loaded | :sorted_in_kiln | :taken_back_in_kiln }

// Returns the id of a new set, whose one batch has that past.
fn set_with(master: TestClient, painter: TestClient, past: Past) -> Text {
  set = assign_set(master, painter, 100)
  seen = log_batch(painter, set, 20)
  if past is :withdrawn { painter.send(Server.batches.withdraw(seen)) }
  if is_in_kiln(past) { _ = load_kiln(master, [whole(master, set, 1)]) }
  if past is :nothing | :loaded | :withdrawn { return set }

  sort_batch(master, set, 1, verdict)
  if past is :taken_back | :taken_back_in_kiln {
    master.send(Server.sorting.take_back(look_at(master, set, 1)))
  }

  set
}

// Returns the reply's status.
fn attempt(person: TestClient, set: Str, action: BatchAction) -> Int {
  seen = look_at(person, set, 1)
  reply = match action {
    :edit =>
      person.post_call(Server.batches.amend(set, 1, Edit.of(painted(20), painted(20, note: "Top"))))
    :withdraw => person.post_call(Server.batches.withdraw(seen))
    :load => person.post_call(Server.loading.load([whole(person, set, 1)], none))
    :recount => person.post_call(Server.batches.amend(set, 1, Edit.of(painted(20), painted(19))))
    :take_out => person.post_call(Server.loading.take_out(seen))
    :sort => person.post_call(Server.sorting.sort(seen, verdict))
    :correct =>
      person.post_call(Server.sorting.correct(set, 1, Edit.of(verdict, verdict_of(20, 0, 0))))
    :take_back => person.post_call(Server.sorting.take_back(seen))
    :record_cracks => person.post_call(Server.sorting.record_cracks(set, 1, Edit.of(0, 1)))
  }

  reply.status()
}

test "each screen is sent just the actions that the server then accepts" {
  set_time_limit(2m)
  (person, past) = (each(Person.all), each(Past.all))
  play(() => {
    (master, can) = (signed_in("admin"), joined("Can"))
    sets = BatchAction.all.map(_ => set_with(master, can, past))
    if person is :promoted_painter { master.send(Server.people.set_role(id_of(can), :master)) }
    (client, allowed) = (if person is :other_master { master } else { can }, may(person, past))

    expect client.send(Server.sets.one(sets[0])).batches[0].allowed == allowed
    if person is not :painter {
      overview = client.send(Server.kiln.overview())
      var trays = overview.unloaded + overview.unsorted.flat_map(it => it.trays)
      if is_in_kiln(past) { trays.append(client.send(Server.firings.one(1)).trays) }
      expect trays.all(it => it.batch.allowed == allowed)
      expect trays.is_empty() == (past is :sorted | :withdrawn)
    }

    for i, action in BatchAction.all {
      // Outside the kiln, a recount is just an edit.
      asked = if action is :recount and not is_in_kiln(past) { BatchAction.edit } else { action }
      status = attempt(client, sets[i], action)
      expect if allowed.has(asked) { status == 200 } else { status is 400 | 403 }
    }
  })
}
