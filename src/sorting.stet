// After a firing, a master divides each batch into accepted tiles, painting faults and kiln losses.
import calls { Edit, Seen }
import server/backend { Tx }
import ../share/batch { Batch, Painting, Sorting, Verdict }
import ./batches
import ./batches { BatchRef }
import ./state
import ./state { BatchKey, State }

fn check_adds_up(verdict: Verdict, painting: Painting) {
  // A Batch's `where` only refuses a wrong total. This also says that a right one is never refused.
  claim succeeds == (verdict.accepted + verdict.faults + verdict.kiln_losses == painting.tiles)

  total = verdict.tally().fired()
  if total != painting.tiles {
    fail calls.invalid(
      "These add up to {total}, but the batch has {painting.tiles.with_noun("tile", "tiles")}."
    )
  }
}

fn sorting_of(batch: Batch) -> Sorting {
  batch.sorting()
    else fail calls.invalid("This batch is no longer sorted. Someone has taken its outcomes back.")
}

// The rules would all hold if every request were refused, or saved wrongly. So each mutation claims
// when it's accepted, and what it saves.
spec fn is_another_master(db: State, tx: Tx, key: BatchKey) -> Bool {
  tx.role >= 1 and db.painter_of(key) != tx.user_id
}

export mutation sort(edit db: State, edit tx: Tx, seen: Seen<BatchRef>, verdict: Verdict) {
  spec asked = (seen.value.set_id, seen.value.number)
  claim succeeds
    == ((old db).saved_batch(asked) is some(was)
      and is_another_master(old db, old tx, asked)
      and was.stage is :waiting
      and was.revision == seen.value.revision
      and verdict.accepted + verdict.faults + verdict.kiln_losses == was.painting.tiles)
  claim if succeeds {
    db.saved_batch(asked)?.stage is some(:sorted(by)) and by.verdict == verdict
  }

  claim db.differs_only_in_batch(old db, asked)

  key = seen.value.key()
  (painter_id, batch) = db.batch_to_act_on(state.writer(tx), key, :sort_batch)
  batches.check_waiting(batch)
  batches.check_unchanged(seen, batch)
  check_adds_up(verdict, batch.painting)

  sorting = Sorting { verdict, master_id: tx.user_id, at: tx.now }
  db.save_batch(tx, key, painter_id, Batch { ..batch, stage: :sorted(sorting) })
}

export mutation correct(
  edit db: State,
  edit tx: Tx,
  set_id: Text,
  number: Int,
  change: Edit<Verdict>,
) -> Verdict {
  spec asked = (set_id, number)
  claim succeeds
    == ((old db).saved_batch(asked) is some(was)
      and is_another_master(old db, old tx, asked)
      and was.stage is :sorted(by)
      and change.over(by.verdict) returns typed
      and typed.accepted + typed.faults + typed.kiln_losses == was.painting.tiles)
  claim if succeeds {
    (old db).saved_batch(asked)?.stage is some(:sorted(was))
      and db.saved_batch(asked)?.stage is some(:sorted(now))
      and now.verdict == change.over(was.verdict)
      and result == now.verdict
  }

  claim db.differs_only_in_batch(old db, asked)

  key = (set_id, number)
  (painter_id, batch) = db.batch_to_act_on(state.writer(tx), key, :sort_batch)
  earlier = sorting_of(batch)
  verdict = change.over(earlier.verdict)
  check_adds_up(verdict, batch.painting)

  if verdict != earlier.verdict {
    sorting = Sorting { ..earlier, verdict, master_id: tx.user_id }
    db.save_batch(tx, key, painter_id, Batch { ..batch, stage: :sorted(sorting) })
  }

  verdict
}

// For outcomes that were entered on the wrong batch. It then awaits firing again.
export mutation take_back(edit db: State, edit tx: Tx, seen: Seen<BatchRef>) {
  spec asked = (seen.value.set_id, seen.value.number)
  claim succeeds
    == ((old db).saved_batch(asked) is some(was)
      and is_another_master(old db, old tx, asked)
      and was.stage is :sorted(_)
      and was.revision == seen.value.revision)
  claim if succeeds { db.saved_batch(asked)?.stage == :waiting }
  claim db.differs_only_in_batch(old db, asked)

  key = seen.value.key()
  (painter_id, batch) = db.batch_to_act_on(state.writer(tx), key, :sort_batch)
  _ = sorting_of(batch)
  batches.check_unchanged(seen, batch)
  db.save_batch(tx, key, painter_id, Batch { ..batch, stage: :waiting })
}
