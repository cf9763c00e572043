// After a firing, a master divides each batch into accepted tiles, painting faults and kiln losses.
// Some of those that were accepted may crack later.
import calls { Edit, Seen }
import server/backend { Tx }
import ../share/batch { Batch, BatchRef, Painting, Sorting, Verdict }
import ./batches
import ./state
import ./state { State }

fn check_adds_up(verdict: Verdict, painting: Painting) {
  // A Batch's `where` only refuses a wrong total. This also says that a right one is never refused.
  claim succeeds == (verdict.accepted + verdict.faults + verdict.kiln_losses == painting.tiles)

  total = verdict.tally().total()
  if total != painting.tiles {
    fail calls.invalid(
      "These add up to {total}, but the batch has {painting.tiles.with_noun("tile", "tiles")}."
    )
  }
}

fn check_no_late_cracks(batch: Batch) {
  if batch.late_cracks > 0 {
    fail calls.invalid(
      "This batch has late cracks. Remove them first, and then you can change its outcomes."
    )
  }
}

export mutation sort(edit db: State, edit tx: Tx, seen: Seen<BatchRef>, verdict: Verdict) {
  key = seen.value.key()
  (painter_id, batch) = db.batch_to_act_on(state.writer(tx), key, :sort)
  batches.check_unchanged(seen, batch)
  check_adds_up(verdict, batch.painting)

  sorting = Sorting { verdict, master_id: tx.user_id, at: tx.now }
  db.save_batch(tx, key, painter_id, Batch { ..batch, stage: :sorted(sorting) })
}

export mutation correct(
  edit db: State,
  edit tx: Tx,
  set_id: Text,
  number: Int,
  change: Edit<Verdict>,
) -> Verdict {
  key = (set_id, number)
  (painter_id, batch) = db.batch_to_act_on(state.writer(tx), key, :correct)
  earlier = batch.sorting() else never
  check_no_late_cracks(batch)
  verdict = change.over(earlier.verdict)
  check_adds_up(verdict, batch.painting)

  if verdict != earlier.verdict {
    sorting = Sorting { ..earlier, verdict, master_id: tx.user_id }
    db.save_batch(tx, key, painter_id, Batch { ..batch, stage: :sorted(sorting) })
  }

  verdict
}

// For outcomes that were entered on the wrong batch. It then awaits firing again.
export mutation take_back(edit db: State, edit tx: Tx, seen: Seen<BatchRef>) {
  key = seen.value.key()
  (painter_id, batch) = db.batch_to_act_on(state.writer(tx), key, :take_back)
  check_no_late_cracks(batch)
  batches.check_unchanged(seen, batch)
  db.save_batch(tx, key, painter_id, Batch { ..batch, stage: :waiting })
}

// Sets how many of a batch's accepted tiles have cracked since it was sorted. 0 removes them.
export mutation record_cracks(
  edit db: State,
  edit tx: Tx,
  set_id: Text,
  number: Int,
  change: Edit<Int>,
) -> Int {
  key = (set_id, number)
  (painter_id, batch) = db.batch_to_act_on(state.writer(tx), key, :record_cracks)
  accepted = batch.sorting()?.verdict.accepted else never
  late_cracks = change.over(batch.late_cracks)
  if not (0 <= late_cracks <= accepted) {
    fail calls.invalid(
      "Enter a number from 0 to {accepted.with_commas()}, which is how many were accepted at sorting."
    )
  }

  if late_cracks != batch.late_cracks {
    db.save_batch(tx, key, painter_id, Batch { ..batch, late_cracks })
  }

  late_cracks
}
