// A master loads waiting batches into a firing, or takes them out again.
import calls { Seen }
import server/backend { Tx }
import ../share/batch { Batch }
import ./batches
import ./batches { BatchRef }
import ./state
import ./state { BatchKey, State }

// A batch as the master saw it when they chose it.
pub data Pick { seen: BatchRef }

pub data Loaded { firing: Int }

// Adds the batches to the firing with the number `into`, or else to a new one.
export mutation load(edit db: State, edit tx: Tx, picks: List<Pick>, into: Int?) -> Loaded {
  state.writer(tx).permit_firings()
  if into is some(number) { _ = db.firing_to_see(state.writer(tx), number) }
  check_picks(db, tx, picks)

  firing = into else db.add_firing(tx)
  for pick in picks { db.load_batch(tx, pick.seen.key(), firing) }
  Loaded { firing }
}

fn check_picks(db: State, tx: Tx, picks: [Pick]) {
  if picks.is_empty() { fail calls.invalid("Choose at least one batch to load.") }

  var chosen = Set<BatchKey>()
  for pick in picks {
    key = pick.seen.key()
    if chosen.has(key) { fail calls.invalid("A batch can only be loaded once.") }
    (_, batch) = db.batch_to_act_on(state.writer(tx), key, :load_batch)
    batches.check_waiting(batch)
    if batch.loading is not none { fail calls.invalid("This batch is already in a firing.") }
    batches.check_unchanged(Seen.of(pick.seen), batch)
    chosen.add(key)
  }
}

export mutation take_out(edit db: State, edit tx: Tx, seen: Seen<BatchRef>) {
  key = seen.value.key()
  (painter_id, batch) = db.batch_to_act_on(state.writer(tx), key, :change_loaded)
  batches.check_waiting(batch)
  if batch.loading is none { fail calls.invalid("This batch isn't in a firing.") }
  batches.check_unchanged(seen, batch)
  db.save_batch(tx, key, painter_id, Batch { ..batch, loading: none })
  db.remove_from_firing(key)
}
