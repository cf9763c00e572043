// A master loads waiting batches into a firing, or takes them out again.
import calls { Seen }
import server/backend { Tx }
import ../share/batch { Batch, BatchRef, BatchSize }
import ./account
import ./batches
import ./state
import ./state { BatchKey, Portion, State }

// A batch as the master saw it when they chose it, and how many of its tiles to load.
pub data Pick { seen: BatchRef, tiles: BatchSize }

fn portion_of(pick: Pick) -> Portion { Portion { batch: pick.seen.key(), tiles: pick.tiles } }

// The tiles of a batch that weren't loaded, which need a tray of their own.
pub data NewTray { painter: Text, set_number: Int, number: Int, tiles: Int, split_from: Int }

pub data Loaded { firing: Int, new_trays: List<NewTray> }

// Adds the batches to the firing with the number `into`, or else to a new one.
export mutation load(edit db: State, edit tx: Tx, picks: List<Pick>, into: Int?) -> Loaded {
  state.writer(tx).permit_firings()
  if into is some(number) { _ = db.firing_to_see(state.writer(tx), number) }
  check_picks(db, tx, picks)

  firing = into else db.add_firing(tx)
  db.load_batches(tx, picks.map(portion_of), firing)
  new_trays = picks.filter_map(pick => tray_left_by(db, tx, pick.seen.key())) catch _ {
    panic("a master sees the batches that they've just saved")
  }

  Loaded { firing, new_trays }
}

fn tray_left_by(db: State, tx: Tx, key: BatchKey) -> NewTray? {
  caller = state.writer(tx)
  (painter_id, loaded) = db.batch_to_see(caller, key)
  number = try loaded.loading?.rest
  (_, rest) = db.batch_to_see(caller, (copy key.0, number))
  NewTray {
    painter: account.name_of(db.names, painter_id),
    set_number: db.set_to_see(caller, key.0).number,
    number,
    tiles: rest.painting.tiles,
    split_from: key.1,
  }
}

spec fn is_good(db: State, tx: Tx, pick: Pick) -> Bool {
  db.can_load(tx, portion_of(pick))
    and db.saved_batch(pick.seen.key())?.revision == pick.seen.revision
}

// They're all checked before any is loaded, so that none can be a batch that this load adds.
fn check_picks(db: State, tx: Tx, picks: [Pick]) {
  proved require tx.role >= 1
  claim succeeds
    == (not picks.is_empty()
      and picks.all_distinct(it => it.seen.key())
      and every it in picks { is_good(db, tx, it) })

  if picks.is_empty() { fail calls.invalid("Choose at least one batch to load.") }

  var chosen = Set<BatchKey>()
  for done, pick in picks {
    invariant every key: BatchKey {
      chosen.has(key) == any it in picks[..done] { it.seen.key() == key }
    }

    invariant picks[..done].all_distinct(it => it.seen.key())
    invariant every it in picks[..done] { is_good(db, tx, it) }

    key = pick.seen.key()
    if chosen.has(key) { fail calls.invalid("A batch can only be loaded once.") }
    (_, batch) = db.batch_to_act_on(state.writer(tx), key, :load)
    batches.check_unchanged(Seen.of(pick.seen), batch)
    if pick.tiles > batch.painting.tiles {
      fail calls.invalid(
        "You can't load {pick.tiles} tiles from a batch of {batch.painting.tiles}."
      )
    }

    // The rest is a new batch, whose day may not have come if the server's clock was set back.
    if pick.tiles < batch.painting.tiles { batches.check_not_ahead(batch.painting, tx.now) }
    chosen.add(key)
  }
}

export mutation take_out(edit db: State, edit tx: Tx, seen: Seen<BatchRef>) {
  key = seen.value.key()
  (painter_id, batch) = db.batch_to_act_on(state.writer(tx), key, :take_out)
  batches.check_unchanged(seen, batch)
  db.save_batch(tx, key, painter_id, Batch { ..batch, loading: none })
  db.remove_from_firing(key)
}
