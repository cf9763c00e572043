// Logging a batch, and putting it right while it awaits firing.
import calls { Edit, Seen }
import time
import zone
import server/backend { Tx }
import ../share/batch { Batch, BatchRef, Painting, Verdict }
import ../share/calendar { workshop_day }
import ../share/tally { Tally }
import ./account
import ./state
import ./state { BatchAction, Caller, Offer, State, TileSet }

pub data ShownBatch {
  reference: BatchRef,
  painting: Painting,
  verdict: Verdict?,
  fired: Tally?,
  sorted_by: Text?,
  is_withdrawn: Bool,
  loaded_on: time.Date?,
  accident: Text?,  // The reason, if its firing was one.
  allowed: List<BatchAction>,
}

pub fn shown(db: State, caller: Caller, offer: Offer) -> ShownBatch {
  Offer { key, batch, allowed } = offer
  sorting = batch.sorting()
  ShownBatch {
    reference: BatchRef { set_id: key.0, number: key.1, revision: batch.revision },
    painting: batch.painting,
    verdict: sorting?.verdict,
    fired: if batch.stage is :sorted(_) { batch.tally() } else { none },
    sorted_by: sorting.map(it => account.name_of(db.names, it.master_id)),
    is_withdrawn: batch.stage is :withdrawn,
    loaded_on: batch.loading?.day,
    accident: if batch.loading is none { none } else { db.accident_reason(caller, key) },
    allowed,
  }
}

pub fn check_unchanged(seen: Seen<BatchRef>, batch: Batch) {
  seen.check_unchanged(
    BatchRef { ..seen.value, revision: batch.revision },
    message: "This batch has changed since you saw it. Look it over, and try again.",
  )
}

pub fn check_not_ahead(painting: Painting, now: Moment) {
  if painting.day > workshop_day(now) {
    fail calls.invalid("That day hasn't come yet.", field: "day")
  }
}

// Tiles may be painted before a master enters their set, but a much earlier day is mistyped.
const max_days_before_set = 30

fn check_not_too_early(painting: Painting, set: TileSet) {
  claim succeeds == (workshop_day(set.assigned_at).day_number() - painting.day.day_number() <= 30)

  earliest = workshop_day(set.assigned_at).day_number() - max_days_before_set
  if painting.day.day_number() < earliest {
    named = zone.format("%B %-d, %Y", time.Date.from_day_number(earliest).start_of_day())
    fail calls.invalid(
      "That's too long before this set was assigned. The earliest day is {named}.",
      field: "day",
    )
  }
}

// Returns the batch's number, which the painter marks on its tray.
export mutation log(edit db: State, edit tx: Tx, set_id: Text, painting: Painting) -> Int {
  set = db.set_to_act_on(state.writer(tx), set_id, :log_batch)
  if set.is_closed {
    fail calls.invalid("This set has been closed, so it takes no more batches.")
  }

  check_not_ahead(painting, tx.now)
  check_not_too_early(painting, set)
  db.check_daily_limit(tx)
  db.add_batch(tx, set_id, painting)
}

export mutation amend(
  edit db: State,
  edit tx: Tx,
  set_id: Text,
  number: Int,
  change: Edit<Painting>,
) -> Painting {
  key = (set_id, number)
  (painter_id, batch) = db.batch_to_see(state.writer(tx), key)
  state.check_waiting(batch)
  painting = change.over(batch.painting)
  is_recount =
    batch.loading is not none and painting == (Painting { ..batch.painting, tiles: painting.tiles })
  db.permit(state.writer(tx), if is_recount { :recount } else { :edit }, key, painter_id, batch)
  check_not_ahead(painting, tx.now)

  // A batch that an older release saved can be changed in other ways, and keep its day.
  if painting.day != batch.painting.day {
    check_not_too_early(painting, db.set_to_see(state.writer(tx), set_id))
  }

  db.check_daily_limit(tx)

  if painting != batch.painting {
    db.save_batch(tx, key, painter_id, Batch { ..batch, painting })
  }

  painting
}

export mutation withdraw(edit db: State, edit tx: Tx, seen: Seen<BatchRef>) {
  key = seen.value.key()
  (painter_id, batch) = db.batch_to_act_on(state.writer(tx), key, :withdraw)
  check_unchanged(seen, batch)
  db.check_daily_limit(tx)
  db.save_batch(tx, key, painter_id, Batch { ..batch, stage: :withdrawn })
}
