// Who changed a set's batches, and how. An apprentice can check here why their figures moved.
import server/backend { User }
import ../share/batch { Batch, BatchSize, Painting }
import ../share/tally { Tally }
import ./account
import ./state
import ./state { State, Version }

pub type Change =
  | logged(tiles: BatchSize)
  | recounted(was: BatchSize, now: BatchSize)
  | details_edited
  | withdrawn(tiles: BatchSize)
  | sorted(outcomes: Tally)
  | corrected(was: Tally, now: Tally)
  | remark_edited
  | cracked(was: Int, now: Int)
  | taken_back(outcomes: Tally)
  | loaded(tiles: BatchSize)
  | taken_out
  | split(was: BatchSize, now: BatchSize, rest: Int)
  | split_off(tiles: BatchSize, from: Int)

pub data Entry {
  number: Int,
  revision: Int,
  by: Text,
  is_by_painter: Bool,  // `by` can't show this, since names change, and older ones may be shared.
  at: Moment,
  change: Change,
}

fn first_change(batch: Batch) -> Change {
  tiles = batch.painting.tiles
  if batch.split_from is some(from) { :split_off(tiles, from) } else { :logged(tiles) }
}

// One save may change several things, and each gets an entry of its own.
fn changes_between(was: Batch, now: Batch) -> List<Change> {
  var changes = List<Change>()
  (old_tiles, tiles) = (was.painting.tiles, now.painting.tiles)
  if was.loading is none and now.loading?.rest is some(rest) {
    changes.push(:split(old_tiles, tiles, rest))
  } else if tiles != old_tiles {
    changes.push(:recounted(old_tiles, tiles))
  }

  if now.painting != (Painting { ..was.painting, tiles }) { changes.push(:details_edited) }
  if was.loading is none and now.loading is not none { changes.push(:loaded(tiles)) }
  if was.loading is not none and now.loading is none { changes.push(:taken_out) }

  match (was.stage, now.stage) {
    (_, :withdrawn) => changes.push(:withdrawn(tiles))
    (:sorted(earlier), :sorted(later)) => {
      (old_outcomes, outcomes) = (earlier.verdict.tally(), later.verdict.tally())
      if outcomes != old_outcomes { changes.push(:corrected(old_outcomes, outcomes)) }
      if later.verdict.remark != earlier.verdict.remark { changes.push(:remark_edited) }
    }
    (:sorted(_), :waiting) => changes.push(:taken_back(was.tally()))
    (_, :sorted(_)) => changes.push(:sorted(now.tally()))
    (_, :waiting) => {}
  }

  if now.late_cracks != was.late_cracks { changes.push(:cracked(was.late_cracks, now.late_cracks)) }

  changes
}

// A master may load the tiles that they painted as an apprentice, but does that as a master.
fn is_work_at_kiln(change: Change) -> Bool {
  change is :loaded(_) | :taken_out | :split(_, _, _) | :split_off(_, _)
}

// The newest comes first.
export query of_set(user: User, db: State, set_id: Text) -> List<Entry> {
  caller = state.reader(user)
  painter_id = db.set_to_see(caller, set_id).apprentice_id
  versions = db.history_of(caller, set_id)
  authors = versions.map(((_, version)) => account.name_of(db.names, version.by))
  entries_for(versions, authors, painter_id)
}

// `authors` has the name of whoever saved each version.
fn entries_for(versions: [(Int, Version)], authors: [Text], painter_id: Str) -> List<Entry> {
  var entries = List<Entry>(), latest = Map<Int, Batch>()
  for i, (number, version) in versions {
    changes: List<Change> = match latest.get(number) {
      some(earlier) => changes_between(earlier, version.batch)
      none => [first_change(version.batch)]
    }

    for change in changes {
      entries.push(Entry {
        number,
        revision: version.batch.revision,
        by: authors[i],
        is_by_painter: version.by == painter_id and not is_work_at_kiln(change),
        at: version.at,
        change,
      })
    }

    latest[number] = version.batch
  }

  entries.sorted_by(entry => entry.at).reversed()
}
