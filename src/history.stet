// Who changed a set's batches, and how. An apprentice can check here why their figures moved.
import server/backend { User }
import ../share/batch { Batch, BatchSize }
import ../share/tally { Tally }
import ./account
import ./state
import ./state { State, Version }

pub type Change =
  | logged(tiles: BatchSize)
  | recounted(was: BatchSize, now: BatchSize)
  | details_edited
  | withdrawn(tiles: BatchSize)
  | sorted(outcomes: Tally)
  | corrected(was: Tally, now: Tally)
  | remark_edited
  | taken_back(outcomes: Tally)

pub data Entry { number: Int, revision: Int, by: Text, at: Moment, change: Change }

fn change_between(was: Batch, now: Batch) -> Change {
  match (was.stage, now.stage) {
    (_, :withdrawn) => :withdrawn(now.painting.tiles)
    (:sorted(_), :sorted(_)) if was.tally() == now.tally() => :remark_edited
    (:sorted(_), :sorted(_)) => :corrected(was.tally(), now.tally())
    (:sorted(_), :waiting) => :taken_back(was.tally())
    (_, :sorted(_)) => :sorted(now.tally())
    _ if was.painting.tiles == now.painting.tiles => :details_edited
    else => :recounted(was.painting.tiles, now.painting.tiles)
  }
}

// The newest comes first.
export query of_set(user: User, db: State, set_id: Text) -> List<Entry> {
  entries_for(db.history_of(state.reader(user), set_id), db.names)
}

fn entries_for(versions: [(Int, Version)], names: account.Names) -> List<Entry> {
  var entries = List<Entry>(), latest = Map<Int, Batch>()
  for (number, version) in versions {
    change: Change = match latest.get(number) {
      some(earlier) => change_between(earlier, version.batch)
      none => :logged(version.batch.painting.tiles)
    }

    entries.push(Entry {
      number,
      revision: version.batch.revision,
      by: account.name_of(names, version.by),
      at: version.at,
      change,
    })

    latest[number] = version.batch
  }

  entries.sorted_by(entry => entry.at).reversed()
}
