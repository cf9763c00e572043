// A firing as a master sees it, with its batches and how they came out.
import time
import server/backend { User }
import ../share/tally { Tally }
import ../share/terms { Pattern }
import ./accidents { MarkRef }
import ./account
import ./batches
import ./batches { ShownBatch }
import ./state
import ./state { BatchKey, Caller, State }

// A batch among other people's, with what tells its tray from theirs.
pub data Tray { batch: ShownBatch, painter: Text, set_number: Int, motif: Text, pattern: Pattern }

pub fn trays(db: State, caller: Caller, keys: [BatchKey]) -> List<Tray> {
  db.offers(caller, keys).map(offer => {
    set = db.set_to_see(caller, offer.key.0)
    Tray {
      batch: batches.shown(db, caller, offer),
      painter: account.name_of(db.names, set.apprentice_id),
      set_number: set.number,
      motif: set.terms.motif,
      pattern: set.terms.pattern,
    }
  })
}

pub data ShownAccident { mark: MarkRef, by: Text }

pub data FiringSummary {
  key number: Int,
  day: time.Date,
  batch_count: Int,
  tiles: Int,
  fired: Tally,  // those of its tiles that have been sorted
  accident: ShownAccident?,
}

pub fn summary(db: State, caller: Caller, number: Int) -> FiringSummary {
  firing = db.firing_to_see(caller, number)
  keys = db.batches_in(caller, number)
  var tiles = 0, fired = Tally {}
  for key in keys {
    (_, batch) = db.batch_to_see(caller, key)
    tiles += batch.painting.tiles
    fired = fired.plus(batch.tally())
  }

  accident = firing.accident.map(it => ShownAccident {
    mark: MarkRef { firing: number, reason: it.reason, at: it.at },
    by: account.name_of(db.names, it.master_id),
  })

  FiringSummary { number, day: firing.day, batch_count: keys.size, tiles, fired, accident }
}

pub data FiringDetail { summary: FiringSummary, trays: List<Tray> }

export query one(user: User, db: State, number: Int) -> FiringDetail {
  caller = state.reader(user)
  FiringDetail {
    summary: summary(db, caller, number),
    trays: trays(db, caller, db.batches_in(caller, number)),
  }
}

// Every firing that there has been, oldest first.
export query list(user: User, db: State) -> List<FiringSummary> {
  caller = state.reader(user)
  db.firing_numbers(caller).map(number => summary(db, caller, number))
}
