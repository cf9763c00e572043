// The kiln as a master sees it: what awaits firing, and what the latest firings have lost.
import time
import server/backend { User }
import ../share/calendar { workshop_day }
import ../share/tally { Tally }
import ../share/terms { Pattern }
import ./account
import ./batches
import ./batches { ShownBatch }
import ./state
import ./state { Caller, State }

pub data WaitingBatch {
  batch: ShownBatch,
  painter: Text,
  set_number: Int,
  motif: Text,
  pattern: Pattern,
  may_sort: Bool,
}

// All the batches that were sorted on one day.
pub data Firing { key day: time.Date, fired: Tally }

// Both lists have the oldest first.
pub data Kiln { waiting: List<WaitingBatch>, firings: List<Firing>, usual_loss: Int }

const firings_shown = 12

export query overview(user: User, db: State) -> Kiln {
  caller = state.reader(user)
  Kiln {
    waiting: waiting_batches(db, caller),
    firings: latest_firings(db, caller),
    usual_loss: db.workshop_kiln_loss(),
  }
}

fn waiting_batches(db: State, caller: Caller) -> List<WaitingBatch> {
  var waiting = List<WaitingBatch>()
  for row in db.all_batches(caller).all_by(it => it.waiting_since) {
    (key, stored) = (row.key(), row.value())
    batch = caller.open(stored) else panic("a master sees every batch")
    set = db.set_to_see(caller, key.0)
    waiting.push(WaitingBatch {
      batch: batches.shown(db, caller, key, batch),
      painter: account.name_of(db.names, stored.owner),
      set_number: set.number,
      motif: set.terms.motif,
      pattern: set.terms.pattern,
      may_sort: caller.may(:sort_batch, stored.owner),
    })
  }

  waiting
}

fn latest_firings(db: State, caller: Caller) -> List<Firing> {
  var by_day = Map<time.Date, Tally>()
  for row in db.all_batches(caller).all_by(it => it.sorted_at).reversed() {
    stored = row.value()
    sorting = caller.open(stored)?.sorting() else panic("that index has only sorted batches")
    day = workshop_day(sorting.at)
    if by_day.size == firings_shown and not by_day.has(day) { break }
    by_day[day] = (by_day.get(day) else Tally {}).plus(sorting.verdict.tally())
  }

  by_day.map((day, fired) => Firing { day, fired }).reversed()
}
