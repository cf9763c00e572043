// The kiln as a master sees it: what awaits firing, and what the latest firings have lost.
import time
import server/backend { User }
import ../share/calendar { workshop_day }
import ../share/tally { Tally }
import ./firings
import ./firings { FiringSummary, Tray }
import ./state
import ./state { Caller, State }

// A firing, and those of its batches that haven't been sorted.
pub data Unsorted { firing: FiringSummary, trays: List<Tray> }

// A firing's sorted tiles, or else all that were sorted in no firing on one day.
pub data Bar { day: time.Date, fired: Tally, firing: Int? = none, is_accident: Bool = false }

// Each list has the oldest first.
pub data Kiln { unsorted: List<Unsorted>, unloaded: List<Tray>, bars: List<Bar>, usual_loss: Int }

const bars_shown = 12

export query overview(user: User, db: State) -> Kiln {
  caller = state.reader(user)
  var by_firing = Map<Int, List<Tray>>(), unloaded = List<Tray>()
  waiting = db.all_batches(caller).all_by(it => it.waiting_since).keys()
  for i, tray in take firings.trays(db, caller, waiting) {
    if tray.batch.loaded_on is not none and db.firing_with(caller, waiting[i]) is some(number) {
      by_firing.get_or_insert(number, []).push(tray)
    } else {
      unloaded.push(tray)
    }
  }

  unsorted = by_firing.map((number, trays) => Unsorted {
    firing: firings.summary(db, caller, number),
    trays,
  })

  Kiln {
    unsorted: unsorted.sorted_by(it => it.firing.number),
    unloaded,
    bars: latest_bars(db, caller),
    usual_loss: db.workshop_kiln_loss(),
  }
}

fn latest_bars(db: State, caller: Caller) -> List<Bar> {
  bars = (daily_bars(db, caller) + firing_bars(db, caller)).sorted_by(bar => bar.day)
  bars[max(bars.size - bars_shown, 0)..]
}

fn firing_bars(db: State, caller: Caller) -> List<Bar> {
  var bars = List<Bar>()
  for number in db.firing_numbers(caller).reversed() {
    if bars.size == bars_shown { break }
    FiringSummary { day, fired, accident, .. } = firings.summary(db, caller, number)
    if fired.total() > 0 {
      bars.push(Bar { day, fired, firing: number, is_accident: accident is not none })
    }
  }

  bars.reversed()
}

fn daily_bars(db: State, caller: Caller) -> List<Bar> {
  var by_day = Map<time.Date, Tally>()
  for row in db.all_batches(caller).all_by(it => it.sorted_in_no_firing_at).reversed() {
    stored = row.value()
    batch = caller.open(stored) else panic("a master sees every batch")
    sorting = batch.sorting() else panic("that index has only sorted batches")
    day = workshop_day(sorting.at)
    if by_day.size == bars_shown and not by_day.has(day) { break }
    by_day[day] = (by_day.get(day) else Tally {}).plus(batch.tally())
  }

  by_day.map((day, fired) => Bar { day, fired }).reversed()
}
