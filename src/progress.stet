// How far each set has come. Nothing here is saved, so a corrected batch corrects every figure.
part figures

import time
import ../share/batch { Batch }
import ../share/plan { KilnLoss, Odds, Plan, painting_rate_for, plan_for, usual_painting_rate }
import ../share/tally { Tally }
import ../share/terms { Terms }
import ./account
import ./state { Caller, State, TileSet, Work }

// A set is finished once it has enough accepted tiles, whether or not it has been closed.
pub type Status = underway | overdue | finished | closed

pub data SetSummary {
  key id: Text,
  apprentice_id: Text,
  apprentice: Text,
  number: Int,
  terms: Terms,
  status: Status,
  fired: Tally,
  waiting: Size,  // tiles that await firing
  odds: Odds,
  plan: Plan,
}

// What's the same for every set in one reply.
pub data Conditions { today: time.Date, kiln_loss: KilnLoss }

data Sums { set_id: Text, fired: Tally, waiting: Size }

fn add_up(work: Work) -> Sums {
  claim result.set_id == work.id and are_totals_of(work.batches, result.fired, result.waiting)

  Sums {
    set_id: work.id,
    fired: Tally {
      still_good: work.batches.sum(((_, batch)) => batch.tally().still_good),
      faults: work.batches.sum(((_, batch)) => batch.tally().faults),
      all_kiln_losses: work.batches.sum(((_, batch)) => batch.tally().all_kiln_losses),
      late_cracks: work.batches.sum(((_, batch)) => batch.tally().late_cracks),
    },
    waiting: work.batches.sum(((_, batch)) => batch.tiles_waiting()),
  }
}

fn status_of(set: TileSet, fired: Tally, today: time.Date) -> Status {
  spec is_short = fired.still_good < set.terms.target
  claim (result is :finished) == not is_short
  claim (result is :closed) == (is_short and set.is_closed)
  claim (result is :overdue)
    == (is_short and not set.is_closed and set.terms.due is some(day) and today > day)

  if fired.still_good >= set.terms.target { return :finished }
  if set.is_closed { return :closed }
  if set.terms.due is some(due) and due < today { :overdue } else { :underway }
}

// Each set that the caller may see.
pub fn visible_summaries(db: State, caller: Caller, conditions: Conditions) -> List<SetSummary> {
  claim if db.names.has(caller.id) { succeeds }
  claim if succeeds {
    every summary in result {
      db.shows_set_to(caller, summary.id) and is_true_of(db, summary, conditions)
    }
  }

  claim if succeeds { has_no_set_twice(result) }
  claim if succeeds and db.is_valid() {
    every id: Text {
      if db.shows_set_to(caller, id) { has_summary(result, id) }
    }
  }

  claim if succeeds and db.visible_painters(caller) is [only] {
    summaries(db, caller, only, conditions) returns own and identical(result, own)
  }

  painters = db.visible_painters(caller)
  var all = List<SetSummary>()
  for done, painter_id in painters {
    invariant every summary in all {
      db.shows_set_to(caller, summary.id) and is_true_of(db, summary, conditions)
    }

    invariant if done == 0 { all.is_empty() }
    invariant if done == 1 {
      summaries(db, caller, painters[0], conditions) returns own and identical(all, own)
    }

    invariant has_no_set_twice(all)
    invariant every summary in all {
      db.saved_set(summary.id) is some(set) and painters[..done].has(set.apprentice_id)
    }

    invariant every id: Text {
      if db.saved_set(id) is some(set) and painters[..done].has(set.apprentice_id) {
        has_summary(all, id)
      }
    }

    all.append(summaries(db, caller, painter_id, conditions))
  }

  all
}

// Each of a painter's sets, oldest first.
pub fn summaries(
  db: State,
  caller: Caller,
  painter_id: Str,
  conditions: Conditions,
) -> List<SetSummary> {
  claim succeeds == (caller.sees_work_of(painter_id) and db.names.has(painter_id))
  claim if succeeds {
    are_true_of(db, painter_id, result, conditions) and has_no_set_twice(result)
  }

  claim if succeeds {
    every id: Text {
      has_summary(result, id) == (db.saved_set(id)?.apprentice_id == painter_id)
    }
  }

  sum_up_all(db.work_of(caller, painter_id), account.name_of(db.names, painter_id), conditions)
}

// A painter's sets are summed up together, since each one's plan leans on the others.
fn sum_up_all(all_work: [Work], painter_name: Str, conditions: Conditions) -> List<SetSummary> {
  claim result.size == all_work.size
  claim every i in 0..result.size { sums_up(result[i], all_work[i], all_work, conditions) }

  sums = all_work.map(add_up)
  List.filled_by(all_work.size, i => {
    elsewhere = fired_elsewhere(sums, all_work[i].id)
    prove elsewhere.still_good + elsewhere.late_cracks
      == all_work.sum(it => if it.id == all_work[i].id {
        0
      } else {
        accepted_at_sorting(it.batches)
      })

    prove elsewhere.faults
      == all_work.sum(it => if it.id == all_work[i].id { 0 } else { faults_in(it.batches) })
    sum_up(all_work[i].set, sums[i], elsewhere, painter_name, conditions)
  })
}

fn sum_up(
  set: TileSet,
  sums: Sums,
  elsewhere: Tally,
  painter_name: Str,
  conditions: Conditions,
) -> SetSummary {
  claim result.id == sums.set_id and result.fired == sums.fired and result.waiting == sums.waiting
  claim is_planned_for(
    result,
    set,
    elsewhere.still_good + elsewhere.late_cracks,
    elsewhere.faults,
    conditions,
  )

  Sums { set_id, fired, waiting } = sums
  odds = Odds {
    painting_rate: usual_painting_rate(fired, elsewhere),
    kiln_loss: conditions.kiln_loss,
  }

  SetSummary {
    id: set_id,
    apprentice_id: set.apprentice_id,
    apprentice: painter_name,
    number: set.number,
    terms: set.terms,
    status: status_of(set, fired, conditions.today),
    fired,
    waiting,
    odds,
    plan: plan_for(set.terms.target, fired, waiting, odds),
  }
}

fn fired_elsewhere(sums: [Sums], set_id: Str) -> Tally {
  claim result.still_good + result.late_cracks == sums.sum(it => if it.set_id == set_id {
    0
  } else {
    it.fired.still_good + it.fired.late_cracks
  })

  claim result.faults == sums.sum(it => if it.set_id == set_id { 0 } else { it.fired.faults })

  var total = Tally {}
  for done in sums {
    if done.set_id != set_id { total = total.plus(done.fired) }
  }

  total
}
