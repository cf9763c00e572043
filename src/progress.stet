// How far each set has come. Nothing here is saved, so a corrected batch corrects every figure.
import time
import ../share/plan { KilnLoss, Odds, Plan, plan_for, usual_painting_rate }
import ../share/tally { Tally }
import ../share/terms { Terms }
import ./state { TileSet, Work }

// A set is finished once it has enough accepted tiles, whether or not it has been closed.
pub type Status = underway | overdue | finished | closed

pub data SetSummary {
  key id: Text,
  apprentice_id: Text,
  apprentice: Text,
  terms: Terms,
  status: Status,
  fired: Tally,
  waiting: Size,  // tiles that await firing
  odds: Odds,
  plan: Plan,
}

// What's the same for every set in one reply.
pub data Conditions { today: time.Date, kiln_loss: KilnLoss }

data Sums { set_id: Text, fired: Tally, waiting: Size }

fn add_up(work: Work) -> Sums {
  Sums {
    set_id: work.id,
    fired: Tally {
      accepted: work.batches.sum(((_, batch)) => batch.tally().accepted),
      faults: work.batches.sum(((_, batch)) => batch.tally().faults),
      kiln_losses: work.batches.sum(((_, batch)) => batch.tally().kiln_losses),
    },
    waiting: work.batches.sum(((_, batch)) => batch.tiles_waiting()),
  }
}

fn status_of(set: TileSet, fired: Tally, today: time.Date) -> Status {
  spec is_short = fired.accepted < set.terms.target
  claim (result is :finished) == not is_short
  claim (result is :closed) == (is_short and set.is_closed)
  claim (result is :overdue)
    == (is_short and not set.is_closed and set.terms.due is some(day) and today > day)

  if fired.accepted >= set.terms.target { return :finished }
  if set.is_closed { return :closed }
  if set.terms.due is some(due) and due < today { :overdue } else { :underway }
}

// A painter's sets are summed up together, since each one's plan leans on the others.
pub fn summaries(all_work: [Work], painter_name: Str, conditions: Conditions) -> List<SetSummary> {
  sums = all_work.map(add_up)

  List.filled_by(all_work.size, i => {
    (Work { id, set, .. }, Sums { fired, waiting, .. }) = (all_work[i], sums[i])
    odds = Odds {
      painting_rate: usual_painting_rate(fired, fired_elsewhere(sums, id)),
      kiln_loss: conditions.kiln_loss,
    }

    SetSummary {
      id,
      apprentice_id: set.apprentice_id,
      apprentice: painter_name,
      terms: set.terms,
      status: status_of(set, fired, conditions.today),
      fired,
      waiting,
      odds,
      plan: plan_for(set.terms.target, fired, waiting, odds),
    }
  })
}

fn fired_elsewhere(sums: [Sums], set_id: Str) -> Tally {
  var total = Tally {}
  for done in sums {
    if done.set_id != set_id { total = total.plus(done.fired) }
  }

  total
}
