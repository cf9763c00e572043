// How far each set has come. Nothing here is saved, so a corrected batch corrects every figure.
import time
import ../share/batch { Batch }
import ../share/plan { KilnLoss, Odds, Plan, plan_for, usual_painting_rate }
import ../share/tally { Tally }
import ../share/terms { Terms }
import ./account
import ./state { Caller, State, TileSet }

// A set is finished once it has enough accepted tiles, whether or not it has been closed.
pub type Status = underway | overdue | finished | closed

pub data SetSummary {
  key id: Text,
  apprentice_id: Text,
  apprentice: Text,
  terms: Terms,
  status: Status,
  fired: Tally,
  waiting: Size,  // tiles that await firing
  odds: Odds,
  plan: Plan,
}

// What's the same for every set in one reply.
pub data Conditions { today: time.Date, kiln_loss: KilnLoss }

data Work { fired: Tally = Tally {}, waiting: Size = 0 }

fn add_up(batches: [Batch]) -> Work {
  Work {
    fired: Tally {
      accepted: batches.sum(batch => batch.tally().accepted),
      faults: batches.sum(batch => batch.tally().faults),
      kiln_losses: batches.sum(batch => batch.tally().kiln_losses),
    },
    waiting: batches.sum(batch => batch.tiles_waiting()),
  }
}

fn status_of(set: TileSet, fired: Tally, today: time.Date) -> Status {
  spec is_short = fired.accepted < set.terms.target
  claim (result is :finished) == not is_short
  claim (result is :closed) == (is_short and set.is_closed)
  claim (result is :overdue)
    == (is_short and not set.is_closed and set.terms.due is some(day) and today > day)

  if fired.accepted >= set.terms.target { return :finished }
  if set.is_closed { return :closed }
  if set.terms.due is some(due) and due < today { :overdue } else { :underway }
}

// A painter's sets are summed up together, since each one's plan leans on the others.
pub fn summaries(
  db: State,
  caller: Caller,
  painter_id: Str,
  conditions: Conditions,
) -> List<SetSummary> {
  sets = db.sets_of(caller, painter_id)
  work = Map.of(sets.keys(), id => (copy id, add_up(db.batches_of(caller, id).values())))

  sets.map((id, set) => {
    Work { fired, waiting } = work.get(id) else panic("every set was added up")
    odds = Odds {
      painting_rate: usual_painting_rate(fired, fired_elsewhere(work, id)),
      kiln_loss: conditions.kiln_loss,
    }

    SetSummary {
      id,
      apprentice_id: painter_id,
      apprentice: account.name_of(db, painter_id),
      terms: set.terms,
      status: status_of(set, fired, conditions.today),
      fired,
      waiting,
      odds,
      plan: plan_for(set.terms.target, fired, waiting, odds),
    }
  })
}

fn fired_elsewhere(work: Map<Text, Work>, set_id: Str) -> Tally {
  var total = Tally {}
  for id, done in work {
    if id != set_id { total = total.plus(done.fired) }
  }

  total
}
