// What several screens work out from the summaries of sets.
import ../../share/tally { Tally }
import ../../src/progress { SetSummary }

pub fn is_active(set: SetSummary) -> Bool { set.status is :underway | :overdue }

// How many of the set's missing tiles will probably come from those that await firing.
pub fn on_the_way(set: SetSummary) -> Int {
  min(set.odds.likely_accepted(set.waiting), set.plan.missing)
}

pub fn total_fired(sets: [SetSummary]) -> Tally {
  claim result.still_good == sets.sum(set => set.fired.still_good)
  claim result.faults == sets.sum(set => set.fired.faults)
  claim result.all_kiln_losses == sets.sum(set => set.fired.all_kiln_losses)
  claim result.late_cracks == sets.sum(set => set.fired.late_cracks)

  var total = Tally {}
  for set in sets { total = total.plus(set.fired) }
  total
}
