// What each figure of a summary has to be, for the claims on the queries that send one. The tiles
// are counted from each batch's own fields, so a slip in the code that adds them up would show.
part of progress

// Whether each figure follows from the set's saved batches, and its painter's other sets.
pub spec fn is_true_of(db: State, summary: SetSummary, conditions: Conditions) -> Bool {
  opaque

  set = db.saved_set(summary.id) else return false
  all_sets = db.saved_sets(set.apprentice_id)
  accepted_elsewhere = all_sets.sum(((id, _)) => if id == summary.id {
    0
  } else {
    accepted_at_sorting(db.saved_batches(id))
  })

  faults_elsewhere =
    all_sets.sum(((id, _)) => if id == summary.id { 0 } else { faults_in(db.saved_batches(id)) })
  are_totals_of(db.saved_batches(summary.id), summary.fired, summary.waiting)
    and is_planned_for(summary, set, accepted_elsewhere, faults_elsewhere, conditions)
}

// Whether there's a true summary of each of the painter's sets, in order, and of no other.
pub spec fn are_true_of(
  db: State,
  painter_id: Str,
  summaries: [SetSummary],
  conditions: Conditions,
) -> Bool {
  sets = db.saved_sets(painter_id)
  summaries.size == sets.size and every i in 0..sets.size {
    summaries[i].id == sets[i].0 and is_true_of(db, summaries[i], conditions)
  }
}

// This is `is_true_of`, for work that has been read from the tables.
spec fn sums_up(summary: SetSummary, work: Work, all_work: [Work], conditions: Conditions) -> Bool {
  accepted_elsewhere =
    all_work.sum(it => if it.id == work.id { 0 } else { accepted_at_sorting(it.batches) })
  faults_elsewhere = all_work.sum(it => if it.id == work.id { 0 } else { faults_in(it.batches) })
  summary.id == work.id
    and are_totals_of(work.batches, summary.fired, summary.waiting)
    and is_planned_for(summary, work.set, accepted_elsewhere, faults_elsewhere, conditions)
}

// `status_of` and `plan_for` have claims of their own.
spec fn is_planned_for(
  summary: SetSummary,
  set: TileSet,
  accepted_elsewhere: Int,
  faults_elsewhere: Int,
  conditions: Conditions,
) -> Bool {
  opaque

  SetSummary { fired, waiting, odds, .. } = summary
  summary.apprentice_id == set.apprentice_id
    and summary.number == set.number
    and summary.terms == set.terms
    and summary.status == status_of(set, fired, conditions.today)
    and odds.kiln_loss == conditions.kiln_loss
    and odds.painting_rate == painting_rate_for(
      fired.still_good + fired.late_cracks,
      fired.faults,
      accepted_elsewhere,
      faults_elsewhere,
    )
    and summary.plan == plan_for(set.terms.target, fired, waiting, odds)
}

spec fn are_totals_of(batches: [(Int, Batch)], fired: Tally, waiting: Int) -> Bool {
  fired.still_good == accepted_at_sorting(batches) - cracked_in(batches)
    and fired.late_cracks == cracked_in(batches)
    and fired.faults == faults_in(batches)
    and fired.all_kiln_losses == lost_at_sorting(batches) + cracked_in(batches)
    and waiting
      == batches.sum(((_, it)) => if it.stage is :waiting { it.painting.tiles } else { 0 })
}

spec fn accepted_at_sorting(batches: [(Int, Batch)]) -> Int {
  batches.sum(((_, it)) => if it.stage is :sorted(by) { by.verdict.accepted } else { 0 })
}

spec fn faults_in(batches: [(Int, Batch)]) -> Int {
  batches.sum(((_, it)) => if it.stage is :sorted(by) { by.verdict.faults } else { 0 })
}

spec fn lost_at_sorting(batches: [(Int, Batch)]) -> Int {
  batches.sum(((_, it)) => if it.stage is :sorted(by) { by.verdict.kiln_losses } else { 0 })
}

spec fn cracked_in(batches: [(Int, Batch)]) -> Int { batches.sum(((_, it)) => it.late_cracks) }

pub spec fn has_summary(summaries: [SetSummary], set_id: Str) -> Bool {
  any summary in summaries { summary.id == set_id }
}

pub spec fn has_no_set_twice(summaries: [SetSummary]) -> Bool {
  every j in 0..summaries.size {
    every i in 0..j { summaries[i].id != summaries[j].id }
  }
}
