// What every change has to obey about batches. firing_rules.stet has more for those in the kiln.
part of state

fn keep_batch_rules(before: State, after: State, edit tx: saved_state.Tx) {
  logged_by_painter = tx.keeps_rule(
    "only its apprentice logs a batch for a set, and only while it's open",
    batches_logged_by_painter(before, after, tx),
  )
  proved require logged_by_painter

  same_painter = tx.keeps_rule(
    "a batch is never deleted or given to another painter",
    batches_stay_with_painter(before, after),
  )
  proved require same_painter

  sorted_by_master = tx.keeps_rule(
    "only a master enters outcomes, and never for their own tiles",
    outcomes_entered_by_master(before, after, tx),
  )
  proved require sorted_by_master

  cracks_by_master = tx.keeps_rule(
    "only a master records late cracks, and never for their own tiles",
    cracks_recorded_by_master(before, after, tx),
  )
  proved require cracks_by_master

  cracks_keep_outcomes = tx.keeps_rule(
    "a batch with late cracks keeps its outcomes, and who sorted it and when",
    cracked_batches_keep_outcomes(before, after),
  )
  proved require cracks_keep_outcomes

  changed_by_own = tx.keeps_rule(
    "only its painter or a master changes a batch",
    batches_changed_by_painter_or_master(before, after, tx),
  )
  proved require changed_by_own

  withdrawn_is_final =
    tx.keeps_rule("a withdrawn batch never changes", withdrawn_batches_stay(before, after))
  proved require withdrawn_is_final

  amended_in_time = tx.keeps_rule(
    "a batch is only corrected or withdrawn while it awaits firing",
    batches_amended_while_waiting(before, after),
  )
  proved require amended_in_time

  lock_holds = tx.keeps_rule(
    "once a batch has been sorted, its painter doesn't correct or withdraw it",
    painters_leave_locked_batches(before, after, tx),
  )
  proved require lock_holds

  starts_waiting = tx.keeps_rule(
    "a new batch awaits firing, and has its set's next number",
    new_batches_wait_in_turn(before, after),
  )
  proved require starts_waiting

  not_ahead = tx.keeps_rule(
    "no batch is painted on a day that hasn't come",
    nothing_painted_ahead(before, after, tx),
  )
  proved require not_ahead

  not_too_early = tx.keeps_rule(
    "no batch is given a day over 30 days before its set was assigned",
    nothing_painted_too_early(before, after),
  )
  proved require not_too_early
}

// The rest of a split batch isn't logged. `moves_keep_tiles` says what it has to be.
fn batches_logged_by_painter(before: State, after: State, tx: saved_state.Tx) -> Bool {
  after.batches.all_changes(before.batches, (key, old_row, new_row) => {
    if old_row is not none { return true }
    if split_from_in(new_row) is not none { return roles.is_master(tx.role) }
    set = after.sets.get(key.0) else return false
    set.apprentice_id == tx.user_id and new_row?.owner == tx.user_id and not set.is_closed
  })
}

fn batches_stay_with_painter(before: State, after: State) -> Bool {
  after.batches.all_changes(before.batches, (_, old_row, new_row) => {
    old_row is none or new_row?.owner == old_row?.owner
  })
}

fn outcomes_entered_by_master(before: State, after: State, tx: saved_state.Tx) -> Bool {
  after.batches.all_changes(before.batches, (_, old_row, new_row) => {
    sorting_in(old_row) == sorting_in(new_row)
      or (roles.is_master(tx.role) and new_row?.owner != tx.user_id)
  })
}

fn cracks_recorded_by_master(before: State, after: State, tx: saved_state.Tx) -> Bool {
  after.batches.all_changes(before.batches, (_, old_row, new_row) => {
    late_cracks_in(old_row) == late_cracks_in(new_row)
      or (roles.is_master(tx.role) and new_row?.owner != tx.user_id)
  })
}

// This covers the changes that add and remove the cracks, so neither can hide a correction.
fn cracked_batches_keep_outcomes(before: State, after: State) -> Bool {
  after.batches.all_changes(before.batches, (_, old_row, new_row) => {
    sorting_in(old_row) == sorting_in(new_row)
      or (late_cracks_in(old_row) == 0 and late_cracks_in(new_row) == 0)
  })
}

fn batches_changed_by_painter_or_master(before: State, after: State, tx: saved_state.Tx) -> Bool {
  after.batches.all_old_rows(before.batches, row => {
    row.owner == tx.user_id or roles.is_master(tx.role)
  })
}

fn withdrawn_batches_stay(before: State, after: State) -> Bool {
  after.batches.all_old_rows(before.batches, row => inside(row).stage is not :withdrawn)
}

// A correction has to leave the batch waiting too, so a master sorts the number that was logged.
fn batches_amended_while_waiting(before: State, after: State) -> Bool {
  after.batches.all_changes(before.batches, (_, old_row, new_row) => {
    (some(was), some(now)) = (old_row, new_row) else return true
    is_corrected = inside(now).painting != inside(was).painting
    match (inside(was).stage, inside(now).stage) {
      (:waiting, :waiting) => true
      (:sorted(_), :withdrawn) => false
      else => not is_corrected
    }
  })
}

// Loading part of a batch isn't a correction, and `moves_keep_tiles` says what that may change.
fn painters_leave_locked_batches(before: State, after: State, tx: saved_state.Tx) -> Bool {
  after.batches.all_changes(before.batches, (key, old_row, new_row) => {
    (some(was), some(now)) = (old_row, new_row) else return true
    is_corrected =
      inside(now).painting != inside(was).painting and inside(now).loading == inside(was).loading
    if was.owner != tx.user_id or not (is_corrected or inside(now).stage is :withdrawn) {
      return true
    }

    not locked_by(before.open_history(writer(tx), key.0)).has(key.1)
  })
}

fn new_batches_wait_in_turn(before: State, after: State) -> Bool {
  after.batches.all_changes(before.batches, (key, old_row, new_row) => {
    (none, some(row)) = (old_row, new_row) else return true
    inside(row).stage is :waiting
      and before.batches.count_under(key.0) < key.1 <= after.batches.count_under(key.0)
  })
}

fn nothing_painted_ahead(before: State, after: State, tx: saved_state.Tx) -> Bool {
  after.batches.all_new_values(
    before.batches,
    row => inside(row).painting.day,
    day => day <= workshop_day(tx.now),
  )
}

// An older release took any past day. Such a batch keeps it, and so does the rest if it's split.
fn nothing_painted_too_early(before: State, after: State) -> Bool {
  after.batches.all_changes(before.batches, (key, old_row, new_row) => {
    row = new_row else return true
    day = inside(row).painting.day
    if old_row is some(was) and inside(was).painting.day == day { return true }
    if old_row is none and inside(row).split_from is not none { return true }
    set = after.sets.get(key.0) else return false
    workshop_day(set.assigned_at).day_number() - day.day_number() <= 30
  })
}
