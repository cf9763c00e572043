// What every change has to obey about the record of who changed a batch, and when.
part of state

fn keep_history_rules(before: State, after: State, edit tx: saved_state.Tx) {
  recorded =
    tx.keeps_rule("every change to a batch is recorded", changes_are_recorded(before, after, tx))
  proved require recorded

  history_is_fixed = tx.keeps_rule(
    "the history is never altered",
    after.history.all_old_rows(before.history, _ => false),
  )
  proved require history_is_fixed

  history_is_true =
    tx.keeps_rule("the history has only what happened", entries_record_changes(before, after))
  proved require history_is_true

  in_order = tx.keeps_rule(
    "each revision of a batch is the next, and changes something",
    revisions_follow_changes(before, after),
  )
  proved require in_order

  signed = tx.keeps_rule(
    "outcomes name the master who entered them, and when the batch was sorted",
    outcomes_are_signed(before, after, tx),
  )
  proved require signed

  within_limit = tx.keeps_rule(
    "an apprentice only makes so many changes to batches in a day",
    apprentices_keep_to_daily_limit(before, after, tx),
  )
  proved require within_limit
}

fn changes_are_recorded(before: State, after: State, tx: saved_state.Tx) -> Bool {
  after.batches.all_changes(before.batches, (key, _, new_row) => {
    row = new_row else return true
    version_key = (copy key.0, key.1, inside(row).revision)
    recorded = after.history.get(version_key) else return false
    not before.history.has(version_key)
      and recorded.owner == row.owner
      and inside(recorded) == Version { batch: inside(row), by: tx.user_id, at: tx.now }
  })
}

// The rule above says what such an entry holds, since its batch has changed too.
fn entries_record_changes(before: State, after: State) -> Bool {
  after.history.all_changes(before.history, ((set_id, number, revision), _, _) => {
    key = (copy set_id, number)
    row = after.batches.get(key) else return false
    inside(row).revision == revision and before.batches.get(key) != row
  })
}

// The history is read by comparing each revision with the one before it.
fn revisions_follow_changes(before: State, after: State) -> Bool {
  after.batches.all_changes(before.batches, (_, old_row, new_row) => {
    now = new_row else return true
    was = old_row else return inside(now).revision == 1
    inside(now).revision - 1 == inside(was).revision
      and inside(now) != (Batch { ..inside(was), revision: inside(now).revision })
  })
}

fn outcomes_are_signed(before: State, after: State, tx: saved_state.Tx) -> Bool {
  after.batches.all_changes(before.batches, (_, old_row, new_row) => {
    sorting = sorting_in(new_row) else return true
    earlier = sorting_in(old_row)
    earlier == sorting
      or (sorting.master_id == tx.user_id and sorting.at == (earlier?.at else tx.now))
  })
}

// Each change to a batch adds an entry in its author's name, so this covers every kind of change.
fn apprentices_keep_to_daily_limit(before: State, after: State, tx: saved_state.Tx) -> Bool {
  roles.is_master(tx.role) or after.history.all_changes(before.history, (_, _, _) => {
    after.changes_today(tx) <= max_daily_changes
  })
}
