// What every change to the saved data has to obey. Each function compares the State before a change
// with the State after it, and state.stet gives each its name. They're private, since they look
// inside everyone's rows.
part of state

fn inside<T>(stored: Private<T>) -> read T {
  from stored

  stored.read(private_rows.read_as(stored.owner)) else never
}

fn sorting_in(stored: Private<Batch>?) -> Sorting? { inside(try stored).sorting() }

fn late_cracks_in(stored: Private<Batch>?) -> Int {
  if stored is some(row) { inside(row).late_cracks } else { 0 }
}

// ## Names

// An older release let people share a name, so this only looks at those that change.
fn new_names_are_free(before: State, after: State) -> Bool {
  after.names.all_changes(before.names, (id, _, new_name) => {
    name = new_name else return true
    not after.is_name_taken(name, id)
  })
}

// An older release took such names too.
fn new_names_are_legible(before: State, after: State) -> Bool {
  after.names.all_changes(before.names, (_, _, new_name) => {
    name = new_name else return true
    not comparable(name).is_empty() and not name.contains("\u{202e}")
  })
}

// ## Sets

fn sets_changed_by_master(before: State, after: State, tx: saved_state.Tx) -> Bool {
  after.sets.all_changes(before.sets, (_, old_set, new_set) => {
    // The server numbers an older release's set by itself, and changes nothing else in it.
    if old_set is some(was) and was.number == 0 and new_set is some(set) {
      if set == (TileSet { ..was, number: set.number }) { return true }
    }

    roles.is_master(tx.role)
      and old_set?.apprentice_id != tx.user_id
      and new_set?.apprentice_id != tx.user_id
  })
}

fn sets_keep_apprentice(before: State, after: State) -> Bool {
  after.sets.all_changes(before.sets, (_, old_set, new_set) => {
    old_set is none or new_set is none or old_set?.apprentice_id == new_set?.apprentice_id
  })
}

fn sets_keep_number(before: State, after: State) -> Bool {
  after.sets.all_changes(before.sets, (_, old_set, new_set) => {
    (some(was), some(set)) = (old_set, new_set) else return true
    was.number == 0 or set.number == was.number
  })
}

fn sets_are_numbered_in_turn(before: State, after: State) -> Bool {
  after.sets.all_changes(before.sets, (_, old_set, new_set) => {
    set = new_set else return true
    old_set?.number == set.number or set.number - 1 == before.highest_number(set.apprentice_id)
  })
}

fn sets_with_batches_stay(before: State, after: State) -> Bool {
  after.sets.all_changes(before.sets, (id, _, new_set) => {
    new_set is not none or after.batches.count_under(id) == 0
  })
}

fn sets_are_signed(before: State, after: State, tx: saved_state.Tx) -> Bool {
  after.sets.all_changes(before.sets, (_, old_set, new_set) => {
    set = new_set else return true
    was = old_set else return set.master_id == tx.user_id and set.assigned_at == tx.now
    set.master_id == was.master_id and set.assigned_at == was.assigned_at
  })
}

fn nothing_due_in_the_past(before: State, after: State, tx: saved_state.Tx) -> Bool {
  after.sets.all_new_values(
    before.sets,
    set => set.terms.due,
    due => { not (due is some(day) and day < workshop_day(tx.now)) },
  )
}

// ## Batches

// The rest of a split batch isn't logged. `moves_keep_tiles` says what it has to be.
fn batches_logged_by_painter(before: State, after: State, tx: saved_state.Tx) -> Bool {
  after.batches.all_changes(before.batches, (key, old_row, new_row) => {
    if old_row is not none { return true }
    if split_from_in(new_row) is not none { return roles.is_master(tx.role) }
    set = after.sets.get(key.0) else return false
    set.apprentice_id == tx.user_id and new_row?.owner == tx.user_id and not set.is_closed
  })
}

fn batches_stay_with_painter(before: State, after: State) -> Bool {
  after.batches.all_changes(before.batches, (_, old_row, new_row) => {
    old_row is none or new_row?.owner == old_row?.owner
  })
}

fn outcomes_entered_by_master(before: State, after: State, tx: saved_state.Tx) -> Bool {
  after.batches.all_changes(before.batches, (_, old_row, new_row) => {
    sorting_in(old_row) == sorting_in(new_row)
      or (roles.is_master(tx.role) and new_row?.owner != tx.user_id)
  })
}

fn cracks_recorded_by_master(before: State, after: State, tx: saved_state.Tx) -> Bool {
  after.batches.all_changes(before.batches, (_, old_row, new_row) => {
    late_cracks_in(old_row) == late_cracks_in(new_row)
      or (roles.is_master(tx.role) and new_row?.owner != tx.user_id)
  })
}

// This covers the changes that add and remove the cracks, so neither can hide a correction.
fn cracked_batches_keep_outcomes(before: State, after: State) -> Bool {
  after.batches.all_changes(before.batches, (_, old_row, new_row) => {
    sorting_in(old_row) == sorting_in(new_row)
      or (late_cracks_in(old_row) == 0 and late_cracks_in(new_row) == 0)
  })
}

fn batches_changed_by_painter_or_master(before: State, after: State, tx: saved_state.Tx) -> Bool {
  after.batches.all_old_rows(before.batches, row => {
    row.owner == tx.user_id or roles.is_master(tx.role)
  })
}

fn withdrawn_batches_stay(before: State, after: State) -> Bool {
  after.batches.all_old_rows(before.batches, row => inside(row).stage is not :withdrawn)
}

// A correction has to leave the batch waiting too, so a master sorts the number that was logged.
fn batches_amended_while_waiting(before: State, after: State) -> Bool {
  after.batches.all_changes(before.batches, (_, old_row, new_row) => {
    (some(was), some(now)) = (old_row, new_row) else return true
    is_corrected = inside(now).painting != inside(was).painting
    match (inside(was).stage, inside(now).stage) {
      (:waiting, :waiting) => true
      (:sorted(_), :withdrawn) => false
      else => not is_corrected
    }
  })
}

// Loading part of a batch isn't a correction, and `moves_keep_tiles` says what that may change.
fn painters_leave_once_sorted_batches(before: State, after: State, tx: saved_state.Tx) -> Bool {
  after.batches.all_changes(before.batches, (key, old_row, new_row) => {
    (some(was), some(now)) = (old_row, new_row) else return true
    is_corrected =
      inside(now).painting != inside(was).painting and inside(now).loading == inside(was).loading
    if was.owner != tx.user_id or not (is_corrected or inside(now).stage is :withdrawn) {
      return true
    }

    not once_sorted_in(before.open_history(writer(tx), key.0)).has(key.1)
  })
}

fn new_batches_wait_in_turn(before: State, after: State) -> Bool {
  after.batches.all_changes(before.batches, (key, old_row, new_row) => {
    (none, some(row)) = (old_row, new_row) else return true
    inside(row).stage is :waiting
      and before.batches.count_under(key.0) < key.1 <= after.batches.count_under(key.0)
  })
}

fn nothing_painted_ahead(before: State, after: State, tx: saved_state.Tx) -> Bool {
  after.batches.all_new_values(
    before.batches,
    row => inside(row).painting.day,
    day => day <= workshop_day(tx.now),
  )
}

// An older release took any past day. Such a batch keeps it, and so does the rest if it's split.
fn nothing_painted_too_early(before: State, after: State) -> Bool {
  after.batches.all_changes(before.batches, (key, old_row, new_row) => {
    row = new_row else return true
    day = inside(row).painting.day
    if old_row is some(was) and inside(was).painting.day == day { return true }
    if old_row is none and inside(row).split_from is not none { return true }
    set = after.sets.get(key.0) else return false
    workshop_day(set.assigned_at).day_number() - day.day_number() <= 30
  })
}

// ## History

fn changes_are_recorded(before: State, after: State, tx: saved_state.Tx) -> Bool {
  after.batches.all_changes(before.batches, (key, _, new_row) => {
    row = new_row else return true
    version_key = (copy key.0, key.1, inside(row).revision)
    recorded = after.history.get(version_key) else return false
    not before.history.has(version_key)
      and recorded.owner == row.owner
      and inside(recorded) == Version { batch: inside(row), by: tx.user_id, at: tx.now }
  })
}

// The rule above says what such an entry holds, since its batch has changed too.
fn entries_record_changes(before: State, after: State) -> Bool {
  after.history.all_changes(before.history, ((set_id, number, revision), _, _) => {
    key = (copy set_id, number)
    row = after.batches.get(key) else return false
    inside(row).revision == revision and before.batches.get(key) != row
  })
}

// The history is read by comparing each revision with the one before it.
fn revisions_follow_changes(before: State, after: State) -> Bool {
  after.batches.all_changes(before.batches, (_, old_row, new_row) => {
    now = new_row else return true
    was = old_row else return inside(now).revision == 1
    inside(now).revision - 1 == inside(was).revision
      and inside(now) != (Batch { ..inside(was), revision: inside(now).revision })
  })
}

fn outcomes_are_signed(before: State, after: State, tx: saved_state.Tx) -> Bool {
  after.batches.all_changes(before.batches, (_, old_row, new_row) => {
    sorting = sorting_in(new_row) else return true
    earlier = sorting_in(old_row)
    earlier == sorting
      or (sorting.master_id == tx.user_id and sorting.at == (earlier?.at else tx.now))
  })
}

// Each change to a batch adds an entry in its author's name, so this covers every kind of change.
fn apprentices_keep_to_daily_limit(before: State, after: State, tx: saved_state.Tx) -> Bool {
  roles.is_master(tx.role) or after.history.all_changes(before.history, (_, _, _) => {
    after.changes_today(tx) <= max_daily_changes
  })
}

// ## How the rows agree with one another

// A row that belonged to someone else would keep an apprentice from seeing their own set, and a set
// whose apprentice had no name would be left out of a master's list.
pub spec fn State.is_valid(self) -> Bool {
  batches_are_owned = every key: BatchKey {
    if @batches.row(key) is some(row) { @sets.row(key.0)?.apprentice_id == row.owner }
  }

  history_is_owned = every key: VersionKey {
    if @history.row(key) is some(row) { @batches.row((key.0, key.1))?.owner == row.owner }
  }

  batches_are_owned and history_is_owned and @has_named_apprentices()
}

spec fn State.has_named_apprentices(self) -> Bool {
  every id: Text {
    if @sets.row(id) is some(set) { @names.row(set.apprentice_id) is not none }
  }
}

pub proof fn new_state_is_valid() { claim State {}.is_valid() }

fn batches_belong_to_apprentice(before: State, after: State) -> Bool {
  new_batches_do = after.batches.all_changes(before.batches, (key, old_row, new_row) => {
    row = new_row else return true
    old_row?.owner == row.owner or after.sets.get(key.0)?.apprentice_id == row.owner
  })

  new_batches_do and sets_keep_apprentice(before, after) and sets_with_batches_stay(before, after)
}

fn history_belongs_to_painter(before: State, after: State) -> Bool {
  new_entries_do = after.history.all_changes(before.history, ((set_id, number, _), _, new_row) => {
    new_row is none or after.batches.get((set_id, number))?.owner == new_row?.owner
  })

  new_entries_do and batches_stay_with_painter(before, after)
}

fn set_numbers_differ(before: State, after: State) -> Bool {
  after.sets.all_changes(before.sets, (id, old_set, new_set) => {
    set = new_set else return true
    if set.number == 0 { return true }
    if old_set?.number == set.number and old_set?.apprentice_id == set.apprentice_id { return true }
    after.sets_of(set.apprentice_id)
      .all(((other_id, other)) => other_id == id or other.number != set.number)
  })
}

fn apprentices_have_names(before: State, after: State) -> Bool {
  after.sets.all_new_values(before.sets, set => copy set.apprentice_id, id => after.names.has(id))
    and after.names.all_changes(before.names, (id, _, name) => {
      name is not none or after.sets.count_by(it => it.apprentice, id) == 0
    })
}
