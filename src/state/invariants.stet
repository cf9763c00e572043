// How the rows have to agree with one another.
part of state

fn keep_invariants(before: State, after: State, edit checks: saved_state.Checks) {
  painter_is_right = checks.keeps_rule(
    "a batch belongs to its set's apprentice",
    batches_belong_to_apprentice(before, after),
  )
  proved require painter_is_right

  owner_is_right = checks.keeps_rule(
    "a batch's history belongs to its painter",
    history_belongs_to_painter(before, after),
  )
  proved require owner_is_right

  has_name =
    checks.keeps_rule("a set's apprentice has a name", apprentices_have_names(before, after))
  proved require has_name

  numbers_differ = checks.keeps_rule(
    "no two of an apprentice's sets share a number",
    set_numbers_differ(before, after),
  )
  proved require numbers_differ

  firings_are_filled = checks.keeps_rule(
    "a firing exists just while it has batches",
    firings_have_batches(before, after),
  )
  proved require firings_are_filled
}

// A row that belonged to someone else would keep an apprentice from seeing their own set, and a set
// whose apprentice had no name would be left out of a master's list.
pub spec fn State.is_valid(self) -> Bool {
  batches_are_owned = every key: BatchKey {
    if @batches.row(key) is some(row) { @sets.row(key.0)?.apprentice_id == row.owner }
  }

  history_is_owned = every key: VersionKey {
    if @history.row(key) is some(row) { @batches.row((key.0, key.1))?.owner == row.owner }
  }

  batches_are_owned and history_is_owned and @has_named_apprentices()
}

spec fn State.has_named_apprentices(self) -> Bool {
  every id: Text {
    if @sets.row(id) is some(set) { @names.row(set.apprentice_id) is not none }
  }
}

pub proof fn new_state_is_valid() { claim State {}.is_valid() }

fn batches_belong_to_apprentice(before: State, after: State) -> Bool {
  new_batches_do = after.batches.all_changes(before.batches, (key, old_row, new_row) => {
    row = new_row else return true
    old_row?.owner == row.owner or after.sets.get(key.0)?.apprentice_id == row.owner
  })

  new_batches_do and sets_keep_apprentice(before, after) and sets_with_batches_stay(before, after)
}

fn history_belongs_to_painter(before: State, after: State) -> Bool {
  new_entries_do = after.history.all_changes(before.history, ((set_id, number, _), _, new_row) => {
    new_row is none or after.batches.get((set_id, number))?.owner == new_row?.owner
  })

  new_entries_do and batches_stay_with_painter(before, after)
}

fn set_numbers_differ(before: State, after: State) -> Bool {
  after.sets.all_changes(before.sets, (id, old_set, new_set) => {
    set = new_set else return true
    if set.number == 0 { return true }
    if old_set?.number == set.number and old_set?.apprentice_id == set.apprentice_id { return true }
    after.sets_of(set.apprentice_id)
      .all(((other_id, other)) => other_id == id or other.number != set.number)
  })
}

fn apprentices_have_names(before: State, after: State) -> Bool {
  after.sets.all_new_values(before.sets, set => copy set.apprentice_id, id => after.names.has(id))
    and after.names.all_changes(before.names, (id, _, name) => {
      name is not none or after.sets.count_by(it => it.apprentice, id) == 0
    })
}

fn firings_have_batches(before: State, after: State) -> Bool {
  firings_do = after.firings.all_changes(before.firings, (number, old_firing, firing) => {
    (old_firing is none) == (firing is none) or (firing is none) == after.is_empty_firing(number)
  })

  firings_do and after.places.all_changes(before.places, (_, old_place, new_place) => {
    is_left_empty =
      old_place is some(was) and after.is_empty_firing(was.firing) and after.firings.has(was.firing)
    not is_left_empty and not (new_place is some(now) and not after.firings.has(now.firing))
  })
}

fn State.is_empty_firing(self, firing: Int) -> Bool {
  @places.count_by(it => it.firing, firing) == 0
}
