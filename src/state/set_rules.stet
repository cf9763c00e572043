// What every change has to obey about sets.
part of state

fn keep_set_rules(before: State, after: State, edit tx: saved_state.Tx) {
  sets_by_master = tx.keeps_rule(
    "only a master changes a set, and never their own",
    sets_changed_by_master(before, after, tx),
  )
  proved require sets_by_master

  same_apprentice =
    tx.keeps_rule("a set stays with its apprentice", sets_keep_apprentice(before, after))
  proved require same_apprentice

  same_number = tx.keeps_rule("a set's number never changes", sets_keep_number(before, after))
  proved require same_number

  numbered_in_turn = tx.keeps_rule(
    "a set's number is one more than its apprentice's highest",
    sets_are_numbered_in_turn(before, after),
  )
  proved require numbered_in_turn

  sets_stay =
    tx.keeps_rule("a set that has batches isn't deleted", sets_with_batches_stay(before, after))
  proved require sets_stay

  assigner_is_named = tx.keeps_rule(
    "a set names the master who assigned it, and when",
    sets_are_signed(before, after, tx),
  )
  proved require assigner_is_named

  due_ahead = tx.keeps_rule(
    "a set isn't given a due date that has passed",
    nothing_due_in_the_past(before, after, tx),
  )
  proved require due_ahead
}

fn sets_changed_by_master(before: State, after: State, tx: saved_state.Tx) -> Bool {
  after.sets.all_changes(before.sets, (_, old_set, new_set) => {
    // The server numbers an older release's set by itself, and changes nothing else in it.
    if old_set is some(was) and was.number == 0 and new_set is some(set) {
      if set == (TileSet { ..was, number: set.number }) { return true }
    }

    roles.is_master(tx.role)
      and old_set?.apprentice_id != tx.user_id
      and new_set?.apprentice_id != tx.user_id
  })
}

fn sets_keep_apprentice(before: State, after: State) -> Bool {
  after.sets.all_changes(before.sets, (_, old_set, new_set) => {
    old_set is none or new_set is none or old_set?.apprentice_id == new_set?.apprentice_id
  })
}

fn sets_keep_number(before: State, after: State) -> Bool {
  after.sets.all_changes(before.sets, (_, old_set, new_set) => {
    (some(was), some(set)) = (old_set, new_set) else return true
    was.number == 0 or set.number == was.number
  })
}

fn sets_are_numbered_in_turn(before: State, after: State) -> Bool {
  after.sets.all_changes(before.sets, (_, old_set, new_set) => {
    set = new_set else return true
    old_set?.number == set.number or set.number - 1 == before.highest_number(set.apprentice_id)
  })
}

fn sets_with_batches_stay(before: State, after: State) -> Bool {
  after.sets.all_changes(before.sets, (id, _, new_set) => {
    new_set is not none or after.batches.count_under(id) == 0
  })
}

fn sets_are_signed(before: State, after: State, tx: saved_state.Tx) -> Bool {
  after.sets.all_changes(before.sets, (_, old_set, new_set) => {
    set = new_set else return true
    was = old_set else return set.master_id == tx.user_id and set.assigned_at == tx.now
    set.master_id == was.master_id and set.assigned_at == was.assigned_at
  })
}

fn nothing_due_in_the_past(before: State, after: State, tx: saved_state.Tx) -> Bool {
  after.sets.all_new_values(
    before.sets,
    set => set.terms.due,
    due => { not (due is some(day) and day < workshop_day(tx.now)) },
  )
}
