// What every change has to obey about firings, and the batches in them.
part of state

fn keep_firing_rules(before: State, after: State, edit tx: saved_state.Tx) {
  firings_by_master = tx.keeps_rule(
    "only a master changes a firing, or which batches are in it",
    firings_changed_by_master(before, after, tx),
  )
  proved require firings_by_master

  firings_in_turn = tx.keeps_rule(
    "a firing has a number that was never used, and keeps the day it was first loaded",
    firings_are_numbered_and_dated(before, after, tx),
  )
  proved require firings_in_turn

  moved_while_waiting = tx.keeps_rule(
    "a batch is only loaded or taken out while it's waiting, and has the day of its loading",
    batches_moved_while_waiting(before, after, tx),
  )
  proved require moved_while_waiting

  loaded_have_places = tx.keeps_rule(
    "a batch is in a firing just when it says that it's loaded",
    loaded_batches_have_places(before, after),
  )
  proved require loaded_have_places

  loaded_by_master = tx.keeps_rule(
    "only a master changes a batch that's in a firing, and never their own",
    loaded_batches_changed_by_master(before, after, tx),
  )
  proved require loaded_by_master

  only_recounted = tx.keeps_rule(
    "a batch in a firing keeps its day and note, and isn't withdrawn",
    loaded_batches_keep_details(before, after),
  )
  proved require only_recounted

  tiles_are_kept = tx.keeps_rule(
    "loading, splitting and taking out never make or lose a tile",
    moves_keep_tiles(before, after),
  )
  proved require tiles_are_kept

  marker_is_named = tx.keeps_rule(
    "an accident names the master who last marked it, and when",
    accidents_are_signed(before, after, tx),
  )
  proved require marker_is_named
}

fn firings_changed_by_master(before: State, after: State, tx: saved_state.Tx) -> Bool {
  roles.is_master(tx.role)
    or (after.firings.all_changes(before.firings, (_, _, _) => false)
      and after.places.all_changes(before.places, (_, _, _) => false)
      and after.last_firing == before.last_firing)
}

// Only a new firing moves `last_firing`, and only upward, so no number comes round again.
fn firings_are_numbered_and_dated(before: State, after: State, tx: saved_state.Tx) -> Bool {
  counts_up = after.last_firing == before.last_firing
    or (after.last_firing > before.last_firing
      and after.last_firing - 1 == before.last_firing
      and after.firings.has(after.last_firing))

  counts_up and after.firings.all_changes(before.firings, (number, old_firing, new_firing) => {
    firing = new_firing else return true
    if old_firing is some(was) { return firing.day == was.day }
    before.last_firing < number <= after.last_firing and firing.day == workshop_day(tx.now)
  })
}

// A batch only gets to another firing by being taken out first, so its history misses no move.
fn batches_moved_while_waiting(before: State, after: State, tx: saved_state.Tx) -> Bool {
  none_jumps = after.places.all_changes(before.places, (_, old_place, new_place) => {
    old_place is none or new_place is none
  })

  none_jumps and after.batches.all_changes(before.batches, (_, old_row, new_row) => {
    if loading_in(old_row) == loading_in(new_row) { return true }
    (some(was), some(now)) = (old_row, new_row) else return false
    is_waiting = inside(was).stage is :waiting and inside(now).stage is :waiting
    loading = inside(now).loading else return is_waiting
    is_waiting and inside(was).loading is none and loading.day == workshop_day(tx.now)
  })
}

fn loaded_batches_have_places(before: State, after: State) -> Bool {
  batches_agree = after.batches.all_changes(before.batches, (key, old_row, new_row) => {
    is_loaded = loading_in(new_row) is not none
    is_loaded == (loading_in(old_row) is not none) or is_loaded == after.places.has(key)
  })

  batches_agree and after.places.all_changes(before.places, (key, _, place) => {
    (place is none) == (loading_in(after.batches.get(key)) is none)
  })
}

fn loaded_batches_changed_by_master(before: State, after: State, tx: saved_state.Tx) -> Bool {
  after.batches.all_old_rows(before.batches, row => {
    inside(row).loading is none or (roles.is_master(tx.role) and row.owner != tx.user_id)
  })
}

fn loaded_batches_keep_details(before: State, after: State) -> Bool {
  after.batches.all_changes(before.batches, (_, old_row, new_row) => {
    (some(was), some(now)) = (old_row, new_row) else return true
    inside(was).loading is none
      or (inside(now).painting.day == inside(was).painting.day
        and inside(now).painting.note == inside(was).painting.note
        and inside(now).stage is not :withdrawn)
  })
}

// A split batch and its rest name each other, so no tiles can be left over twice, or not at all.
fn moves_keep_tiles(before: State, after: State) -> Bool {
  after.batches.all_changes(before.batches, ((set_id, number), old_row, new_row) => {
    row = new_row else return true
    now = inside(row)
    was = old_row else {
      whole = now.split_from else return true
      return is_split(before, after, set_id, whole, number)
    }

    if now.split_from != inside(was).split_from { return false }
    if now.loading == inside(was).loading { return true }
    rest = now.loading?.rest else return now.painting == inside(was).painting
    is_split(before, after, set_id, number, rest)
  })
}

// Whether this change loads part of one batch, and adds the other with just what's left of it.
fn is_split(before: State, after: State, set_id: Str, number: Int, rest_number: Int) -> Bool {
  whole = before.batches.get((set_id, number)) else return false
  part = after.batches.get((set_id, number)) else return false
  rest = after.batches.get((set_id, rest_number)) else return false
  (painted, loaded, left) = (inside(whole).painting, inside(part).painting, inside(rest).painting)
  inside(whole).loading is none
    and inside(part).loading?.rest == rest_number
    and not before.batches.has((set_id, rest_number))
    and inside(rest).split_from == number
    and rest.owner == whole.owner
    and loaded.tiles + left.tiles == painted.tiles
    and loaded == (Painting { ..painted, tiles: loaded.tiles })
    and left == (Painting { ..painted, tiles: left.tiles })
}

fn accidents_are_signed(before: State, after: State, tx: saved_state.Tx) -> Bool {
  after.firings.all_changes(before.firings, (_, old_firing, new_firing) => {
    accident = new_firing?.accident else return true
    old_firing?.accident == accident or (accident.master_id == tx.user_id and accident.at == tx.now)
  })
}
