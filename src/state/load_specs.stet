// What a load in firing_writes.stet does to each row. It's the only change that edits batches in a
// loop, so the rules' proofs go by this and not by the code. None of it ever runs.
part of state

pub spec fn State.can_load(self, tx: saved_state.Tx, portion: Portion) -> Bool {
  batch = @saved_batch(portion.batch) else return false
  batch.stage is :waiting
    and batch.loading is none
    and portion.tiles <= batch.painting.tiles
    and (portion.tiles == batch.painting.tiles or batch.painting.day <= workshop_day(tx.now))
}

// Whether these batches were loaded with these counts, and no other that was there has changed.
spec fn State.has_just_loaded(self, was: State, portions: [Portion]) -> Bool {
  these_were = every it in portions {
    @saved_batch(it.batch) is some(batch)
      and batch.loading is not none
      and batch.painting.tiles == it.tiles
  }

  these_were and every key: BatchKey {
    was.batches.row(key) is none
      or identical(@batches.row(key), was.batches.row(key))
      or any it in portions { it.batch == key }
  }
}

spec fn State.is_load_onto(self, was: State, tx: saved_state.Tx, firing: Int) -> Bool {
  batches_follow = every key: BatchKey {
    if identical(@batches.row(key), was.batches.row(key)) {
      identical(@places.row(key), was.places.row(key))
    } else if was.batches.row(key) is none {
      @is_new_rest(was, tx, key) and @has_recorded(was, tx, key)
    } else {
      @is_newly_loaded(was, tx, key, firing) and @has_recorded(was, tx, key)
    }
  }

  history_follows = every key: VersionKey {
    identical(@history.row(key), was.history.row(key))
      or (@saved_batch((key.0, key.1))?.revision == key.2
        and not identical(@batches.row((key.0, key.1)), was.batches.row((key.0, key.1))))
  }

  batches_follow and history_follows and @only_adds_to(was)
}

// Whether it's still the same change, which has removed no batch and left the other tables alone.
spec fn State.only_adds_to(self, was: State) -> Bool {
  identical(@names, was.names)
    and identical(@sets, was.sets)
    and identical(@firings, was.firings)
    and @last_firing == was.last_firing
    and @batches.has_same_origin(was.batches)
    and @history.has_same_origin(was.history)
    and @places.has_same_origin(was.places)
    and every id: Text {
      was.batches.count_in(:under(id)) <= @batches.count_in(:under(id))
    }
}

spec fn State.is_newly_loaded(
  self,
  was: State,
  tx: saved_state.Tx,
  key: BatchKey,
  firing: Int,
) -> Bool {
  (some(whole), some(part)) = (was.saved_batch(key), @saved_batch(key)) else return false
  loading = part.loading else return false
  tiles_are_kept = match loading.rest {
    some(rest) => is_split(was, self, key.0, key.1, rest)
    none => part.painting == whole.painting
  }

  tiles_are_kept
    and @painter_of(key) == was.painter_of(key)
    and whole.stage is :waiting
    and part.stage is :waiting
    and whole.loading is none
    and loading.day == workshop_day(tx.now)
    and part.revision == whole.revision + 1
    and part.split_from == whole.split_from
    and was.firing_of(key) is none
    and @firing_of(key) == firing
}

spec fn State.is_new_rest(self, was: State, tx: saved_state.Tx, key: BatchKey) -> Bool {
  rest = @saved_batch(key) else return false
  whole = rest.split_from else return false
  is_split(was, self, key.0, whole, key.1)
    and @painter_of(key) == @sets.row(key.0)?.apprentice_id
    and rest.stage is :waiting
    and rest.loading is none
    and rest.revision == 1
    and rest.painting.day <= workshop_day(tx.now)
    and was.batches.count_in(:under(key.0)) < key.1 <= @batches.count_in(:under(key.0))
    and identical(@places.row(key), was.places.row(key))
}

spec fn State.has_recorded(self, was: State, tx: saved_state.Tx, key: BatchKey) -> Bool {
  row = @batches.row(key) else return false
  version_key = (key.0, key.1, inside(row).revision)
  entry = @history.row(version_key) else return false
  was.history.row(version_key) is none
    and entry.owner == row.owner
    and inside(entry).batch == inside(row)
    and inside(entry).by == tx.user_id
    and inside(entry).at == tx.now
}

// Whether the only change is this new batch, as the rest of the one that's numbered `whole`.
spec fn State.has_added_rest(
  self,
  was: State,
  tx: saved_state.Tx,
  key: BatchKey,
  whole: Int,
  painting: Painting,
) -> Bool {
  rest = @saved_batch(key) else return false
  identical(rest.painting, painting)
    and rest.stage is :waiting
    and rest.loading is none
    and rest.revision == 1
    and rest.split_from == whole
    and @painter_of(key) == @sets.row(key.0)?.apprentice_id
    and was.batches.row(key) is none
    and was.batches.count_in(:under(key.0)) < key.1 <= @batches.count_in(:under(key.0))
    and @has_recorded(was, tx, key)
    and @batches.differs_only_at(was.batches, key)
    and @history.differs_only_at(was.history, (key.0, key.1, 1))
    and identical(@places, was.places)
    and @only_adds_to(was)
}

// Whether just this batch was loaded, and its rest added if it has one.
spec fn State.is_one_load_onto(
  self,
  was: State,
  tx: saved_state.Tx,
  key: BatchKey,
  tiles: Int,
  firing: Int,
) -> Bool {
  batch = @saved_batch(key) else return false
  rest = batch.loading?.rest
  is_as_asked = batch.painting.tiles == tiles
    and @is_newly_loaded(was, tx, key, firing)
    and @has_recorded(was, tx, key)

  rest_is_added = if rest is some(number) {
    @is_new_rest(was, tx, (key.0, number)) and @has_recorded(was, tx, (key.0, number))
  } else {
    true
  }

  other_batches_stay = every other: BatchKey {
    other == key
      or (other.0 == key.0 and other.1 == rest)
      or identical(@batches.row(other), was.batches.row(other))
  }

  other_history_stays = every other: VersionKey {
    (other.0 == key.0 and other.1 == key.1 and other.2 == batch.revision)
      or (other.0 == key.0 and other.1 == rest and other.2 == 1)
      or identical(@history.row(other), was.history.row(other))
  }

  is_as_asked
    and rest_is_added
    and other_batches_stay
    and other_history_stays
    and @places.differs_only_at(was.places, key)
    and @only_adds_to(was)
}

proof fn one_more_is_a_load(
  first: State,
  so_far: State,
  now: State,
  tx: saved_state.Tx,
  portion: Portion,
  firing: Int,
) {
  require so_far.is_load_onto(first, tx, firing)
  require now.is_one_load_onto(so_far, tx, portion.batch, portion.tiles, firing)
  require first.can_load(tx, portion)
    and identical(so_far.batches.row(portion.batch), first.batches.row(portion.batch))
  claim now.is_load_onto(first, tx, firing)
}
