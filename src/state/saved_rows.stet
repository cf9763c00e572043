// What's saved, in the plainest terms, for claims in any module to go by. None of this ever runs,
// so it can't give anything away.
part of state

pub spec fn State.someone_else_has(self, name: Str, owner_id: Str) -> Bool {
  any id: Text {
    id != owner_id and @names.row(id) is some(other) and comparable(other) == comparable(name)
  }
}

pub spec fn State.saved_set(self, id: Str) -> TileSet? { @sets.row(id) }

// Whether none of an apprentice's sets has a higher number, and one has this, unless it's 0.
spec fn State.is_highest_number(self, apprentice_id: Str, number: Int) -> Bool {
  sets = @saved_sets(apprentice_id)
  number >= 0
    and (every (_, set) in sets { set.number <= number })
    and (number == 0 or any (_, set) in sets { set.number == number })
}

// These lists are in the order of their tables' keys.
pub spec fn State.saved_sets(self, painter_id: Str) -> [(Text, TileSet)] {
  @sets.entries().filter(((_, set)) => set.apprentice_id == painter_id)
}

pub spec fn State.saved_batches(self, set_id: Str) -> [(Int, Batch)] {
  @batch_rows(set_id).map(((key, row)) => (key.1, inside(row)))
}

pub spec fn State.saved_history(self, set_id: Str) -> [(Int, Version)] {
  @history_rows(set_id).map(((key, row)) => (key.1, inside(row)))
}

spec fn State.batch_rows(self, set_id: Str) -> [(BatchKey, Private<Batch>)] {
  @batches.entries().filter(((key, _)) => key.0 == set_id)
}

spec fn State.history_rows(self, set_id: Str) -> [(VersionKey, Private<Version>)] {
  @history.entries().filter(((key, _)) => key.0 == set_id)
}

// Whether this has each of the painter's sets once, with each of its batches once, and nothing
// else.
pub spec fn State.is_all_work_of(self, painter_id: Str, work: [Work]) -> Bool {
  sets = @saved_sets(painter_id)
  work.size == sets.size and every i in 0..work.size {
    work[i].id == sets[i].0
      and identical(work[i].set, sets[i].1)
      and identical(work[i].batches, @saved_batches(work[i].id))
  }
}

pub spec fn State.saved_batch(self, key: BatchKey) -> Batch? { inside(try @batches.row(key)) }

pub spec fn State.has_batches(self, set_id: Str) -> Bool { @batches.count_in(:under(set_id)) > 0 }

pub spec fn State.painter_of(self, key: BatchKey) -> Text? { @batches.row(key)?.owner }

pub spec fn State.is_locked(self, key: BatchKey) -> Bool {
  history = @saved_history(key.0)
  history.size <= Size.max_items() and locked_by(history).has(key.1)  // No real one is longer.
}

pub spec fn State.saved_firing(self, number: Int) -> Firing? { @firings.row(number) }

pub spec fn State.firing_of(self, key: BatchKey) -> Int? { @places.row(key)?.firing }

// There's none unless the batch is in a firing that's marked as an accident.
pub spec fn State.saved_reason(self, key: BatchKey) -> Text? {
  @saved_firing(try @firing_of(key))?.accident?.reason
}

// Whether a change left every set, and every other batch, as it was.
pub spec fn State.differs_only_in_batch(self, was: State, key: BatchKey) -> Bool {
  identical(@sets, was.sets) and every other: BatchKey {
    other == key or @batches.row(other) == was.batches.row(other)
  }
}

pub spec fn State.differs_only_in_set(self, was: State, id: Str) -> Bool {
  identical(@batches, was.batches)
    and every other: Text { other == id or @sets.row(other) == was.sets.row(other) }
}

pub spec fn State.has_as_many_waiting_as(self, was: State) -> Bool {
  @batches.sum_change(was.batches, waiting_in) == 0
}

spec fn waiting_in(row: Private<Batch>) -> Int {
  if inside(row).stage is :waiting { inside(row).painting.tiles } else { 0 }
}

// Every count of tiles and every success rate comes from the sets and batches, which this keeps.
pub spec fn State.differs_only_in_firing(self, was: State, number: Int) -> Bool {
  identical(@sets, was.sets)
    and identical(@batches, was.batches)
    and identical(@places, was.places)
    and every other: Int {
      other == number or @firings.row(other) == was.firings.row(other)
    }
}

spec fn State.sorted_at(self, key: BatchKey) -> Moment? {
  if @saved_batch(key)?.stage is some(:sorted(sorting)) { sorting.at } else { none }
}

spec fn State.is_sorted_no_earlier(self, key: BatchKey, other: BatchKey) -> Bool {
  @sorted_at(key) is some(later) and @sorted_at(other) is some(earlier) and later >= earlier
}

// How many of these batches' tiles a plan has to put down to the kiln.
spec fn State.likely_lost_in(self, keys: [BatchKey]) -> Int {
  @painted_in(keys) - survivors(@accepted_at_sorting(keys), @faults_in(keys), @cracked_in(keys))
}

spec fn State.accepted_at_sorting(self, keys: [BatchKey]) -> Int {
  keys.sum(key => @saved_batch(key)?.sorting()?.verdict.accepted else 0)
}

spec fn State.faults_in(self, keys: [BatchKey]) -> Int {
  keys.sum(key => @saved_batch(key)?.sorting()?.verdict.faults else 0)
}

spec fn State.cracked_in(self, keys: [BatchKey]) -> Int {
  keys.sum(key => @saved_batch(key)?.late_cracks else 0)
}

spec fn State.painted_in(self, keys: [BatchKey]) -> Int {
  keys.sum(key => @saved_batch(key)?.painting.tiles else 0)
}
