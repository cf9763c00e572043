// Changing firings and the batches in them, for the mutations in loading.stet and accidents.stet.
// load_specs.stet has the terms that these claims use.
part of state

// Returns the new firing's number. The same change has to load a batch into it.
pub fn State.add_firing(edit self, tx: saved_state.Tx) -> Int {
  @last_firing += 1
  @firings.insert(@last_firing, Firing { day: workshop_day(tx.now) })
  @last_firing
}

pub fn State.put_firing(edit self, number: Int, take firing: Firing) {
  @firings.put(number, firing)
}

// A batch, and how many of its tiles to load.
pub data Portion { batch: BatchKey, tiles: BatchSize }

pub fn State.load_batches(edit self, tx: saved_state.Tx, portions: [Portion], firing: Int) {
  proved require tx.role >= 1 and portions.all_distinct(it => it.batch)
  proved require every it in portions { @can_load(tx, it) }
  claim succeeds and @is_load_onto(old self, tx, firing) and @has_just_loaded(old self, portions)
  claim if not portions.is_empty() { not @is_empty_firing(firing) }
  claim @has_as_many_waiting_as(old self)

  for done, portion in portions {
    invariant @is_load_onto(old self, tx, firing)
    invariant @has_just_loaded(old self, portions[..done])
    invariant if done > 0 { not @is_empty_firing(firing) }
    invariant @has_as_many_waiting_as(old self)

    spec so_far = self
    @load_batch(tx, portion.batch, portion.tiles, firing)
    proof one_more_is_a_load(old self, so_far, self, tx, portion, firing)
  }
}

// Any of the batch's tiles that aren't loaded become its set's next batch.
fn State.load_batch(edit self, tx: saved_state.Tx, key: BatchKey, tiles: BatchSize, firing: Int) {
  proved require tx.role >= 1 and @can_load(tx, Portion { batch: key, tiles })
  claim succeeds and @is_one_load_onto(old self, tx, key, tiles, firing)
  claim not @is_empty_firing(firing)
  claim @has_as_many_waiting_as(old self)

  (painter_id, batch) = @batch_to_act_on(writer(tx), key, :load)
  spec whole = batch
  prove identical((old self).saved_batch(key), some(whole))
  var rest: Int? = none
  if tiles < batch.painting.tiles {
    left = Painting { ..batch.painting, tiles: batch.painting.tiles - tiles }
    rest = @add_rest(tx, key, painter_id, left)
  }

  @save_batch(tx, key, painter_id, Batch {
    ..batch,
    painting: Painting { ..batch.painting, tiles },
    loading: Loading { day: workshop_day(tx.now), rest },
  })

  @places.insert(key, Place { firing })
  prove @only_adds_to(old self)
  prove @has_recorded(old self, tx, key)
  prove if rest is some(number) { number != key.1 }
  prove if rest is some(number) { is_split(old self, self, key.0, key.1, number) }
  prove @is_newly_loaded(old self, tx, key, firing)
  prove if rest is some(number) { @has_recorded(old self, tx, (key.0, number)) }
  prove if rest is some(number) { @is_new_rest(old self, tx, (key.0, number)) }
}

// Returns the new batch's number.
fn State.add_rest(
  edit self,
  tx: saved_state.Tx,
  of: BatchKey,
  painter_id: Str,
  painting: Painting,
) -> Int {
  claim @has_added_rest(old self, tx, (of.0, result), of.1, painting)
  claim @painter_of((of.0, result)) == painter_id

  if @sets.get(of.0)?.apprentice_id != painter_id {
    panic("a batch belongs to its set's apprentice")
  }

  number = @next_batch_number(of.0)
  @save_batch(tx, (copy of.0, number), painter_id, Batch { painting, split_from: of.1 })
  number
}

// A firing that's left empty goes too.
pub fn State.remove_from_firing(edit self, key: BatchKey) {
  place = @places.get(key) else panic("a loaded batch is in a firing")
  @places.remove(key)
  if @places.count_by(it => it.firing, place.firing) == 0 { @firings.remove(place.firing) }
}
