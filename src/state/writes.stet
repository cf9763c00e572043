// Changing names, sets and batches. These don't test who is asking. A mutation asks access.stet
// first, and the rules check afterward.
part of state

// ## Names

// Someone can keep the name that they have, even if it couldn't be given to them now.
pub fn State.set_name(edit self, id: Str, name: UserName) {
  if @names.get(id) == name { return }
  if flaw_in(name) is some(reason) { fail calls.invalid(reason) }
  if @is_name_taken(name, id) { fail calls.invalid("That name is taken.") }
  @names.put(id, name)
}

pub fn State.name_new_head_master(edit self, id: Str) {
  var name: UserName = "Head master", number = 1
  while @is_name_taken(name, id) {
    number += 1
    name = "Head master {number}"
  }

  @set_name(id, name) catch _ { panic("that name is free and legible") }
}

// Returns false, and keeps the name, if that person has a set.
pub fn State.remove_name(edit self, id: Str) -> Bool {
  if @sets.count_by(it => it.apprentice, id) > 0 { return false }
  @names.remove(id)
  true
}

// Whether anyone but `owner_id` has this name, even if they're disabled or only invited.
fn State.is_name_taken(self, name: Str, owner_id: Str) -> Bool {
  claim result == @someone_else_has(name, owner_id)

  wanted = comparable(name)
  @names.all().keys().any(id => {
    id != owner_id and @names.get(id) is some(other) and comparable(other) == wanted
  })
}

// ## Sets

pub fn State.add_set(edit self, id: Str, set: TileSet) {
  if not @names.has(set.apprentice_id) { panic("every account is given a name") }
  @sets.insert(id, TileSet { ..set, number: @highest_number(set.apprentice_id) + 1 })
}

pub fn State.put_set(edit self, id: Str, take set: TileSet) { @sets.put(id, set) }

// Returns false, and keeps the set, if it has batches.
pub fn State.remove_set(edit self, id: Str) -> Bool {
  if @batches.count_under(id) > 0 { return false }
  @sets.remove(id)
  true
}

// Returns 0 if they have no sets.
fn State.highest_number(self, apprentice_id: Str) -> Int {
  claim @is_highest_number(apprentice_id, result)

  var highest = 0
  for (_, set) in @sets_of(apprentice_id) { highest = max(highest, set.number) }
  highest
}

// ## Batches

// Returns the new batch's number.
pub fn State.add_batch(edit self, tx: saved_state.Tx, set_id: Str, painting: Painting) -> Int {
  number = @next_batch_number(set_id)
  @save_batch(tx, (set_id, number), tx.user_id, Batch { painting })
  number
}

fn State.next_batch_number(self, set_id: Str) -> Int {
  number = @batches.count_under(set_id) + 1
  if @batches.has((set_id, number)) { panic("batches are numbered with no gaps") }
  number
}

// Saves a batch as its next revision, and adds that to the history.
pub fn State.save_batch(
  edit self,
  tx: saved_state.Tx,
  key: BatchKey,
  painter_id: Str,
  batch: Batch,
) {
  saved = Batch { ..batch, revision: batch.revision + 1 }
  version = Version { batch: saved, by: tx.user_id, at: tx.now }
  @history.insert((copy key.0, key.1, saved.revision), Private(painter_id, version))
  @batches.put(key, Private(painter_id, saved))
}
