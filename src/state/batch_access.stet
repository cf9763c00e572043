// What each person may do to a batch. `batch_refusal` is the one answer: each mutation is refused
// by it, and the page is sent just the actions that it allows.
part of state

// `edit` changes a batch's count, day or note, and `recount` only its count while it's in the kiln.
pub type BatchAction =
  | edit
  | withdraw
  | load
  | recount
  | take_out
  | sort
  | correct
  | take_back
  | record_cracks

// Who is asking. `promoted` is its painter, who has since become a master.
type Asker = painter | promoted | other_master | other_apprentice

// Where a batch is. The first two await firing.
type Position = unloaded | loaded | sorted | withdrawn

// Why they may not, or none if they may. The first matching row wins.
table batch_refusal(
  action: BatchAction,
  asker: Asker,
  position: Position,
  is_locked: Bool,
) -> Refusal? {
  _                                        | :other_apprentice     | _          | _    => :not_theirs

  // Some actions are never theirs, wherever the batch is.
  :load                                    | :painter              | _          | _    => :only_masters_load
  :recount or :take_out                    | :painter              | _          | _    => :only_masters_in_kiln
  :recount or :take_out                    | :promoted             | _          | _    => :own_batch_in_kiln
  :sort                                    | :painter              | _          | _    => :only_masters_sort
  :sort                                    | :promoted             | _          | _    => :own_outcomes
  :correct or :take_back or :record_cracks | :painter              | _          | _    => :only_masters_sort
  :correct or :take_back or :record_cracks | :promoted             | _          | _    => :own_outcomes

  // Three are for a sorted batch.
  :correct or :take_back or :record_cracks | _                     | :sorted    | _    => none
  :correct or :take_back                   | _                     | _          | _    => :no_longer_sorted
  :record_cracks                           | _                     | _          | _    => :nothing_to_crack

  // The rest are for one that awaits firing.
  _                                        | _                     | :sorted    | _    => :already_sorted
  _                                        | _                     | :withdrawn | _    => :already_withdrawn
  :edit or :withdraw                       | :painter              | :loaded    | _    => :only_masters_in_kiln
  :edit or :withdraw                       | :promoted             | :loaded    | _    => :own_batch_in_kiln
  :edit or :withdraw                       | :other_master         | :loaded    | _    => :only_recounts_in_kiln
  :edit or :withdraw                       | :painter or :promoted | :unloaded  | true => :locked
  :edit or :withdraw or :load              | _                     | :unloaded  | _    => none
  :load                                    | _                     | :loaded    | _    => :already_loaded
  :recount or :take_out                    | _                     | :unloaded  | _    => :not_loaded
  :recount or :take_out                    | _                     | :loaded    | _    => none
  :sort                                    | _                     | _          | _    => none
}

// A refusal is forbidden if it's because of who is asking, and otherwise invalid.
table Refusal           | is_forbidden: Bool | message: Str {
  not_theirs            | true               | "Only its painter or a master can change a batch."
  only_masters_sort     | true               | "Only a master can enter how a batch turned out."
  own_outcomes          | true               | "Another master has to sort the tiles that you painted."
  only_masters_in_kiln  | true               | "This batch is in the kiln, so only a master can change it."
  own_batch_in_kiln     | true               | "Another master has to change your own batch while it's in the kiln."
  only_masters_load     | true               | "Only a master can load the kiln."
  locked                | true               | "These tiles have been sorted before, so only a master who didn't paint them can change this batch."
  no_longer_sorted      | false              | "This batch is no longer sorted. Someone has taken its outcomes back."
  nothing_to_crack      | false              | "This batch isn't sorted, so it can't have late cracks."
  already_sorted        | false              | "This batch has already been fired and sorted."
  already_withdrawn     | false              | "This batch has been withdrawn."
  only_recounts_in_kiln | false              | "This batch is in the kiln, so it can only be recounted. Take it out first."
  already_loaded        | false              | "This batch is already in a firing."
  not_loaded            | false              | "This batch isn't in a firing."
}

fn Refusal.error(self) -> calls.CallError {
  if @is_forbidden { calls.forbidden(@message) } else { calls.invalid(@message) }
}

fn Caller.as_asker(self, painter_id: Str) -> Asker {
  match (@id == painter_id, @is_master) {
    (true, false) => :painter
    (true, true) => :promoted
    (false, true) => :other_master
    (false, false) => :other_apprentice
  }
}

fn position_of(batch: Batch) -> Position {
  match batch.stage {
    :waiting => if batch.loading is none { :unloaded } else { :loaded }
    :sorted(_) => :sorted
    :withdrawn => :withdrawn
  }
}

// Finding a lock means reading the set's history, so that's left until it would change the answer.
fn lock_matters(action: BatchAction, asker: Asker, position: Position) -> Bool {
  batch_refusal(action, asker, position, is_locked: true) == :locked
}

// ## For a mutation

// Returns the painter's id, and the batch.
pub fn State.batch_to_act_on(
  self,
  caller: Caller,
  key: BatchKey,
  action: BatchAction,
) -> (Text, Batch) {
  claim if not caller.is_master and @batches.row(key)?.owner != caller.id {
    fails reason and identical(reason, no_such_batch())
  }

  // These mutations go on to read its outcomes, and their own claims wouldn't notice a panic there.
  claim if succeeds and action is :correct | :take_back | :record_cracks {
    result.1.stage is :sorted(_)
  }

  (painter_id, batch) = @batch_to_see(caller, key)
  @permit(caller, action, key, painter_id, batch)
  (painter_id, batch)
}

// For a batch that has already been read.
pub fn State.permit(
  self,
  caller: Caller,
  action: BatchAction,
  key: BatchKey,
  painter_id: Str,
  batch: Batch,
) {
  (asker, position) = (caller.as_asker(painter_id), position_of(batch))
  is_locked = lock_matters(action, asker, position) and @locks_in(caller, key.0).has(key.1)
  if batch_refusal(action, asker, position, is_locked) is some(refusal) { fail refusal.error() }
}

// For a mutation that only knows its action once it has compared a form with the batch.
pub fn check_waiting(batch: Batch) {
  if batch.stage is :sorted(_) { fail Refusal.already_sorted.error() }
  if batch.stage is :withdrawn { fail Refusal.already_withdrawn.error() }
}

// ## For the page

// A batch, and all that the caller may do to it.
pub data Offer { key: BatchKey, batch: Batch, allowed: List<BatchAction> }

fn Caller.allowed(self, painter_id: Str, batch: Batch, is_locked: Bool) -> List<BatchAction> {
  spec is_other_master = @is_master and @id != painter_id
  claim result.has(:sort) == (is_other_master and batch.stage is :waiting)
  claim every action in [BatchAction.correct, :take_back, :record_cracks] {
    result.has(action) == (is_other_master and batch.stage is :sorted(_))
  }

  (asker, position) = (@as_asker(painter_id), position_of(batch))
  BatchAction.all.filter(action => batch_refusal(action, asker, position, is_locked) is none)
}

// Whether the page's answer needs the set's history. Most batches have only ever been logged.
fn Caller.may_meet_lock(self, painter_id: Str, batch: Batch) -> Bool {
  has_past = batch.revision > 1 or batch.split_from is not none
  has_past and lock_matters(:edit, @as_asker(painter_id), position_of(batch))
}

// A set's batches, in the order of their numbers.
pub fn State.offers_in_set(self, caller: Caller, set_id: Str) -> List<Offer> {
  spec saved = @saved_batches(set_id)
  claim succeeds == @shows_set_to(caller, set_id)
  claim if succeeds {
    result.size == saved.size and every i in 0..saved.size {
      result[i].key == (set_id, saved[i].0) and identical(result[i].batch, saved[i].1)
    }
  }

  painter_id = @set_to_see(caller, set_id).apprentice_id
  batches = @batches_of(caller, set_id)
  needs_locks = batches.any(((_, batch)) => caller.may_meet_lock(painter_id, batch))
  locks = if needs_locks { @locks_in(caller, set_id) } else { Set<Int>() }
  batches.map(((number, batch)) => Offer {
    key: (set_id, number),
    batch,
    allowed: caller.allowed(painter_id, batch, is_locked: locks.has(number)),
  })
}

// These batches, from any sets. No set's history is read twice.
pub fn State.offers(self, caller: Caller, keys: [BatchKey]) -> List<Offer> {
  var locks = Map<Text, Set<Int>>()
  keys.map(key => {
    (painter_id, batch) = @batch_to_see(caller, key)
    if caller.may_meet_lock(painter_id, batch) and not locks.has(key.0) {
      locks[key.0] = @locks_in(caller, key.0)
    }

    is_locked = locks.get(key.0) is some(numbers) and numbers.has(key.1)
    Offer { key, allowed: caller.allowed(painter_id, batch, is_locked), batch }
  })
}
