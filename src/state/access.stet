// Who may see and do what. The tables of sets, batches, history and firings are private, so
// queries and mutations get their rows from these functions, and don't test the caller themselves.
// batch_access.stet says what may be done to a batch once it has been logged.
part of state

// Whoever is asking. Only this module can make one, so no query can ask as someone else.
pub check Caller { pub readonly id: Text, is_master: Bool }

pub fn reader(user: User) -> Caller {
  // The queries and their claims both call this, so only this claim would notice a mistake in it.
  claim result.id == user.id and result.is_master == (user.role >= 1)

  Caller { id: user.id, is_master: roles.is_master(user.role) }
}

// A mutation goes by its transaction, as `State.rules` does.
pub fn writer(tx: saved_state.Tx) -> Caller {
  Caller { id: tx.user_id, is_master: roles.is_master(tx.role) }
}

// ## Doing

pub type SetAction = manage_set | log_batch

// Why someone may not act on a painter's set, or none if they may. The first matching row wins.
table set_refusal(action: SetAction, is_painter: Bool, is_master: Bool) -> Str? {
  :manage_set | _     | false => "Only a master can assign or change a set."
  :manage_set | true  | true  => "Another master has to assign or change your own sets."
  :log_batch  | false | _     => "Only the apprentice who painted a batch can log it."
  _           | _     | _     => none
}

// The page is sent these answers, so that it offers only what the server would allow.
pub fn Caller.may(self, action: SetAction, painter_id: Str) -> Bool {
  set_refusal(action, painter_id == @id, @is_master) is none
}

pub fn Caller.permit(self, action: SetAction, painter_id: Str) {
  claim succeeds == @may(action, painter_id)

  if set_refusal(action, painter_id == @id, @is_master) is some(reason) {
    fail calls.forbidden(reason)
  }
}

// An apprentice is refused before anything is looked up, so they can't tell which firings exist.
pub fn Caller.permit_firings(self) {
  claim succeeds == @is_master

  if not @is_master {
    fail calls.forbidden("Only a master can load, open or change a firing.")
  }
}

// Whether someone of this rank may disable or rename another's account. Nobody manages their own.
pub fn manages_account(id: Str, rank: Int, other: members.Member) -> Bool {
  other.role < rank or (other.role == rank and rank >= Role.head_master.rank() and other.id != id)
}

// An apprentice is refused before anything is looked up, so they can't tell which names are taken.
pub fn permit_renaming(tx: saved_state.Tx, id: Str) {
  if not roles.is_master(tx.role) { fail calls.forbidden("Only a master can change a name.") }
  if id == tx.user_id { return }
  member = tx.members.get(id) else fail calls.not_found("There's no such person.")
  if not manages_account(tx.user_id, tx.role, member) {
    fail calls.forbidden("Only a head master can change another master's name.")
  }
}

pub fn State.set_to_act_on(self, caller: Caller, id: Str, action: SetAction) -> TileSet {
  claim if not @shows_set_to(caller, id) { fails reason and identical(reason, no_such_set()) }

  set = @set_to_see(caller, id)
  caller.permit(action, set.apprentice_id)
  set
}

// Batches and their history are kept for good, and the masters' screens read everyone's. So this
// keeps one apprentice from filling them. It's enough to log the largest set by the dozen, twice.
const max_daily_changes = 500

// How many times the caller has logged or changed a batch today.
pub fn State.changes_today(self, tx: saved_state.Tx) -> Int {
  @history.count_by(it => it.author_and_day, (copy tx.user_id, workshop_day(tx.now)))
}

pub fn State.check_daily_limit(self, tx: saved_state.Tx) {
  if not roles.is_master(tx.role) and @changes_today(tx) >= max_daily_changes {
    fail calls.invalid(
      "You've logged or changed batches {max_daily_changes} times today. You can go on tomorrow."
    )
  }
}

// ## Seeing
// Someone else's work is refused just as work that doesn't exist is.

pub fn Caller.sees_work_of(self, painter_id: Str) -> Bool { @is_master or painter_id == @id }

// Looks inside a batch or its history.
pub fn Caller.open<T>(self, row: Private<T>) -> read T? {
  from row
  claim (result is not none) == (@is_master or row.owner == @id)

  if @sees_work_of(row.owner) { row.read(private_rows.read_as(row.owner)) } else { none }
}

pub spec fn State.shows_set_to(self, caller: Caller, id: Str) -> Bool {
  @saved_set(id) is some(set) and (caller.is_master or set.apprentice_id == caller.id)
}

pub fn State.set_to_see(self, caller: Caller, id: Str) -> TileSet {
  claim succeeds == @shows_set_to(caller, id)
  claim if succeeds { identical(@saved_set(id), some(result)) }
  claim if fails reason { identical(reason, no_such_set()) }

  if @sets.get(id) is some(set) and caller.sees_work_of(set.apprentice_id) { return set }
  fail no_such_set()
}

fn no_such_set() -> calls.CallError {
  calls.not_found("There's no such set. It may have been deleted.")
}

// Returns the painter's id, and the batch.
pub fn State.batch_to_see(self, caller: Caller, key: BatchKey) -> (Text, Batch) {
  row = @batches.get(key) else fail no_such_batch()
  batch = caller.open(row) else fail no_such_batch()
  (copy row.owner, copy batch)
}

fn no_such_batch() -> calls.CallError { calls.not_found("There's no such batch.") }

pub type Batches = store.Table<BatchKey, Private<Batch>, store.InMemory, BatchIndexes>

// Everyone's batches, for the kiln's screen.
pub fn State.all_batches(self, caller: Caller) -> read Batches {
  from self
  claim succeeds == caller.is_master

  if not caller.is_master {
    fail calls.forbidden("Only a master can look over the kiln.")
  }

  @batches
}

pub fn State.firing_to_see(self, caller: Caller, number: Int) -> Firing {
  caller.permit_firings()
  @firings.get(number)
    else fail calls.not_found("There's no such firing. Its batches may have been taken out.")
}

// The number of every firing, oldest first.
pub fn State.firing_numbers(self, caller: Caller) -> List<Int> {
  caller.permit_firings()
  @firings.all().keys()
}

pub fn State.firing_with(self, caller: Caller, key: BatchKey) -> Int? {
  caller.permit_firings()
  @places.get(key)?.firing
}

// The keys of a firing's batches, of which it has at least one.
pub fn State.batches_in(self, caller: Caller, firing: Int) -> List<BatchKey> {
  caller.permit_firings()
  @places.all_with_key(it => it.firing, firing).keys()
}

// Why a batch's firing was an accident, which is all that its painter learns of that firing.
pub fn State.accident_reason(self, caller: Caller, key: BatchKey) -> Text? {
  accident = try @accident_of(key)
  set = try @sets.get(key.0)
  if caller.sees_work_of(set.apprentice_id) { accident.reason } else { none }
}

fn State.accident_of(self, key: BatchKey) -> Accident? {
  place = try @places.get(key)
  @firings.get(place.firing)?.accident
}

// The ids of everyone whose work the caller may see.
pub fn State.visible_painters(self, caller: Caller) -> List<Text> {
  claim every id: Text {
    result.has(id) == if caller.is_master { @names.has(id) } else { id == caller.id }
  }

  claim result.all_distinct(id => id)

  if caller.is_master { @names.all().keys() } else { [copy caller.id] }
}

// A set and its batches, which are in the order of their numbers.
pub data Work { id: Text, set: TileSet, batches: List<(Int, Batch)> }

// All of a painter's work, oldest first.
pub fn State.work_of(self, caller: Caller, painter_id: Str) -> List<Work> {
  claim succeeds == ((caller.is_master or caller.id == painter_id) and @names.has(painter_id))
  claim if succeeds { @is_all_work_of(painter_id, result) }

  if not caller.sees_work_of(painter_id) or not @names.has(painter_id) {
    fail calls.not_found("There's no such apprentice.")
  }

  @sets_of(painter_id).map(((id, set)) => Work { id, set, batches: @open_batches(caller, id) })
}

fn State.sets_of(self, painter_id: Str) -> List<(Text, TileSet)> {
  claim identical(result, @saved_sets(painter_id))

  sets = @sets.all_with_key(it => it.apprentice, painter_id).to_list()
  proof same_members_sorted(sets, @saved_sets(painter_id), (a, b) => a.0 < b.0)
  sets
}

// A set's batches by number, oldest first.
fn State.batches_of(self, caller: Caller, set_id: Str) -> List<(Int, Batch)> {
  claim succeeds == @shows_set_to(caller, set_id)
  claim if succeeds { identical(result, @saved_batches(set_id)) }

  _ = @set_to_see(caller, set_id)
  @open_batches(caller, set_id)
}

fn State.open_batches(self, caller: Caller, set_id: Str) -> List<(Int, Batch)> {
  claim identical(result, @saved_batches(set_id))

  rows = @batches.all().under(set_id).to_list()
  prove every j in 0..rows.size {
    every i in 0..j { rows[i].0 < rows[j].0 }
  }

  prove every (key, row) in @batch_rows(set_id) {
    key.0 == set_id and identical(@batches.row(key), some(row))
  }

  proof same_members_sorted(rows, @batch_rows(set_id), (a, b) => a.0 < b.0)
  rows.map(((key, row)) => (key.1, caller.open_in_set(row)))
}

// Each revision of a set's batches, with its batch's number. They're in the order of those numbers,
// and then oldest first.
pub fn State.history_of(self, caller: Caller, set_id: Str) -> List<(Int, Version)> {
  claim succeeds == @shows_set_to(caller, set_id)
  claim if succeeds { identical(result, @saved_history(set_id)) }
  claim if fails reason { identical(reason, no_such_set()) }

  _ = @set_to_see(caller, set_id)
  @open_history(caller, set_id)
}

fn State.open_history(self, caller: Caller, set_id: Str) -> List<(Int, Version)> {
  claim identical(result, @saved_history(set_id))

  rows = @history.all().under(set_id).to_list()
  prove every j in 0..rows.size {
    every i in 0..j { rows[i].0 < rows[j].0 }
  }

  proof same_members_sorted(rows, @history_rows(set_id), (a, b) => a.0 < b.0)
  rows.map(((key, row)) => (key.1, caller.open_in_set(row)))
}

// For a row of a set that the caller may see. Skipping it would give wrong figures, unnoticed.
fn Caller.open_in_set<T: Copy>(self, row: Private<T>) -> T {
  copy (@open(row) else panic("a set's rows belong to its apprentice"))
}
