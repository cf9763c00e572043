// Who may see and do what. Queries and mutations get their rows from these functions, and don't
// test the caller themselves.
import calls
import server/backend { Tx, User }
import ./roles
import ./state { State }

// Whoever is asking. Only this module can make one, so no query can ask as someone else.
pub check Caller { pub readonly id: Text, is_master: Bool }

pub fn reader(user: User) -> Caller {
  Caller { id: user.id, is_master: roles.is_master(user.role) }
}

// A mutation goes by its transaction, as `State.rules` does.
pub fn writer(tx: Tx) -> Caller {
  Caller { id: tx.user_id, is_master: roles.is_master(tx.role) }
}

pub type Action = manage_set

// Why someone may not act on a set that they can see, or none if they may.
table refusal(action: Action, is_painter: Bool, is_master: Bool) -> Str? {
  :manage_set | _     | false => "Only a master can assign or change a set."
  :manage_set | true  | true  => "Another master has to assign or change your own sets."
  :manage_set | false | true  => none
}

pub fn Caller.permit(self, action: Action, apprentice_id: Str) {
  if refusal(action, apprentice_id == @id, @is_master) is some(reason) {
    fail calls.forbidden(reason)
  }
}

// The ids of every set that the caller may see, oldest first.
pub fn visible_sets(db: State, caller: Caller) -> List<Text> {
  if caller.is_master { return db.sets.all().keys() }
  db.sets.all_with_key(it => it.apprentice, caller.id).keys()
}

// Someone else's set is refused just as one that doesn't exist is.
pub fn set_to_see(db: State, caller: Caller, id: Str) -> state.TileSet {
  if db.sets.get(id) is some(set) and (caller.is_master or set.apprentice_id == caller.id) {
    return set
  }

  fail calls.not_found("There's no such set. It may have been deleted.")
}
