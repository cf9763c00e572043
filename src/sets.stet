// The sets that masters assign.
import calls { Edit, Seen }
import time
import server/backend { Now, Tx, User }
import ../share/calendar { workshop_day }
import ../share/terms { Terms }
import ./access
import ./access { Action }
import ./account
import ./batches
import ./batches { ShownBatch }
import ./progress
import ./progress { Conditions, SetSummary }
import ./roles
import ./state { State, TileSet }

fn conditions(db: State, now: Moment) -> Conditions {
  Conditions { today: workshop_day(now), kiln_loss: access.workshop_kiln_loss(db) }
}

// An apprentice gets their own sets, and a master gets everyone's.
export query list(user: User, db: State, now: Now) -> List<SetSummary> {
  (caller, today) = (access.reader(user), conditions(db, now))
  access.visible_painters(db, caller).flat_map(id => progress.summaries(db, caller, id, today))
}

pub data Apprentice { name: Text, sets: List<SetSummary> }

export query of_apprentice(user: User, db: State, now: Now, id: Text) -> Apprentice {
  sets = progress.summaries(db, access.reader(user), id, conditions(db, now))
  Apprentice { name: account.name_of(db, id), sets }
}

pub data SetDetail {
  summary: SetSummary,
  assigned_by: Text,
  assigned_on: time.Date,
  today: time.Date,
  is_closed: Bool,
  batches: List<ShownBatch>,  // in the order of their numbers, which have no gaps
  allowed: List<Action>,
}

export query one(user: User, db: State, now: Now, id: Text) -> SetDetail {
  caller = access.reader(user)
  set = access.set_to_see(db, caller, id)
  summaries = progress.summaries(db, caller, set.apprentice_id, conditions(db, now))
  SetDetail {
    summary: summaries.first_where(it => it.id == id) else panic("it's one of the painter's sets"),
    assigned_by: account.name_of(db, set.master_id),
    assigned_on: workshop_day(set.assigned_at),
    today: workshop_day(now),
    is_closed: set.is_closed,
    batches: access.batches_of(db, caller, id)
      .map((number, batch) => batches.shown(db, (copy id, number), batch)),
    allowed: Action.all.filter(action => caller.may(action, set.apprentice_id)),
  }
}

// Returns the new set's id.
export mutation assign(edit db: State, edit tx: Tx, apprentice_id: Text, terms: Terms) -> Text {
  access.writer(tx).permit(:manage_set, apprentice_id)
  check_is_apprentice(tx, apprentice_id)
  check_not_past(terms.due, tx.now)
  if not db.names.has(apprentice_id) { panic("every account is given a name") }

  id = tx.new_id()
  db.sets.insert(id, TileSet { apprentice_id, master_id: tx.user_id, assigned_at: tx.now, terms })
  id
}

export mutation change_terms(edit db: State, edit tx: Tx, id: Text, change: Edit<Terms>) -> Terms {
  set = access.set_to_act_on(db, access.writer(tx), id, :manage_set)
  terms = change.over(set.terms)

  // An overdue set can be changed in other ways, and keep its day.
  if terms.due != set.terms.due { check_not_past(terms.due, tx.now) }
  db.sets.put(id, TileSet { ..set, terms })
  terms
}

// A set as it stood when a master chose to close, reopen or delete it.
pub data SetRef { id: Text, terms: Terms, is_closed: Bool }

fn set_as_seen(db: State, tx: Tx, seen: Seen<SetRef>) -> TileSet {
  id = seen.value.id
  set = access.set_to_act_on(db, access.writer(tx), id, :manage_set)
  seen.check_unchanged(SetRef { id, terms: set.terms, is_closed: set.is_closed })
  set
}

export mutation set_closed(edit db: State, edit tx: Tx, seen: Seen<SetRef>, is_closed: Bool) {
  set = set_as_seen(db, tx, seen)
  db.sets.put(seen.value.id, TileSet { ..set, is_closed })
}

// For a set that was assigned by mistake.
export mutation delete(edit db: State, edit tx: Tx, seen: Seen<SetRef>) {
  _ = set_as_seen(db, tx, seen)
  if db.batches.count_under(seen.value.id) > 0 {
    fail calls.invalid("Batches have been logged for this set, so it can only be closed.")
  }

  db.sets.remove(seen.value.id)
}

fn check_is_apprentice(tx: Tx, id: Str) {
  if tx.members.get(id) is some(member)
      and not member.disabled
      and not roles.is_master(member.role) {
    return
  }

  fail calls.invalid("That person is no longer an apprentice here.", field: "apprentice_id")
}

fn check_not_past(due: time.Date?, now: Moment) {
  if due is some(day) and day < workshop_day(now) {
    fail calls.invalid("That day has already passed.", field: "due")
  }
}
