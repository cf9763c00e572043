// The sets that masters assign.
import calls { Edit, Seen }
import time
import server/backend { Now, Tx, User }
import ../share/calendar { workshop_day }
import ../share/terms { Terms }
import ./account
import ./batches
import ./batches { ShownBatch }
import ./progress
import ./progress { Conditions, SetSummary, are_true_of, has_no_set_twice, has_summary, is_true_of }
import ./roles
import ./state
import ./state { SetAction, State, TileSet }

pub fn conditions(db: State, now: Moment) -> Conditions {
  // The queries and their claims both call this, so only this claim would notice a mistake in it.
  claim result.today == workshop_day(now) and result.kiln_loss == db.workshop_kiln_loss()

  Conditions { today: workshop_day(now), kiln_loss: db.workshop_kiln_loss() }
}

// An apprentice gets their own sets, and a master gets everyone's.
export query list(user: User, db: State, now: Now) -> List<SetSummary> {
  claim if db.names.has(user.id) { succeeds }
  claim if succeeds {
    every summary in result { is_true_of(db, summary, conditions(db, now)) }
  }

  claim if succeeds { has_no_set_twice(result) }
  claim if succeeds and db.is_valid() {
    every id: Text {
      has_summary(result, id) == db.shows_set_to(state.reader(user), id)
    }
  }

  // An apprentice's list is made from their own work alone.
  claim if succeeds and user.role < 1 {
    progress.summaries(db, state.reader(user), user.id, conditions(db, now)) returns own
      and identical(result, own)
  }

  progress.visible_summaries(db, state.reader(user), conditions(db, now))
}

pub data Apprentice { name: Text, sets: List<SetSummary> }

export query of_apprentice(user: User, db: State, now: Now, id: Text) -> Apprentice {
  claim succeeds == ((roles.is_master(user.role) or user.id == id) and db.names.has(id))
  claim if succeeds { are_true_of(db, id, result.sets, conditions(db, now)) }

  sets = progress.summaries(db, state.reader(user), id, conditions(db, now))
  Apprentice { name: account.name_of(db.names, id), sets }
}

pub data SetDetail {
  summary: SetSummary,
  assigned_by: Text,
  assigned_on: time.Date,
  today: time.Date,
  is_closed: Bool,
  batches: List<ShownBatch>,  // in the order of their numbers, which have no gaps
  allowed: List<SetAction>,
}

export query one(user: User, db: State, now: Now, id: Text) -> SetDetail {
  claim if db.is_valid() { succeeds == db.shows_set_to(state.reader(user), id) }
  claim if succeeds {
    result.summary.id == id and is_true_of(db, result.summary, conditions(db, now))
  }

  caller = state.reader(user)
  set = db.set_to_see(caller, id)
  summaries = progress.summaries(db, caller, set.apprentice_id, conditions(db, now))
  SetDetail {
    summary: summaries.first_where(it => it.id == id) else panic("it's one of the painter's sets"),
    assigned_by: account.name_of(db.names, set.master_id),
    assigned_on: workshop_day(set.assigned_at),
    today: workshop_day(now),
    is_closed: set.is_closed,
    batches: db.offers_in_set(caller, id).map(offer => batches.shown(db, caller, offer)),
    allowed: SetAction.all.filter(action => caller.may(action, set.apprentice_id)),
  }
}

// Returns the new set's id.
export mutation assign(edit db: State, edit tx: Tx, apprentice_id: Text, terms: Terms) -> Text {
  state.writer(tx).permit(:manage_set, apprentice_id)
  check_is_apprentice(tx, apprentice_id)
  check_not_past(terms.due, tx.now)

  id = tx.new_id()
  db.add_set(id, TileSet { apprentice_id, master_id: tx.user_id, assigned_at: tx.now, terms })
  id
}

export mutation change_terms(edit db: State, edit tx: Tx, id: Text, change: Edit<Terms>) -> Terms {
  set = db.set_to_act_on(state.writer(tx), id, :manage_set)
  terms = change.over(set.terms)

  // An overdue set can be changed in other ways, and keep its day.
  if terms.due != set.terms.due { check_not_past(terms.due, tx.now) }
  db.put_set(id, TileSet { ..set, terms })
  terms
}

// A set as it stood when a master chose to close, reopen or delete it.
pub data SetRef { id: Text, terms: Terms, is_closed: Bool }

fn set_as_seen(db: State, tx: Tx, seen: Seen<SetRef>) -> TileSet {
  id = seen.value.id
  set = db.set_to_act_on(state.writer(tx), id, :manage_set)
  seen.check_unchanged(SetRef { id, terms: set.terms, is_closed: set.is_closed })
  set
}

export mutation set_closed(edit db: State, edit tx: Tx, seen: Seen<SetRef>, is_closed: Bool) {
  set = set_as_seen(db, tx, seen)
  db.put_set(seen.value.id, TileSet { ..set, is_closed })
}

// For a set that was assigned by mistake.
export mutation delete(edit db: State, edit tx: Tx, seen: Seen<SetRef>) {
  _ = set_as_seen(db, tx, seen)
  if not db.remove_set(seen.value.id) {
    fail calls.invalid("Batches have been logged for this set, so it can only be closed.")
  }
}

fn check_is_apprentice(tx: Tx, id: Str) {
  if tx.members.get(id) is some(member)
      and not member.disabled
      and not roles.is_master(member.role) {
    return
  }

  fail calls.invalid("That person is no longer an apprentice here.", field: "apprentice_id")
}

fn check_not_past(due: time.Date?, now: Moment) {
  if due is some(day) and day < workshop_day(now) {
    fail calls.invalid("That day has already passed.", field: "due")
  }
}
