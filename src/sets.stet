// The sets that masters assign.
import calls
import time
import server/backend { Now, Tx, User }
import ../share/calendar { workshop_day }
import ../share/terms { Terms }
import ./access
import ./access { Caller }
import ./account
import ./roles
import ./state { State, TileSet }

pub data SetSummary { key id: Text, apprentice_id: Text, apprentice: Text, terms: Terms }

fn summary(db: State, caller: Caller, id: Str) -> SetSummary {
  set = access.set_to_see(db, caller, id)
  SetSummary {
    id,
    apprentice_id: set.apprentice_id,
    apprentice: account.name_of(db, set.apprentice_id),
    terms: set.terms,
  }
}

// An apprentice gets their own sets, and a master gets everyone's.
export query list(user: User, db: State) -> List<SetSummary> {
  caller = access.reader(user)
  access.visible_sets(db, caller).map(id => summary(db, caller, id))
}

// Returns the new set's id.
export mutation assign(edit db: State, edit tx: Tx, apprentice_id: Text, terms: Terms) -> Text {
  access.writer(tx).permit(:manage_set, apprentice_id)
  check_is_apprentice(tx, apprentice_id)
  check_not_past(terms.due, tx.now)

  id = tx.new_id()
  db.sets.insert(id, TileSet { apprentice_id, master_id: tx.user_id, assigned_at: tx.now, terms })
  id
}

fn check_is_apprentice(tx: Tx, id: Str) {
  if tx.members.get(id) is some(member)
      and not member.disabled
      and not roles.is_master(member.role) {
    return
  }

  fail calls.invalid("That person is no longer an apprentice here.", field: "apprentice_id")
}

fn check_not_past(due: time.Date?, now: Moment) {
  if due is some(day) and day < workshop_day(now) {
    fail calls.invalid("That day has already passed.", field: "due")
  }
}
