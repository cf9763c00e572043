// A master marks a firing as an accident, which leaves it out of the kiln's usual loss.
import calls { Edit, Seen }
import server/backend { Tx }
import ./state
import ./state { Accident, Firing, Reason, State }

// Marks a firing, or changes the reason. One that isn't marked counts as having the reason "".
export mutation mark(edit db: State, edit tx: Tx, number: Int, change: Edit<Text>) -> Text {
  firing = db.firing_to_see(state.writer(tx), number)
  reason = Reason.of(change.over(firing.accident?.reason else ""))
    else fail calls.invalid("Give a reason of up to 500 characters.")

  if firing.accident?.reason != reason {
    accident = Accident { reason, master_id: tx.user_id, at: tx.now }
    db.put_firing(number, Firing { ..firing, accident })
  }

  reason
}

// A firing's mark as it stood when a master chose to remove it.
pub data MarkRef { firing: Int, reason: Text, at: Moment }

export mutation unmark(edit db: State, edit tx: Tx, seen: Seen<MarkRef>) {
  number = seen.value.firing
  firing = db.firing_to_see(state.writer(tx), number)
  accident = firing.accident else fail calls.invalid("This firing isn't marked as an accident.")
  seen.check_unchanged(MarkRef { firing: number, reason: accident.reason, at: accident.at })
  db.put_firing(number, Firing { ..firing, accident: none })
}
