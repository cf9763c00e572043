// The saved rules would all hold if every request were refused, or if something else were saved in
// its place. So this proves when each mutation is accepted, and what it saves. Nothing calls it.
//
// These claims aren't on the mutations themselves, since the rules' proofs would then go by them,
// and not by the code.
import calls { Edit, Seen }
import time
import server/backend { Staff, Tx }
import ../share/batch { Batch, BatchRef, Painting, Verdict }
import ../share/calendar { workshop_day }
import ../share/terms { Terms }
import ./accidents
import ./accidents { MarkRef }
import ./account { UserName }
import ./batches
import ./loading
import ./loading { Loaded, Pick }
import ./people
import ./people { Invitation }
import ./sets
import ./sets { SetRef }
import ./sorting
import ./spelling { comparable }
import ./state { BatchKey, State, TileSet }

// ## Names

spec fn may_be_given(db: State, name: Str, id: Str) -> Bool {
  not db.someone_else_has(name, id)
    and not comparable(name).is_empty()
    and not name.contains("\u{202e}")
}

pub fn rename(edit db: State, edit tx: Tx, id: Text, change: Edit<UserName>) -> UserName {
  spec rank = (old tx).role
  spec is_allowed = rank >= 1
    and (id == (old tx).user_id
      or ((old tx).members.get(id) is some(member)
        and (member.role < rank or (member.role == rank and rank >= 5))))
  claim succeeds
    == (is_allowed
      and (old db).names.row(id) is some(was)
      and change.over(was) returns typed
      and (typed == was or may_be_given(old db, typed, id)))
  claim if succeeds {
    (old db).names.row(id) is some(was)
      and result == change.over(was)
      and db.names.row(id) == result
  }

  claim every other: Text {
    other == id or db.names.row(other) == (old db).names.row(other)
  }

  people.rename(edit db, edit tx, id, change)
}

// An invitation leaves alone everyone who's already listed.
pub fn invite(invitation: Invitation, staff: Staff, edit db: State, edit tx: Tx) {
  claim every id: Text {
    (old db).names.row(id) is none or db.names.row(id) == (old db).names.row(id)
  }

  claim every given in tx.members.new_roles() {
    (old db).names.row(given.id) is none or (old tx).members.new_roles().has(given)
  }

  claim every id: Text { db.saved_set(id) == (old db).saved_set(id) }

  invitation.save(staff, edit db, edit tx)
}

// ## Sets

spec fn is_managed_by(set: TileSet, tx: Tx) -> Bool {
  tx.role >= 1 and set.apprentice_id != tx.user_id
}

spec fn may_decide_on(db: State, tx: Tx, seen: SetRef) -> Bool {
  db.saved_set(seen.id) is some(set)
    and is_managed_by(set, tx)
    and set.terms == seen.terms
    and set.is_closed == seen.is_closed
}

pub fn assign(edit db: State, edit tx: Tx, apprentice_id: Text, terms: Terms) -> Text {
  claim succeeds
    == ((old tx).role >= 1
      and (old tx).user_id != apprentice_id
      and (old tx).members.get(apprentice_id) is some(member)
      and member.role < 1
      and not member.disabled
      and not (terms.due is some(day) and day < workshop_day((old tx).now)))
  claim if succeeds {
    (old db).saved_set(result) is none
      and db.differs_only_in_set(old db, result)
      and db.saved_set(result) is some(saved)
      and saved.apprentice_id == apprentice_id
      and saved.terms == terms
      and not saved.is_closed
  }

  sets.assign(edit db, edit tx, apprentice_id, terms)
}

pub fn change_terms(edit db: State, edit tx: Tx, id: Text, change: Edit<Terms>) -> Terms {
  claim succeeds
    == ((old db).saved_set(id) is some(was)
      and is_managed_by(was, old tx)
      and change.over(was.terms) returns typed
      and (typed.due == was.terms.due
        or not (typed.due is some(day) and day < workshop_day((old tx).now))))
  claim if succeeds {
    (old db).saved_set(id) is some(was)
      and result == change.over(was.terms)
      and db.saved_set(id) == TileSet { ..was, terms: result }
  }

  claim db.differs_only_in_set(old db, id)

  sets.change_terms(edit db, edit tx, id, change)
}

pub fn set_closed(edit db: State, edit tx: Tx, seen: Seen<SetRef>, is_closed: Bool) {
  claim succeeds == may_decide_on(old db, old tx, seen.value)
  claim if succeeds {
    (old db).saved_set(seen.value.id) is some(was)
      and db.saved_set(seen.value.id) == TileSet { ..was, is_closed }
  }

  claim db.differs_only_in_set(old db, seen.value.id)

  sets.set_closed(edit db, edit tx, seen, is_closed)
}

pub fn delete(edit db: State, edit tx: Tx, seen: Seen<SetRef>) {
  claim succeeds
    == (may_decide_on(old db, old tx, seen.value) and not (old db).has_batches(seen.value.id))
  claim if succeeds { db.saved_set(seen.value.id) is none }
  claim db.differs_only_in_set(old db, seen.value.id)

  sets.delete(edit db, edit tx, seen)
}

// ## Batches

spec fn may_amend(db: State, tx: Tx, key: BatchKey) -> Bool {
  if db.painter_of(key) == tx.user_id { not db.is_locked(key) } else { tx.role >= 1 }
}

spec fn is_within_daily_limit(db: State, tx: Tx) -> Bool {
  tx.role >= 1 or db.changes_today(tx) < 500
}

spec fn is_late_enough_for(set: TileSet, day: time.Date) -> Bool {
  workshop_day(set.assigned_at).day_number() - day.day_number() <= 30
}

pub fn log(edit db: State, edit tx: Tx, set_id: Text, painting: Painting) -> Int {
  claim succeeds
    == ((old db).saved_set(set_id) is some(own)
      and own.apprentice_id == (old tx).user_id
      and not own.is_closed
      and painting.day <= workshop_day((old tx).now)
      and is_late_enough_for(own, painting.day)
      and is_within_daily_limit(old db, old tx))
  claim if succeeds {
    (old db).saved_batch((set_id, result)) is none
      and db.saved_batch((set_id, result))?.painting == painting
      and db.differs_only_in_batch(old db, (set_id, result))
  }

  number = batches.log(edit db, edit tx, set_id, painting)
  prove db.saved_batch((set_id, number)) is some(saved) and identical(saved.painting, painting)
  number
}

pub fn amend(
  edit db: State,
  edit tx: Tx,
  set_id: Text,
  number: Int,
  change: Edit<Painting>,
) -> Painting {
  spec asked = (set_id, number)
  claim succeeds
    == ((old db).saved_batch(asked) is some(was)
      and may_amend(old db, old tx, asked)
      and was.stage is :waiting
      and change.over(was.painting) returns typed
      and (was.loading is none
        or (is_another_master(old db, old tx, asked)
          and typed.day == was.painting.day
          and typed.note == was.painting.note))
      and typed.day <= workshop_day((old tx).now)
      and (typed.day == was.painting.day
        or ((old db).saved_set(set_id) is some(set)
          and ((old tx).role >= 1 or set.apprentice_id == (old tx).user_id)
          and is_late_enough_for(set, typed.day)))
      and is_within_daily_limit(old db, old tx))
  claim if succeeds {
    (old db).saved_batch(asked) is some(was)
      and result == change.over(was.painting)
      and db.saved_batch(asked) is some(now)
      and now.painting == result
      and now.stage is :waiting
  }

  claim db.differs_only_in_batch(old db, asked)

  batches.amend(edit db, edit tx, set_id, number, change)
}

pub fn withdraw(edit db: State, edit tx: Tx, seen: Seen<BatchRef>) {
  spec asked = (seen.value.set_id, seen.value.number)
  claim succeeds
    == ((old db).saved_batch(asked) is some(was)
      and may_amend(old db, old tx, asked)
      and was.stage is :waiting
      and was.loading is none
      and was.revision == seen.value.revision
      and is_within_daily_limit(old db, old tx))
  claim if succeeds { db.saved_batch(asked)?.stage == :withdrawn }
  claim db.differs_only_in_batch(old db, asked)

  batches.withdraw(edit db, edit tx, seen)
}

// ## Outcomes

spec fn is_another_master(db: State, tx: Tx, key: BatchKey) -> Bool {
  tx.role >= 1 and db.painter_of(key) != tx.user_id
}

pub fn sort(edit db: State, edit tx: Tx, seen: Seen<BatchRef>, verdict: Verdict) {
  spec asked = (seen.value.set_id, seen.value.number)
  claim succeeds
    == ((old db).saved_batch(asked) is some(was)
      and is_another_master(old db, old tx, asked)
      and was.stage is :waiting
      and was.revision == seen.value.revision
      and verdict.accepted + verdict.faults + verdict.kiln_losses == was.painting.tiles)
  claim if succeeds {
    db.saved_batch(asked)?.stage is some(:sorted(by)) and by.verdict == verdict
  }

  claim db.saved_batch(asked)?.painting == (old db).saved_batch(asked)?.painting
  claim db.differs_only_in_batch(old db, asked)

  sorting.sort(edit db, edit tx, seen, verdict)
}

pub fn correct(
  edit db: State,
  edit tx: Tx,
  set_id: Text,
  number: Int,
  change: Edit<Verdict>,
) -> Verdict {
  spec asked = (set_id, number)
  claim succeeds
    == ((old db).saved_batch(asked) is some(was)
      and is_another_master(old db, old tx, asked)
      and was.stage is :sorted(by)
      and was.late_cracks == 0
      and change.over(by.verdict) returns typed
      and typed.accepted + typed.faults + typed.kiln_losses == was.painting.tiles)
  claim if succeeds {
    (old db).saved_batch(asked)?.stage is some(:sorted(was))
      and db.saved_batch(asked)?.stage is some(:sorted(now))
      and now.verdict == change.over(was.verdict)
      and result == now.verdict
  }

  claim db.saved_batch(asked)?.painting == (old db).saved_batch(asked)?.painting
  claim db.differs_only_in_batch(old db, asked)

  sorting.correct(edit db, edit tx, set_id, number, change)
}

pub fn take_back(edit db: State, edit tx: Tx, seen: Seen<BatchRef>) {
  spec asked = (seen.value.set_id, seen.value.number)
  claim succeeds
    == ((old db).saved_batch(asked) is some(was)
      and is_another_master(old db, old tx, asked)
      and was.stage is :sorted(_)
      and was.late_cracks == 0
      and was.revision == seen.value.revision)
  claim if succeeds { db.saved_batch(asked)?.stage == :waiting }
  claim db.saved_batch(asked)?.painting == (old db).saved_batch(asked)?.painting
  claim db.differs_only_in_batch(old db, asked)

  sorting.take_back(edit db, edit tx, seen)
}

pub fn record_cracks(
  edit db: State,
  edit tx: Tx,
  set_id: Text,
  number: Int,
  change: Edit<Int>,
) -> Int {
  spec asked = (set_id, number)
  claim succeeds
    == ((old db).saved_batch(asked) is some(was)
      and is_another_master(old db, old tx, asked)
      and was.stage is :sorted(by)
      and change.over(was.late_cracks) returns typed
      and 0 <= typed <= by.verdict.accepted)
  claim if succeeds {
    (old db).saved_batch(asked) is some(was)
      and db.saved_batch(asked) is some(now)
      and result == change.over(was.late_cracks)
      and now.late_cracks == result
      and now == Batch { ..was, late_cracks: now.late_cracks, revision: now.revision }
  }

  claim if succeeds and (old db).saved_batch(asked)?.late_cracks == result { identical(db, old db) }
  claim db.differs_only_in_batch(old db, asked)

  sorting.record_cracks(edit db, edit tx, set_id, number, change)
}

// ## Firings

spec fn is_loadable(db: State, tx: Tx, pick: Pick) -> Bool {
  db.saved_batch((pick.seen.set_id, pick.seen.number)) is some(batch)
    and batch.stage is :waiting
    and batch.loading is none
    and batch.revision == pick.seen.revision
    and pick.tiles <= batch.painting.tiles
    and (pick.tiles == batch.painting.tiles or batch.painting.day <= workshop_day(tx.now))
}

pub fn load(edit db: State, edit tx: Tx, picks: List<Pick>, into: Int?) -> Loaded {
  claim succeeds
    == ((old tx).role >= 1
      and not (into is some(number) and (old db).saved_firing(number) is none)
      and picks.size > 0
      and picks.all_distinct(it => it.seen.key())
      and every pick in picks { is_loadable(old db, old tx, pick) })
  claim if succeeds {
    if into is some(number) {
      result.firing == number
    } else {
      (old db).saved_firing(result.firing) is none
    }
  }

  claim if succeeds {
    every pick in picks {
      db.saved_batch(pick.seen.key())?.painting.tiles == pick.tiles
        and db.firing_of(pick.seen.key()) == result.firing
    }
  }

  claim if succeeds {
    every key: BatchKey {
      (old db).saved_batch(key) is none
        or db.saved_batch(key) == (old db).saved_batch(key)
        or any pick in picks { pick.seen.key() == key }
    }
  }

  claim every id: Text { db.saved_set(id) == (old db).saved_set(id) }
  claim every number: Int {
    (old db).saved_firing(number) is none
      or db.saved_firing(number) == (old db).saved_firing(number)
  }

  // However the batches are split, the workshop has as many tiles waiting as it had.
  claim if succeeds { db.has_as_many_waiting_as(old db) }

  loading.load(edit db, edit tx, picks, into)
}

pub fn take_out(edit db: State, edit tx: Tx, seen: Seen<BatchRef>) {
  spec asked = (seen.value.set_id, seen.value.number)
  claim succeeds
    == ((old db).saved_batch(asked) is some(was)
      and is_another_master(old db, old tx, asked)
      and was.stage is :waiting
      and was.loading is not none
      and was.revision == seen.value.revision)
  claim if succeeds {
    db.firing_of(asked) is none and db.saved_batch(asked)?.loading is none
  }

  claim db.saved_batch(asked)?.painting == (old db).saved_batch(asked)?.painting
  claim db.saved_batch(asked)?.stage == (old db).saved_batch(asked)?.stage
  claim db.differs_only_in_batch(old db, asked)

  loading.take_out(edit db, edit tx, seen)
}

pub fn mark(edit db: State, edit tx: Tx, number: Int, change: Edit<Text>) -> Text {
  claim succeeds
    == ((old tx).role >= 1
      and (old db).saved_firing(number) is some(was)
      and change.over(was.accident?.reason else "") returns typed
      and not typed.is_blank()
      and typed.char_count() <= 500)
  claim if succeeds {
    (old db).saved_firing(number) is some(was)
      and result == change.over(was.accident?.reason else "")
      and db.saved_firing(number)?.accident?.reason == result
  }

  claim db.differs_only_in_firing(old db, number)

  accidents.mark(edit db, edit tx, number, change)
}

pub fn unmark(edit db: State, edit tx: Tx, seen: Seen<MarkRef>) {
  claim succeeds
    == ((old tx).role >= 1
      and (old db).saved_firing(seen.value.firing)?.accident is some(was)
      and was.reason == seen.value.reason
      and was.at == seen.value.at)
  claim if succeeds {
    db.saved_firing(seen.value.firing) is some(now) and now.accident is none
  }

  claim db.differs_only_in_firing(old db, seen.value.firing)

  accidents.unmark(edit db, edit tx, seen)
}
