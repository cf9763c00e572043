// These tests break each rule on purpose. The mutations never do, so nothing else would notice if
// one were weakened or removed.
import calls { Seen }
import ../share/batch { BatchRef, Painting, Stage, Verdict }
import ./batches
import ./helpers/work { march, tulips }
import ./loading { Pick }
import ./sorting

const today = march(1).start_of_day()

fn set_for(apprentice_id: Str, number: Int = 1) -> TileSet {
  TileSet { apprentice_id, master_id: "usta", assigned_at: today, terms: tulips(24), number }
}

const waiting = Batch { painting: Painting { tiles: 10, day: march(1) } }
const recounted = Batch { painting: Painting { tiles: 9, day: march(1) } }
const withdrawn = Batch { ..waiting, stage: :withdrawn }

fn sorted(accepted: Int, faults: Int, by: Str = "usta", at: Moment = today) -> Batch {
  sorting = Sorting { verdict: Verdict { accepted, faults }, master_id: by, at }
  Batch { painting: Painting { tiles: accepted + faults, day: march(1) }, stage: :sorted(sorting) }
}

fn loaded(batch: Batch, day: Int = 1) -> Batch {
  Batch { ..batch, loading: Loading { day: march(day) } }
}

fn tx_of(user_id: Str, role: Role) -> saved_state.Tx {
  saved_state.fake_tx(user_id, today, role.rank())
}

// Elif has an open set, whose first batch awaits firing and whose second is sorted, a closed one,
// and one with a withdrawn batch, a batch that was sorted yesterday and one with late cracks.
// They're her sets 1, 2 and 4. She also has one that an older release saved, with a waiting batch
// in firing 1 and a sorted one in firing 3.
fn sample_state() -> State {
  var sample = State {}
  sample.names.insert("elif", "Elif Kaya")
  sample.sets.insert("lale", set_for("elif"))
  sample.sets.insert("closed", TileSet { ..set_for("elif", number: 2), is_closed: true })
  sample.save_batch(tx_of("elif", :apprentice), ("lale", 1), "elif", waiting)
  sample.save_batch(tx_of("usta", :master), ("lale", 2), "elif", sorted(7, 3))
  sample.sets.insert("saz", set_for("elif", number: 4))
  sample.save_batch(tx_of("elif", :apprentice), ("saz", 1), "elif", withdrawn)
  sample.save_batch(tx_of("usta", :master), ("saz", 2), "elif", sorted(7, 3, at: today - 24h))
  sample.save_batch(tx_of("usta", :master), ("saz", 3), "elif", cracked(sorted(7, 3), 2))
  sample.sets.insert("older", set_for("elif", number: 0))
  for (number, batch, firing) in [(1, waiting, 1), (2, sorted(7, 3), 3)] {
    sample.save_batch(tx_of("usta", :master), ("older", number), "elif", loaded(batch))
    sample.places.insert(("older", number), Place { firing })
    sample.firings.insert(firing, Firing { day: march(1) })
    sample.last_firing = firing
  }

  sample
}

// Returns the name of the rule that the edit breaks, or "" if it's allowed.
fn broken_by(user_id: Str, role: Role, make_edit: fn(edit State)) -> Text {
  before = sample_state()
  var after = copy before, tx = tx_of(user_id, role)
  make_edit(edit after)
  saved_state.run_rules(before, after, edit tx)
  tx.broken_rule?.text() else ""
}

// The same for saving a batch in the usual way.
fn broken_by_saving(
  user_id: Str,
  role: Role,
  key: BatchKey,
  batch: Batch,
  painter: Str = "elif",
) -> Text {
  revised = Batch { ..batch, revision: if sample_state().batches.has(key) { 1 } else { 0 } }
  broken_by(user_id, role, db => db.save_batch(tx_of(user_id, role), key, painter, revised))
}

test "only a head master makes someone a master" {
  (giver, given) = (each(Role.master, Role.head_master), each(Role.apprentice, Role.master))
  var tx = tx_of("usta", giver)
  newcomer = members.add_account(edit tx, "can@example.com", members.no_password(), database)
  members.set_role(edit tx, newcomer.id, given.rank(), members.allowed_by_app(), database)
  saved_state.run_rules(State {}, State {}, edit tx)
  is_allowed = giver is :head_master or given is :apprentice
  expect (tx.broken_rule?.text() else "")
    == if is_allowed { "" } else { "only a head master makes someone a master" }
}

test "only a master gives or changes a name" {
  id = each("elif", "can")
  expect broken_by("usta", :master, db => db.names.put(id, "Deniz")) == ""
  expect broken_by(each("can", "elif", ""), :apprentice, db => db.names.put(id, "Deniz"))
    == "only a master gives or changes a name"
}

test "nobody is given a name that someone else has" {
  rule = "nobody is given a name that someone else has"
  expect broken_by("usta", :master, db => db.names.put("elif", "ELİF KAYA")) == ""
  expect broken_by("usta", :head_master, db => db.names.put(each("usta", "can"), "elıfkaya"))
    == rule
  expect broken_by("usta", :master, db => {
    db.names.put("elif", "Can")
    db.names.put("can", "Can")
  }) == rule
}

test "nobody is given a name that's blank or drawn backward" {
  (id, name) = (each("elif", "can"), each("\u{2800}", "\u{202e}naC", "Can \u{202e}rimeD"))
  expect broken_by("usta", :master, db => db.names.put(id, name))
    == "nobody is given a name that's blank or drawn backward"
}

test "only a master changes a set, and never their own" {
  rule = "only a master changes a set, and never their own"
  (id, number) = each(("lale", 1), ("new", 5), ("older", 0), ("older", 5))
  easier = TileSet { ..set_for("elif", number), terms: tulips(1) }
  expect broken_by("usta", :master, db => db.sets.put(id, easier)) == ""
  expect broken_by(each("elif", "can"), :apprentice, db => db.sets.put(id, easier)) == rule
  expect broken_by("elif", :master, db => db.sets.put(id, easier)) == rule
  expect broken_by("elif", :master, db => db.sets.remove("closed")) == rule
}

test "a set stays with its apprentice" {
  expect broken_by("usta", :master, db => db.sets.put("lale", set_for("can")))
    == "a set stays with its apprentice"
}

test "a set's number never changes" {
  expect broken_by(
    "usta",
    :master,
    db => db.sets.put("lale", set_for("elif", number: each(0, 3, 5))),
  ) == "a set's number never changes"
}

test "a set's number is one more than its apprentice's highest" {
  rule = "a set's number is one more than its apprentice's highest"
  expect broken_by("usta", :master, db => db.sets.put("new", set_for("elif", number: 5))) == ""
  expect broken_by("", :apprentice, db => db.sets.put("older", set_for("elif", number: 5))) == ""
  (id, number) = each(("new", 0), ("new", 3), ("new", 4), ("new", 6), ("older", 1), ("older", 6))
  expect broken_by("usta", :master, db => db.sets.put(id, set_for("elif", number))) == rule
}

test "no two of an apprentice's sets share a number" {
  expect broken_by("usta", :master, db => {
    for id in ["new", each("newer", "older")] { db.sets.put(id, set_for("elif", number: 5)) }
  }) == "no two of an apprentice's sets share a number"
}

test "a set that has batches isn't deleted" {
  expect broken_by("usta", :master, db => db.sets.remove("closed")) == ""
  expect broken_by("usta", :master, db => db.sets.remove("lale"))
    == "a set that has batches isn't deleted"
}

test "a set names the master who assigned it, and when" {
  (id, number) = each(("lale", 1), ("new", 5))
  set = each(
    TileSet { ..set_for("elif", number), master_id: "ayşe" },
    TileSet { ..set_for("elif", number), assigned_at: today - 24h },
  )
  expect broken_by("usta", :master, db => db.sets.put(id, set))
    == "a set names the master who assigned it, and when"
}

fn due_on(day: time.Date?, number: Int) -> TileSet {
  TileSet { ..set_for("elif", number), terms: Terms { ..tulips(24), due: day } }
}

test "a set isn't given a due date that has passed" {
  (id, number) = each(("lale", 1), ("new", 5))
  expect broken_by("usta", :master, db => db.sets.put(id, due_on(march(1), number))) == ""
  expect broken_by("usta", :master, db => db.sets.put(id, due_on(march(1).plus_days(-1), number)))
    == "a set isn't given a due date that has passed"
}

test "only its apprentice logs a batch for a set, and only while it's open" {
  rule = "only its apprentice logs a batch for a set, and only while it's open"
  expect broken_by_saving("elif", :apprentice, ("lale", 3), waiting) == ""
  expect broken_by_saving("can", :apprentice, ("lale", 3), waiting, each("elif", "can")) == rule
  expect broken_by_saving("elif", :apprentice, ("lale", 3), waiting, "can") == rule
  expect broken_by_saving("usta", :master, ("lale", 3), waiting) == rule
  expect broken_by_saving("elif", :apprentice, ("closed", 1), Batch { ..waiting, split_from: 1 })
    == rule
  expect broken_by_saving("elif", :apprentice, (each("closed", "missing"), 1), waiting) == rule
}

test "a batch is never deleted or given to another painter" {
  rule = "a batch is never deleted or given to another painter"
  expect broken_by("usta", :master, db => db.batches.remove(("lale", 1))) == rule
  expect broken_by_saving("usta", :master, ("lale", 1), waiting, "can") == rule
}

test "only a master enters outcomes, and never for their own tiles" {
  rule = "only a master enters outcomes, and never for their own tiles"
  (number, batch) = each((1, sorted(10, 0)), (2, sorted(10, 0)), (2, waiting))
  expect broken_by_saving("usta", :master, ("lale", number), batch) == ""
  expect broken_by_saving("elif", each(Role.apprentice, Role.master), ("lale", number), batch)
    == rule
  expect broken_by_saving("can", :apprentice, ("lale", number), batch) == rule
  expect broken_by_saving("elif", :apprentice, ("lale", 3), sorted(10, 0)) == rule
}

fn cracked(batch: Batch, late_cracks: Int) -> Batch { Batch { ..batch, late_cracks } }

test "only a master records late cracks, and never for their own tiles" {
  rule = "only a master records late cracks, and never for their own tiles"
  (set_id, number, late_cracks) = each(("lale", 2, 1), ("saz", 3, 7), ("saz", 3, 0))
  key = (set_id, number)
  batch = cracked(sorted(7, 3), late_cracks)
  expect broken_by_saving("ayşe", :master, key, batch) == ""
  expect broken_by_saving("elif", each(Role.apprentice, Role.master), key, batch) == rule
  expect broken_by_saving("can", :apprentice, key, batch) == rule
}

test "a batch with late cracks keeps its outcomes, and who sorted it and when" {
  changes: List<(BatchKey, Batch)> = [
    (("saz", 3), cracked(sorted(8, 2), 2)),
    (("saz", 3), cracked(sorted(7, 3, by: "ayşe"), 3)),
    (("saz", 3), cracked(sorted(7, 3, at: today - 24h), 3)),
    (("saz", 3), sorted(8, 2)),
    (("saz", 3), waiting),
    (("lale", 1), cracked(sorted(7, 3), 2)),
    (("lale", 2), cracked(sorted(8, 2), 2)),
  ]
  for (key, batch) in changes {
    expect broken_by_saving("usta", :master, key, batch)
      == "a batch with late cracks keeps its outcomes, and who sorted it and when"
  }
}

test "only its painter or a master changes a batch" {
  expect broken_by_saving("elif", :apprentice, ("lale", 1), withdrawn) == ""
  expect broken_by_saving("usta", :master, ("lale", 1), withdrawn) == ""
  expect broken_by_saving("can", :apprentice, ("lale", 1), withdrawn)
    == "only its painter or a master changes a batch"
}

test "a withdrawn batch isn't recounted, brought back or sorted" {
  changed = each(Batch { ..recounted, stage: :withdrawn }, waiting, sorted(10, 0))
  expect broken_by_saving("usta", :master, ("saz", 1), changed) == "a withdrawn batch never changes"
}

test "a batch is only corrected or withdrawn while it awaits firing" {
  expect broken_by_saving("usta", :master, ("lale", 1), recounted) == ""

  (number, changed) = each(
    (2, withdrawn),
    (2, recounted),
    (2, sorted(7, 2)),
    (2, Batch { ..sorted(7, 3), painting: Painting { ..waiting.painting, note: "Top rack" } }),
    (1, sorted(7, 2)),
    (1, Batch { ..recounted, stage: :withdrawn }),
  )
  expect broken_by_saving("usta", :master, ("lale", number), changed)
    == "a batch is only corrected or withdrawn while it awaits firing"
}

test "once a batch has been sorted, its painter doesn't correct or withdraw it" {
  var before = sample_state()
  taken_back = Batch { ..waiting, revision: 1 }
  before.save_batch(tx_of("usta", :master), ("lale", 2), "elif", taken_back)

  (user_id, role) = each(("elif", Role.apprentice), ("elif", Role.master), ("usta", Role.master))
  noted = Batch { painting: Painting { ..waiting.painting, note: "Top rack" } }
  var after = copy before, tx = tx_of(user_id, role)
  after.save_batch(tx, ("lale", 2), "elif", Batch {
    ..each(recounted, noted, withdrawn),
    revision: 2,
  })

  saved_state.run_rules(before, after, edit tx)
  expect (tx.broken_rule?.text() else "")
    == if user_id == "elif" {
      "once a batch has been sorted, its painter doesn't correct or withdraw it"
    } else {
      ""
    }
}

test "a new batch awaits firing, and has its set's next number" {
  (number, batch) = each((3, withdrawn), (4, waiting), (0, waiting))
  expect broken_by_saving("elif", :apprentice, ("lale", number), batch)
    == "a new batch awaits firing, and has its set's next number"
}

test "no batch is painted on a day that hasn't come" {
  tomorrows = Batch { painting: Painting { tiles: 10, day: march(2) } }
  expect broken_by_saving("elif", :apprentice, ("lale", each(1, 3)), tomorrows)
    == "no batch is painted on a day that hasn't come"
}

test "no batch is given a day over 30 days before its set was assigned" {
  (days, number) = (each(30, 31, 365), each(1, 3))
  early = Batch { painting: Painting { tiles: 10, day: march(1).plus_days(-days) else never } }
  expect broken_by_saving("elif", :apprentice, ("lale", number), early)
    == if days > 30 {
      "no batch is given a day over 30 days before its set was assigned"
    } else {
      ""
    }
}

test "every change to a batch is recorded, in the name of whoever made it" {
  rule = "every change to a batch is recorded"
  revised = Batch { ..sorted(10, 0), revision: 1 }
  expect broken_by("usta", :master, db => db.batches.put(("lale", 2), Private("elif", revised)))
    == rule
  expect broken_by(
    "usta",
    :master,
    db => db.save_batch(tx_of("can", :master), ("lale", 2), "elif", revised),
  ) == rule
}

test "a change's entry has the batch as it was saved, its painter, and the true time" {
  saved = Batch { ..sorted(10, 0), revision: 2 }
  true_entry = Version { batch: saved, by: "usta", at: today }
  (owner, version, broken) = each(
    ("elif", copy true_entry, false),
    ("can", copy true_entry, true),
    ("elif", Version { ..true_entry, at: today - 1s }, true),
    ("elif", Version { ..true_entry, batch: Batch { ..sorted(0, 10), revision: 2 } }, true),
  )
  expect broken_by("usta", :master, db => {
    db.batches.put(("lale", 2), Private("elif", saved))
    db.history.insert(("lale", 2, 2), Private(owner, version))
  }) == if broken { "every change to a batch is recorded" } else { "" }
}

test "the history is never altered" {
  rule = "the history is never altered"
  expect broken_by("usta", :master, db => db.history.remove(("lale", 2, 1))) == rule
  expect broken_by("usta", :master, db => db.history.put(("lale", 2, 1), entry(sorted(1, 9))))
    == rule
}

fn entry(batch: Batch) -> Private<Version> {
  Private("elif", Version { batch, by: "usta", at: today })
}

test "the history has only what happened" {
  rule = "the history has only what happened"

  // These are a later and an earlier revision of a batch, and one of a batch that doesn't exist.
  key = each(("lale", 2, 2), ("lale", 2, 0), ("lale", 3, 1))
  expect broken_by("usta", :master, db => db.history.insert(key, entry(sorted(1, 9)))) == rule

  // Nor can one be slipped in beside a real change.
  expect broken_by("usta", :master, db => {
    db.save_batch(tx_of("usta", :master), ("lale", 1), "elif", Batch { ..recounted, revision: 1 })
    db.history.insert(("lale", 1, 3), entry(withdrawn))
  }) == rule
}

test "each revision of a batch is the next, and changes something" {
  (number, batch) = each(
    (1, Batch { ..waiting, revision: 1 }),
    (1, Batch { ..recounted, revision: 2 }),
    (1, Batch { ..recounted, revision: -1 }),
    (3, Batch { ..waiting, revision: 1 }),
  )
  expect broken_by(
    "elif",
    :apprentice,
    db => db.save_batch(tx_of("elif", :apprentice), ("lale", number), "elif", batch),
  ) == "each revision of a batch is the next, and changes something"
}

test "outcomes name the master who entered them, and when the batch was sorted" {
  rule = "outcomes name the master who entered them, and when the batch was sorted"
  key = ("lale", each(1, 2))
  expect broken_by_saving("ayşe", :master, key, sorted(9, 1, by: "ayşe")) == ""
  expect broken_by_saving("ayşe", :master, key, sorted(9, 1, by: "usta")) == rule
  expect broken_by_saving("usta", :master, key, sorted(9, 1, at: today - 24h)) == rule
}

test "a correction doesn't move the time at which its batch was sorted" {
  expect broken_by_saving("usta", :master, ("saz", 2), sorted(9, 1, at: today - 24h)) == ""
  expect broken_by_saving("usta", :master, ("saz", 2), sorted(9, 1))
    == "outcomes name the master who entered them, and when the batch was sorted"
}

test "an apprentice only makes so many changes to batches in a day" {
  (earlier, role) = (each(499, 500), each(Role.apprentice, Role.master))
  now = today + each(9h, 22h)  // The second is already the next day in Türkiye.
  var before = State {}, tx = saved_state.fake_tx("elif", now, role.rank())
  before.names.insert("elif", "Elif Kaya")
  before.sets.insert("lale", set_for("elif"))
  for _ in 0..earlier { _ = before.add_batch(tx, "lale", waiting.painting) }

  (number, batch) = each(
    (earlier + 1, waiting),
    (1, Batch { ..recounted, revision: 1 }),
    (1, Batch { ..withdrawn, revision: 1 }),
  )
  var after = copy before
  after.save_batch(tx, ("lale", number), "elif", batch)
  saved_state.run_rules(before, after, edit tx)
  expect (tx.broken_rule?.text() else "")
    == if earlier == 500 and role is :apprentice {
      "an apprentice only makes so many changes to batches in a day"
    } else {
      ""
    }
}

test "a set's apprentice has a name" {
  rule = "a set's apprentice has a name"
  expect broken_by("usta", :master, db => db.sets.put("new", set_for("nobody"))) == rule
  expect broken_by("usta", :master, db => db.names.remove("elif")) == rule
}

// A change would break an earlier rule first. A start tests it like this, as though each row were
// new.
test "a batch belongs to its set's apprentice" {
  var db = sample_state()
  expect batches_belong_to_apprentice(State {}, db)
  (set_id, painter) = each(("lale", "can"), ("missing", "elif"))
  db.batches.put((set_id, 3), Private(painter, waiting))
  expect not batches_belong_to_apprentice(State {}, db)
}

test "a batch's history belongs to its painter" {
  var db = sample_state()
  expect history_belongs_to_painter(State {}, db)
  (number, owner) = each((1, "can"), (3, "elif"))
  db.history.put(("lale", number, 2), Private(owner, Version {
    batch: waiting,
    by: owner,
    at: today,
  }))

  expect not history_belongs_to_painter(State {}, db)
}

// ## Firings

// Saves one of Elif's batches as a master, and puts it in that firing or in none.
fn State.move(edit self, key: BatchKey, batch: Batch, firing: Int?) {
  revision = if @batches.has(key) { 1 } else { 0 }
  @save_batch(tx_of("usta", :master), key, "elif", Batch { ..batch, revision })
  if firing is some(number) {
    @places.put(key, Place { firing: number })
  } else {
    @places.remove(key)
  }
}

test "only a master changes a firing, or which batches are in it" {
  rule = "only a master changes a firing, or which batches are in it"
  expect broken_by("elif", :apprentice, db => db.firings.remove(1)) == rule
  expect broken_by("elif", :apprentice, db => db.places.remove(("older", 1))) == rule
  expect broken_by("elif", :apprentice, db => { db.last_firing += 1 }) == rule
}

test "a firing has a number that was never used, and keeps the day it was first loaded" {
  rule = "a firing has a number that was never used, and keeps the day it was first loaded"
  (number, last, day) = (each(1, 2, 4, 5), each(2, 3, 4, 5), each(1, 2))
  is_allowed = day == 1 and (number, last) is (1, 3) | (4, 4)
  expect broken_by("usta", :master, db => {
    db.firings.put(number, Firing { day: march(day) })
    db.last_firing = last
    db.move(("lale", 1), loaded(waiting), number)
  }) == if is_allowed { "" } else { rule }
}

test "a batch is only loaded or taken out while it's waiting, and has the day of its loading" {
  rule = "a batch is only loaded or taken out while it's waiting, and has the day of its loading"
  moves: List<(BatchKey, Batch, Int?)> = [
    (("lale", 1), loaded(waiting, day: 2), 1),
    (("lale", 1), loaded(sorted(7, 3)), 1),
    (("lale", 2), loaded(sorted(7, 3)), 1),
    (("older", 1), loaded(waiting, day: 2), 1),
    (("older", 2), sorted(7, 3), none),
    (("older", 2), waiting, none),
  ]
  for (key, batch, firing) in moves {
    expect broken_by("usta", :master, db => db.move(key, batch, firing)) == rule
  }

  expect broken_by("usta", :master, db => db.places.put(("older", 1), Place { firing: 3 })) == rule
}

test "a batch is in a firing just when it says that it's loaded" {
  rule = "a batch is in a firing just when it says that it's loaded"
  expect broken_by("usta", :master, db => db.move(("lale", 1), loaded(waiting), none)) == rule
  expect broken_by("usta", :master, db => db.move(("older", 1), waiting, 1)) == rule
  expect broken_by("usta", :master, db => db.places.remove(("older", 1))) == rule
  expect broken_by("usta", :master, db => db.places.put(("lale", each(1, 9)), Place { firing: 1 }))
    == rule
}

test "only a master changes a batch that's in a firing, and never their own" {
  expect broken_by_saving("usta", :master, ("older", 1), loaded(recounted)) == ""
  expect broken_by_saving(
    "elif",
    each(Role.apprentice, Role.master),
    ("older", 1),
    loaded(recounted),
  ) == "only a master changes a batch that's in a firing, and never their own"
}

test "a batch in a firing keeps its day and note, and isn't withdrawn" {
  changed = each(
    withdrawn,
    Batch { painting: Painting { ..waiting.painting, note: "Top rack" } },
    Batch { painting: Painting { tiles: 10, day: march(1).plus_days(-1) else never } },
  )
  expect broken_by_saving("usta", :master, ("older", 1), loaded(changed))
    == "a batch in a firing keeps its day and note, and isn't withdrawn"
}

fn of_size(tiles: Int) -> Batch { Batch { painting: Painting { ..waiting.painting, tiles } } }

// The waiting batch of 10, as it's loaded with `tiles` and the number of its rest.
fn loaded_part(tiles: Int, rest: Int?) -> Batch {
  Batch { ..of_size(tiles), loading: Loading { day: march(1), rest } }
}

test "loading, splitting and taking out never make or lose a tile" {
  rule = "loading, splitting and taking out never make or lose a tile"
  (part, rest) = (loaded_part(6, rest: 3), Batch { ..of_size(4), split_from: 1 })
  (noted, yesterday) =
    (Painting { ..rest.painting, note: "Top rack" }, march(1).plus_days(-1) else never)

  // Each is the first batch, and the batches that are added.
  splits: List<(Batch, List<Batch>)> = [
    (part, [rest]),
    (part, []),
    (part, [rest, rest]),
    (part, [Batch { ..of_size(3), split_from: 1 }]),
    (part, [Batch { ..of_size(5), split_from: 1 }]),
    (part, [Batch { ..rest, painting: noted }]),
    (part, [Batch { ..rest, painting: Painting { tiles: 4, day: yesterday } }]),
    (part, [Batch { ..rest, split_from: 2 }]),
    (Batch { ..part, painting: Painting { ..noted, tiles: 6 } }, [rest]),
    (loaded_part(6, rest: none), []),
    (loaded_part(10, rest: none), [rest]),
    (Batch { ..loaded(waiting), split_from: 2 }, []),
  ]
  for i, (first, added) in splits {
    expect broken_by("usta", :master, db => {
      db.move(("lale", 1), first, 1)
      for at, batch in added { db.move(("lale", 3 + at), batch, none) }
    }) == if i == 0 { "" } else { rule }
  }

  expect broken_by("usta", :master, db => db.move(("lale", 3), rest, none)) == rule
  expect broken_by("usta", :master, db => {
    db.move(("older", 1), recounted, none)
    db.firings.remove(1)
  }) == rule
}

test "an accident names the master who last marked it, and when" {
  (master_id, at) = (each("usta", "ayşe"), each(today, today - 1s))
  marked = Firing { day: march(1), accident: Accident { reason: "Power cut", master_id, at } }
  expect broken_by("usta", :master, db => db.put_firing(1, marked))
    == if master_id == "usta" and at == today {
      ""
    } else {
      "an accident names the master who last marked it, and when"
    }

  expect broken_by("elif", :apprentice, db => db.put_firing(1, marked))
    == "only a master changes a firing, or which batches are in it"
}

test "a firing exists just while it has batches" {
  rule = "a firing exists just while it has batches"
  expect broken_by("usta", :master, db => { _ = db.add_firing(tx_of("usta", :master)) }) == rule
  expect broken_by("usta", :master, db => db.firings.remove(1)) == rule
  expect broken_by("usta", :master, db => db.move(("older", 1), waiting, none)) == rule
  expect broken_by("usta", :master, db => db.move(("lale", 1), loaded(waiting), 2)) == rule
}

// ## The usual loss

type Part = Int where 0 <= it <= 225

test "late cracks cost a plan as many tiles as they cost the workshop" (
  good: Part,
  faults: Part,
  kiln_losses: Part,
  late_cracks: Part,
) {
  verdict = Verdict { accepted: 100 + good + late_cracks, faults, kiln_losses }
  tiles = verdict.tally().total()
  stage = Stage.sorted(Sorting { verdict, master_id: "usta", at: today })
  batch = Batch { painting: Painting { tiles, day: march(1) }, stage, late_cracks }
  var db = State {}
  db.save_batch(tx_of("usta", :master), ("lale", 1), "elif", batch)

  // The loss is only known to a percent, and to one tile.
  loss = db.workshop_kiln_loss()
  success = F64(verdict.accepted) / F64(verdict.accepted + faults)
  likely = F64(tiles) * F64(100 - loss) / 100.0 * success
  expect loss == 50 or (likely - F64(100 + good)).abs() <= F64(tiles) / 100.0 + 1.0
}

// ## Locked batches

// What a master does to one of the batches so far. Each leaves it waiting, and in no firing.
type Round = split | sort_and_take_back | split_and_sort_in_firing

// The model has too few runs to get far down a chain of rests, so this calls the mutations
// directly.
test "a painter withdraws just the batches whose tiles were never sorted" (
  rounds: List<(u8, Round)>,
) {
  var db = State {}, tx = tx_of("usta", :master)
  db.names.insert("elif", "Elif Kaya")
  db.sets.insert("lale", set_for("elif"))
  _ = db.add_batch(tx_of("elif", :apprentice), "lale", Painting { tiles: 1_000, day: march(1) })

  var locked: List<Bool> = [false]
  for (pick, round) in rounds[..min(rounds.size, 9)] {
    number = 1 + pick % locked.size
    var tiles = db.batch_to_see(writer(tx), ("lale", number)).1.painting.tiles
    if round is not :sort_and_take_back {
      tiles = tiles / 2
      _ = loading.load(edit db, edit tx, [Pick { seen: db.seen(number).value, tiles }], none)
      locked.push(locked[number - 1])
    }

    if round is not :split {
      sorting.sort(edit db, edit tx, db.seen(number), Verdict { accepted: 0, faults: tiles })
      sorting.take_back(edit db, edit tx, db.seen(number))
      locked[number - 1] = true
    }

    if round is not :sort_and_take_back { loading.take_out(edit db, edit tx, db.seen(number)) }
  }

  for i, is_locked in locked {
    expect db.lets_withdraw("usta", :master, 1 + i)
    for role in Role.all {
      expect db.lets_withdraw("elif", role, 1 + i) == not is_locked
    }
  }
}

fn State.seen(self, number: Int) -> Seen<BatchRef> {
  row = @batches.get(("lale", number)) else never
  Seen.of(BatchRef { set_id: "lale", number, revision: inside(row).revision })
}

fn State.lets_withdraw(self, user_id: Str, role: Role, number: Int) -> Bool {
  var db = copy self, tx = tx_of(user_id, role)
  batches.withdraw(edit db, edit tx, @seen(number)) catch _ { return false }
  true
}
