// These tests break each rule on purpose. The mutations never do, so nothing else would notice if
// one were weakened or removed.
import ./sets { tulips }

fn set_for(apprentice_id: Str) -> TileSet {
  TileSet { apprentice_id, master_id: "usta", assigned_at: Moment.epoch(), terms: tulips(24) }
}

// Elif has one set.
fn sample_state() -> State {
  var sample = State {}
  sample.sets.insert("lale", set_for("elif"))
  sample
}

// Returns the name of the rule that the edit breaks, or "" if it's allowed.
fn broken_by(user_id: Str, role: Role, make_edit: fn(edit State)) -> Text {
  before = sample_state()
  var after = copy before, tx = saved_state.fake_tx(user_id, Moment.epoch(), role.rank())
  make_edit(edit after)
  saved_state.run_rules(before, after, edit tx)
  tx.broken_rule?.text() else ""
}

test "only a master can set someone else's name" {
  expect broken_by("elif", :apprentice, db => db.names.put("elif", "Elif")) == ""
  expect broken_by("usta", :master, db => db.names.put("elif", "Elif")) == ""
  expect broken_by("can", :apprentice, db => db.names.put("elif", "Elif")) != ""
}

test "only a master changes a set, and never their own" {
  rule = "only a master changes a set, and never their own"
  (id, easier) = (each("lale", "new"), TileSet { ..set_for("elif"), terms: tulips(1) })
  expect broken_by("usta", :master, db => db.sets.put(id, easier)) == ""
  expect broken_by(each("elif", "can"), :apprentice, db => db.sets.put(id, easier)) == rule
  expect broken_by("elif", :master, db => db.sets.put(id, easier)) == rule
  expect broken_by("elif", :master, db => db.sets.remove("lale")) == rule
}

test "a set stays with its apprentice" {
  expect broken_by("usta", :master, db => db.sets.put("lale", set_for("can")))
    == "a set stays with its apprentice"
}
