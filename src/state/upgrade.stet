// What the server does, as it starts, to data that an older release saved.
part of state

// Numbers the sets that an older release saved. Their ids are in the order they were assigned, and
// each is a change of its own, so a start that's cut short goes on from there the next time.
pub fn number_older_sets() {
  unnumbered = database.state().sets.all().to_list().filter(((_, set)) => set.number == 0)
  for (id, _) in unnumbered {
    database.change(no_caller(), (db, _) => {
      if db.sets.get(id) is some(set) and set.number == 0 {
        db.sets.put(id, TileSet { ..set, number: db.highest_number(set.apprentice_id) + 1 })
      }
    })
  }
}
