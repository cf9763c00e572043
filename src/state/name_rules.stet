// Which names may be given. rules.stet says who may give one.
part of state

fn keep_name_rules(before: State, after: State, edit tx: saved_state.Tx) {
  name_is_free =
    tx.keeps_rule("nobody is given a name that someone else has", new_names_are_free(before, after))
  proved require name_is_free

  name_is_legible = tx.keeps_rule(
    "nobody is given a name that's blank or drawn backward",
    new_names_are_legible(before, after),
  )
  proved require name_is_legible
}

// An older release let people share a name, so this only looks at those that change.
fn new_names_are_free(before: State, after: State) -> Bool {
  after.names.all_changes(before.names, (id, _, new_name) => {
    name = new_name else return true
    not after.is_name_taken(name, id)
  })
}

// An older release took such names too.
fn new_names_are_legible(before: State, after: State) -> Bool {
  after.names.all_changes(before.names, (_, _, new_name) => {
    name = new_name else return true
    not comparable(name).is_empty() and not name.contains("\u{202e}")
  })
}
