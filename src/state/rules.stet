// What every change to the saved data has to obey. The two rules about who is who are here. Each
// other subject has a file, which names its rules and then defines them, by comparing the State
// before a change with the State after it.
part of state

pub State is saved_state.Stored {
  keeps_members = true
  keeps_jobs = true
  staff_role = Role.master.rank()  // The lowest rank for an export that takes `Staff`.

  // This runs after every change, whichever mutation, job or start-up made it. If a rule is broken,
  // nothing is saved. `stet prove` shows that no mutation breaks one that has a `proved require`.
  fn rules(before: State, after: State, edit tx: saved_state.Tx) {
    // A new table won't compile until it's listed here. Give it its rules as you do that.
    State { names: _, sets: _, batches: _, history: _, firings: _, places: _, last_firing: _ } =
      after

    // Every rule about masters would be empty if anyone could become one. This one is only
    // checked, since no proof was found that a change starts with no new roles.
    tx.guard_rule(
      "only a head master makes someone a master",
      tx.role >= Role.head_master.rank()
        or tx.members.new_roles().all(it => not roles.is_master(it.role)),
    )

    // Every account is given a name as it's added, so this covers adding someone too.
    named_by_master = tx.keeps_rule(
      "only a master gives or changes a name",
      after.names.all_changes(before.names, (_, _, _) => roles.is_master(tx.role)),
    )
    proved require named_by_master

    // Their `proved require` lines only reach the mutations while this function has one too.
    keep_name_rules(before, after, edit tx)
    keep_set_rules(before, after, edit tx)
    keep_batch_rules(before, after, edit tx)
    keep_history_rules(before, after, edit tx)
    keep_firing_rules(before, after, edit tx)
  }

  // These are true of all the rows, so a release also tests them on the data that it starts with.
  fn invariants(before: State, after: State, edit checks: saved_state.Checks) {
    keep_invariants(before, after, edit checks)

    // The prover doesn't find the last line without this part of it.
    proved require if before.is_valid() and checks.have_passed() { after.has_named_apprentices() }
    proved require if before.is_valid() and checks.have_passed() { after.is_valid() }
  }
}

// ## Reading rows
// These are private, since they look inside everyone's rows.

fn inside<T>(stored: Private<T>) -> read T {
  from stored

  stored.read(private_rows.read_as(stored.owner)) else never
}

fn sorting_in(stored: Private<Batch>?) -> Sorting? { inside(try stored).sorting() }

fn late_cracks_in(stored: Private<Batch>?) -> Int {
  if stored is some(row) { inside(row).late_cracks } else { 0 }
}

fn loading_in(stored: Private<Batch>?) -> Loading? { inside(try stored).loading }

fn split_from_in(stored: Private<Batch>?) -> Int? { inside(try stored).split_from }
