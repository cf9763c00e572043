// What the server saves, and the rules that it follows. Rows are held in memory, and each change is
// synced to a log on disk before the reply is sent.
import server/members
import server/saved_state
import server/store
import ../share/terms { Terms }
import ./roles
import ./roles { Role }

// A form shows the message that follows each `where`.
pub type UserName = Text
  where not it.is_blank() and it.char_count() <= 100, "Enter a name of up to 100 characters."

// A number of good tiles in one motif, which a master has assigned to an apprentice.
pub data TileSet {
  apprentice_id: Text,
  master_id: Text,
  assigned_at: Moment,
  terms: Terms,
  is_closed: Bool = false,
}

pub data SetIndexes { apprentice: store.Index<Text> }

pub SetIndexes is store.Indexes<Text, TileSet> {
  fn add_keys(edit self, _id: Text, set: TileSet) { @apprentice.add(set.apprentice_id) }
}

pub type State {
  // By user id. Show these to others, and not email addresses.
  pub names: store.Table<Text, UserName> = store.Table(),
  pub sets: store.Table<Text, TileSet, store.InMemory, SetIndexes> = store.Table(),  // by id
}

pub State is store.Tables

pub const database = saved_state.Database<State>.new()

// Users sign in with an email address that they've shown is theirs. Their session is in a cookie.
pub const store_options: saved_state.Options = saved_state.Options {
  members: members.Options {
    token_transport: :cookie,
    names: :confirmed_emails,
    // So that a head master who leaves can be removed by another.
    top_role: Role.head_master.rank(),
  },
}

pub State is saved_state.Stored {
  keeps_members = true
  keeps_jobs = true
  staff_role = Role.master.rank()  // The lowest rank for an export that takes `Staff`.

  // This runs after every change, whichever mutation, job or sign-up made it. If a rule is broken,
  // nothing is saved. `stet prove` shows that no mutation breaks one that has a `proved require`.
  fn rules(before: State, after: State, edit tx: saved_state.Tx) {
    // A new table won't compile until it's listed here. Give it a rule, or write `name: _`.
    State { names, sets } = after
    is_master = roles.is_master(tx.role)

    only_own_name = names.all_changes(before.names, (member_id, _, _) => member_id == tx.user_id)
    tx.guard_rule("only a master can set someone else's name", only_own_name or is_master)

    by_master = sets.all_changes(before.sets, (_, old_set, new_set) => {
      is_master and old_set?.apprentice_id != tx.user_id and new_set?.apprentice_id != tx.user_id
    })

    kept_by_master = tx.keeps_rule("only a master changes a set, and never their own", by_master)
    proved require kept_by_master

    same_apprentice = sets.all_changes(before.sets, (_, old_set, new_set) => {
      old_set is none or new_set is none or old_set?.apprentice_id == new_set?.apprentice_id
    })

    kept_same_apprentice = tx.keeps_rule("a set stays with its apprentice", same_apprentice)
    proved require kept_same_apprentice
  }
}
