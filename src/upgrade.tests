// Starts the server on data that today's rules wouldn't let in, as an earlier release saved it.
import calls { Edit }
import server/members
import server/private_rows { Private }
import server/rules
import server/saved_state
import server/scenarios { run_command, start, wait }
import server/store
import ../share/batch { Batch }
import ../share/terms { Terms }
import ./account { signed_in }
import ./batches { log_batch }
import ./main { mail_settings }
import ./people { invited }
import ./roles { Role }
import ./sets { assign_set, id_of }
import ./state { Version }

data EarlierSet {
  apprentice_id: Text,
  master_id: Text,
  assigned_at: Moment,
  terms: Terms,
  is_closed: Bool = false,
}

type EarlierState {
  names: store.Table<Text, Text> = store.Table(),
  sets: store.Table<Text, EarlierSet> = store.Table(),
  batches: store.Table<(Text, Int), Private<Batch>> = store.Table(),
  history: store.Table<(Text, Int, Int), Private<Version>> = store.Table(),
}

EarlierState is store.Tables

EarlierState is saved_state.Stored {
  keeps_members = true
  keeps_jobs = true

  fn rules(_before: EarlierState, _after: EarlierState, edit _tx: saved_state.Tx) {}
}

const earlier = saved_state.Database<EarlierState>.new()

// Two apprentices are called Can, as is someone who is only invited, and one is "Head master".
fn save_earlier_workshop() {
  with saved_state.Store = earlier.open(state.store_options) {
    password = members.hash_password("a-password", earlier)
    earlier.change(rules.no_caller(), (db, tx) => {
      master = add_person(edit db, edit tx, "admin", "Head master", password)
      members.set_role(edit tx, master, Role.head_master.rank(), members.allowed_by_app(), earlier)
      _ = add_person(edit db, edit tx, "elif", "Elif", password)
      _ = add_person(edit db, edit tx, "can", "Can", password)
      _ = add_person(edit db, edit tx, "other-can", "Can", password)
      _ = add_person(edit db, edit tx, "invited-can", "Can", members.no_password())
      _ = add_person(edit db, edit tx, "joker", "Head master", password)
    })
  }
}

fn add_person(
  edit db: EarlierState,
  edit tx: saved_state.Tx,
  login: Str,
  name: Str,
  password: members.PasswordHash,
) -> Text {
  member = members.add_account(edit tx, "{login}@example.com", password, earlier)
  db.names.insert(member.id, name)
  copy member.id
}

fn either_release() -> u8 {
  if Env.get("RELEASE") != "earlier" { return main.main() }
  save_earlier_workshop() catch e { panic("{e}") }
  0
}

// Like `play`, on March 5 and with that workshop's data.
pub fn play_upgraded(scene: fn()) {
  settings = mail_settings() + ["RELEASE=earlier", "DATA=data"]
  scenarios.run(either_release, autostart: false, settings: settings.map(it => it[..]), () => {
    wait(96h)
    expect run_command("").exit_code == 0
    start(["RELEASE=this"])
    scene()
  })
}

test "people who already share a name keep it, and it blocks nothing else" with scenarios {
  play_upgraded(() => {
    master = signed_in("admin")
    for can in [signed_in("can"), signed_in("other-can")] {
      _ = log_batch(can, assign_set(master, can, 10), 5)
      expect can.send(Server.account.me()).name == "Can"
    }

    master.send(Server.people.invite("Can", "invited-can@example.com", :apprentice))
    _ = master.send(Server.account.rename(Edit.of("Head master", "Head master")))
    _ = invited("deniz")
    expect invited("fourth-can", name: "Can") fails e and e.message == "That name is taken."

    // Once it's changed, it has to be to a name that's free.
    id = id_of(signed_in("other-can"))
    expect master.send(Server.people.rename(id, Edit.of("Can", "CAN"))) fails e
      and e.message == "That name is taken."
    expect master.send(Server.people.rename(id, Edit.of("Can", "Can Demir"))) == "Can Demir"
  })
}
