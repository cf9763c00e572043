// Starts the server on data that today's rules wouldn't let in, as an earlier release saved it.
import calls { Edit, Seen }
import test_tabs { css }
import server/members
import server/private_rows { Private }
import server/rules
import server/saved_state
import server/scenarios { anonymous, becomes_true, run_command, start, wait }
import server/store
import ../share/batch { Painting, Sorting, Stage, Verdict }
import ../share/terms { Terms }
import ./account
import ./batches
import ./firings
import ./helpers/accounts { id_of, invited, signed_in }
import ./helpers/work {
  assign_set, fire_together, load_kiln, locked_message, log_batch, look_at, look_at_set, march,
  mark_accident, painted, part, record_cracks, summary_of, tulips, verdict_of,
}
import ./kiln
import ./main { mail_settings }
import ./people
import ./roles { Role }
import ./sets
import ./sorting
import ./state

data EarlierSet {
  apprentice_id: Text,
  master_id: Text,
  assigned_at: Moment,
  terms: Terms,
  is_closed: Bool = false,
}

data EarlierBatch { painting: Painting, stage: Stage = :waiting, revision: Int = 0 }
data EarlierVersion { batch: EarlierBatch, by: Text, at: Moment }

type EarlierState {
  names: store.Table<Text, Text> = store.Table(),
  sets: store.Table<Text, EarlierSet> = store.Table(),
  batches: store.Table<(Text, Int), Private<EarlierBatch>> = store.Table(),
  history: store.Table<(Text, Int, Int), Private<EarlierVersion>> = store.Table(),
}

EarlierState is store.Tables

EarlierState is saved_state.Stored {
  keeps_members = true
  keeps_jobs = true

  fn rules(_before: EarlierState, _after: EarlierState, edit _tx: saved_state.Tx) {}
}

const earlier = saved_state.Database<EarlierState>.new()

// Two apprentices are called Can, as is someone who is only invited, and one is "Head master".
//
//     Painter  Target  Accepted  Faults  Kiln  Waiting
//     Elif     48      9         2       1     12       The waiting batch is dated a year ago.
//     Can      10      0         0       0     0
//     Elif     20      0         0       0     0
//     Elif     30      10        5       5     0        closed
fn save_earlier_workshop() {
  with saved_state.Store = earlier.open(state.store_options) {
    password = members.hash_password("a-password", earlier)
    earlier.change(rules.no_caller(), (db, tx) => {
      master = add_person(edit db, edit tx, "admin", "Head master", password)
      members.set_role(edit tx, master, Role.head_master.rank(), members.allowed_by_app(), earlier)
      elif = add_person(edit db, edit tx, "elif", "Elif", password)
      can = add_person(edit db, edit tx, "can", "Can", password)
      _ = add_person(edit db, edit tx, "other-can", "Can", password)
      _ = add_person(edit db, edit tx, "invited-can", "Can", members.no_password())
      _ = add_person(edit db, edit tx, "joker", "Head master", password)

      var sets = List<Text>()
      for (apprentice_id, target) in [(copy elif, 48), (can, 10), (copy elif, 20), (elif, 30)] {
        id = tx.new_id()
        db.sets.insert(id, EarlierSet {
          apprentice_id,
          master_id: master,
          assigned_at: tx.now,
          terms: tulips(target),
          is_closed: target == 30,
        })

        sets.push(id)
      }

      last_year = Painting { tiles: 12, day: march(5).plus_months(-12) else never }
      db.add_batch((copy sets[0], 1), sorted(verdict_of(9, 2, 1), master, tx.now))
      db.add_batch((copy sets[0], 2), EarlierBatch { painting: last_year, revision: 1 })
      db.add_batch((copy sets[3], 1), sorted(verdict_of(10, 5, 5), master, tx.now))
    })
  }
}

// Elif has 100 sorted batches. The oldest is 100 kiln losses, sorted on March 1, and the others are
// 10 tiles with none lost, 33 on each of the next three days.
fn save_hundred_batches() {
  with saved_state.Store = earlier.open(state.store_options) {
    password = members.hash_password("a-password", earlier)
    earlier.change(rules.no_caller(), (db, tx) => {
      master = add_person(edit db, edit tx, "admin", "Head master", password)
      members.set_role(edit tx, master, Role.head_master.rank(), members.allowed_by_app(), earlier)
      elif = add_person(edit db, edit tx, "elif", "Elif", password)
      (id, first_day) = (tx.new_id(), tx.now - 96h)
      db.sets.insert(id, EarlierSet {
        apprentice_id: elif,
        master_id: master,
        assigned_at: first_day,
        terms: tulips(2_000),
      })

      db.add_batch((copy id, 1), sorted(verdict_of(0, 0, 100), master, first_day))
      for i in 0..99 {
        at = first_day + 24h * (1 + i / 33)
        db.add_batch((copy id, 2 + i), sorted(verdict_of(10, 0, 0), master, at))
      }
    })
  }
}

// The oldest of 101 sorted batches is Elif's 60, sorted as 50, 0 and 10 for her set of 48. The
// others are Can's, of 10 tiles that were all accepted.
fn save_hundred_and_one_batches() {
  with saved_state.Store = earlier.open(state.store_options) {
    password = members.hash_password("a-password", earlier)
    earlier.change(rules.no_caller(), (db, tx) => {
      master = add_person(edit db, edit tx, "admin", "Head master", password)
      members.set_role(edit tx, master, Role.head_master.rank(), members.allowed_by_app(), earlier)
      elif = add_person(edit db, edit tx, "elif", "Elif", password)
      can = add_person(edit db, edit tx, "can", "Can", password)
      (hers, his, first_day) = (tx.new_id(), tx.new_id(), tx.now - 96h)
      set = EarlierSet {
        apprentice_id: elif,
        master_id: master,
        assigned_at: first_day,
        terms: tulips(48),
      }

      db.sets.insert(hers, set)
      db.sets.insert(his, EarlierSet { ..set, apprentice_id: can, terms: tulips(2_000) })

      db.add_batch((copy hers, 1), sorted(verdict_of(50, 0, 10), master, first_day))
      for number in 1..=100 {
        db.add_batch((copy his, number), sorted(verdict_of(10, 0, 0), master, first_day + 24h))
      }
    })
  }
}

// Can's only batch, of 20, was sorted as 5, 15 and 0, and then taken back.
fn save_taken_back_batch() {
  with saved_state.Store = earlier.open(state.store_options) {
    password = members.hash_password("a-password", earlier)
    earlier.change(rules.no_caller(), (db, tx) => {
      master = add_person(edit db, edit tx, "admin", "Head master", password)
      members.set_role(edit tx, master, Role.head_master.rank(), members.allowed_by_app(), earlier)
      (can, id) = (add_person(edit db, edit tx, "can", "Can", password), tx.new_id())
      db.sets.insert(id, EarlierSet {
        apprentice_id: can,
        master_id: master,
        assigned_at: tx.now,
        terms: tulips(48),
      })

      logged = EarlierBatch { painting: painted(20), revision: 1 }
      db.add_batch((copy id, 1), logged)
      for i, later in [sorted(verdict_of(5, 15, 0), master, tx.now), logged] {
        batch = EarlierBatch { ..later, revision: 2 + i }
        version = EarlierVersion { batch, by: master, at: tx.now }
        db.history.insert((copy id, 1, batch.revision), Private(can, version))
        db.batches.put((copy id, 1), Private(can, batch))
      }
    })
  }
}

// Each is a login, and a name that invisible characters once got past the rules.
const odd_names: List<(Text, Text)> = [
  ("elif", "Elif"),
  ("braille", "Elif\u{2800}"),
  ("blank", "\u{2800}"),
  ("reversed", "\u{202e}filE"),
]

fn save_odd_names() {
  with saved_state.Store = earlier.open(state.store_options) {
    password = members.hash_password("a-password", earlier)
    earlier.change(rules.no_caller(), (db, tx) => {
      master = add_person(edit db, edit tx, "admin", "Head master", password)
      members.set_role(edit tx, master, Role.head_master.rank(), members.allowed_by_app(), earlier)
      for (login, name) in odd_names { _ = add_person(edit db, edit tx, login, name, password) }
    })
  }
}

fn sorted(verdict: Verdict, master_id: Str, at: Moment) -> EarlierBatch {
  stage = Stage.sorted(Sorting { verdict, master_id, at })
  EarlierBatch { painting: painted(verdict.tally().fired()), stage, revision: 1 }
}

fn EarlierState.add_batch(edit self, key: (Text, Int), batch: EarlierBatch) {
  set = @sets.get(key.0) else never
  version = EarlierVersion { batch, by: set.apprentice_id, at: set.assigned_at }
  @history.insert((copy key.0, key.1, 1), Private(set.apprentice_id, version))
  @batches.insert(key, Private(set.apprentice_id, batch))
}

fn add_person(
  edit db: EarlierState,
  edit tx: saved_state.Tx,
  login: Str,
  name: Str,
  password: members.PasswordHash,
) -> Text {
  member = members.add_account(edit tx, "{login}@example.com", password, earlier)
  db.names.insert(member.id, name)
  copy member.id
}

fn either_release() -> u8 {
  if Env.args().is_empty() { return main.main() }
  if Env.args()[0] == "hundred" {
    save_hundred_batches() catch e { panic("{e}") }
  } else if Env.args()[0] == "hundred-and-one" {
    save_hundred_and_one_batches() catch e { panic("{e}") }
  } else if Env.args()[0] == "taken-back" {
    save_taken_back_batch() catch e { panic("{e}") }
  } else if Env.args()[0] == "odd-names" {
    save_odd_names() catch e { panic("{e}") }
  } else {
    save_earlier_workshop() catch e { panic("{e}") }
  }

  0
}

// Like `play`, on March 5 and with that workshop's data.
pub fn play_upgraded(scene: fn()) {
  play_before_upgrade("earlier", () => {
    start([])
    scene()
  })
}

// The same, but the scene has to start the server.
fn play_before_upgrade(workshop: Str, scene: fn()) {
  settings = mail_settings() + ["DATA=data"]
  scenarios.run(either_release, autostart: false, settings: settings.map(it => it[..]), () => {
    wait(96h)
    expect run_command(workshop).exit_code == 0
    scene()
  })
}

fn numbers_and_targets(login: Str) -> List<(Int, Int)> {
  signed_in(login).send(Server.sets.list()).map(it => (it.number, Int(it.terms.target)))
}

test "older sets are numbered as they were assigned, and keep their figures" with scenarios {
  play_upgraded(() => {
    (master, elif) = (signed_in("admin"), signed_in("elif"))
    expect numbers_and_targets("elif") == [(1, 48), (2, 20), (3, 30)]
    expect numbers_and_targets("can") == [(1, 10)]

    // The kiln's usual loss is 16%, and the painting rates are 77%, 73% and 70%. So her sets need
    // 39 ÷ 84% ÷ 77% less the 12, 20 ÷ 84% ÷ 73%, and 20 ÷ 84% ÷ 70%, which is just over 34.
    sets = elif.send(Server.sets.list())
    expect sets.map(it => (it.fired.success_rate() else -1, Int(it.waiting), Int(it.plan.to_start)))
      == [(82, 12, 49), (-1, 0, 33), (67, 0, 35)]
    expect sets[2].status is :closed

    master.send(Server.sets.delete(look_at_set(master, sets[1].id)))
    start([])
    _ = assign_set(master, elif, 5)
    expect numbers_and_targets("elif") == [(1, 48), (3, 30), (4, 5)]
  })
}

test "an upgrade that's cut short gives the same numbers" with scenarios {
  play_before_upgrade("earlier", () => {
    simulate(() => {
      start([])
      wait(1s)
    })

    // A start that fails, as when it can't listen, ends the program. Without `autostart`, nothing
    // starts it again or waits for it to listen.
    wait(30s)
    if not scenarios.program_is_running() { start([]) }
    expect becomes_true(30s, () => anonymous().get("/healthz").end is :status(200))
    expect numbers_and_targets("elif") == [(1, 48), (2, 20), (3, 30)]
  })
}

test "an older batch keeps a day that's too early, and nothing is stopped"
    with scenarios, test_tabs {
  play_upgraded(() => {
    (master, elif) = (signed_in("admin"), signed_in("elif"))
    set = elif.send(Server.sets.list())[0].id
    tab = elif.open_tab("/sets/{set}")
    tab.click("Change batch 2")
    tab.click("Edit batch")
    tab.type("Tiles in the batch", "10")
    tab.type("Day it was painted", "2026-03-06")
    tab.click("Save")
    expect tab.has_text(css("dialog"), "The earliest day is February 3, 2027.")
    tab.type("Day it was painted", "2026-03-05")
    tab.click("Save")

    batch = elif.send(Server.sets.one(set)).batches[1]
    expect batch.painting.tiles == 10 and "{batch.painting.day}" == "2026-03-05"
    seen = Seen.of(batch.reference)
    master.send(each(Server.batches.withdraw(seen), Server.sorting.sort(seen, verdict_of(9, 1, 0))))
  })
}

test "the rest of an older batch keeps a day that's too early" with scenarios {
  play_upgraded(() => {
    (master, elif) = (signed_in("admin"), signed_in("elif"))
    set = elif.send(Server.sets.list())[0].id
    _ = load_kiln(master, [part(master, set, 2, 5)])
    rest = elif.send(Server.sets.one(set)).batches[2].painting
    expect rest.tiles == 7 and "{rest.day}" == "2026-03-05"
  })
}

test "older batches are in no firing, and an accident brings the oldest back into the usual loss"
    with scenarios {
  play_before_upgrade("hundred", () => {
    start([])
    (master, elif) = (signed_in("admin"), signed_in("elif"))
    upgraded = master.send(Server.kiln.overview())
    expect upgraded.usual_loss == 9 and master.send(Server.firings.list()).is_empty()
    expect upgraded.bars.map(it => (it.day, Int(it.fired.kiln_losses), Int(it.fired.fired())))
      == [(march(1), 100, 100), (march(2), 0, 330), (march(3), 0, 330), (march(4), 0, 330)]

    set = elif.send(Server.sets.list())[0].id
    expect fire_together(master, elif, set, [verdict_of(0, 0, 10)]) == 1
    expect master.send(Server.kiln.overview()).usual_loss == 1
    mark_accident(master, 1, "Power cut")
    marked = master.send(Server.kiln.overview())
    expect marked.usual_loss == 9 and marked.bars[..4] == upgraded.bars
  })
}

test "older batches have no late cracks, and recording some doesn't bring one into the last hundred"
    with scenarios {
  play_before_upgrade("hundred-and-one", () => {
    start([])
    (master, elif) = (signed_in("admin"), signed_in("elif"))
    upgraded = elif.send(Server.sets.list())[0]
    expect upgraded.fired == verdict_of(50, 0, 10).tally() and upgraded.status is :finished
    expect signed_in("can").send(Server.sets.list())[0].plan.to_start == 1_000
    expect master.send(Server.kiln.overview()).usual_loss == 0

    record_cracks(master, upgraded.id, 0, 5)
    expect master.send(Server.kiln.overview()).usual_loss == 0
    expect summary_of(elif, upgraded.id).plan.to_start == 3
  })
}

test "a painter can't withdraw a batch that an older release took back, or its rest"
    with scenarios {
  play_before_upgrade("taken-back", () => {
    start([])
    (master, can) = (signed_in("admin"), signed_in("can"))
    set = can.send(Server.sets.list())[0].id
    expect can.send(Server.batches.withdraw(look_at(can, set, 1))) fails e
      and e.message == locked_message

    _ = load_kiln(master, [part(master, set, 1, 5)])
    withdrawing = Server.batches.withdraw(look_at(can, set, 2))
    expect can.send(withdrawing) fails e and e.message == locked_message
    master.send(withdrawing)
    expect summary_of(can, set).waiting == 5
  })
}

test "people who already share a name keep it, and it blocks nothing else" with scenarios {
  play_upgraded(() => {
    master = signed_in("admin")
    for can in [signed_in("can"), signed_in("other-can")] {
      _ = log_batch(can, assign_set(master, can, 10), 5)
      expect can.send(Server.account.me()).name == "Can"
    }

    master.send(Server.people.invite("Can", "invited-can@example.com", :apprentice))
    _ = master.send(Server.account.rename(Edit.of("Head master", "Head master")))
    _ = invited("deniz")
    expect invited("fourth-can", name: "Can") fails e and e.message == "That name is taken."

    // Once it's changed, it has to be to a name that's free.
    id = id_of(signed_in("other-can"))
    expect master.send(Server.people.rename(id, Edit.of("Can", "CAN"))) fails e
      and e.message == "That name is taken."
    expect master.send(Server.people.rename(id, Edit.of("Can", "Can Demir"))) == "Can Demir"
  })
}

test "older names with invisible characters stay until a master changes them" with scenarios {
  play_before_upgrade("odd-names", () => {
    start([])
    master = signed_in("admin")
    for (login, name) in odd_names {
      expect signed_in(login).send(Server.account.me()).name == name
    }

    (login, name) = odd_names[each(0..odd_names.size)]
    id = id_of(signed_in(login))
    expect master.send(Server.people.rename(id, Edit.of(name, name))) == name
    expect master.send(Server.people.rename(id, Edit.of(name, "ELIF"))) fails e
      and e.message == "That name is taken."
    expect master.send(Server.people.rename(id, Edit.of(name, "Elif Kaya"))) == "Elif Kaya"
  })
}
