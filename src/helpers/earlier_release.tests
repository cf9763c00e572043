// Stands in for an earlier release, to save data that today's rules wouldn't let in.
import server/members { PasswordHash }
import server/private_rows { Private }
import server/rules
import server/saved_state { Tx }
import server/scenarios { run_command, start, wait }
import server/store
import ../../share/batch { Painting, Sorting, Stage, Verdict }
import ../../share/terms { Terms }
import ../main { mail_settings }
import ../roles { Role }
import ../state
import ./work { march, painted, tulips, verdict_of }

data EarlierSet {
  apprentice_id: Text,
  master_id: Text,
  assigned_at: Moment,
  terms: Terms,
  is_closed: Bool = false,
}

data EarlierBatch { painting: Painting, stage: Stage = :waiting, revision: Int = 0 }
data EarlierVersion { batch: EarlierBatch, by: Text, at: Moment }

type EarlierState {
  names: store.Table<Text, Text> = store.Table(),
  sets: store.Table<Text, EarlierSet> = store.Table(),
  batches: store.Table<(Text, Int), Private<EarlierBatch>> = store.Table(),
  history: store.Table<(Text, Int, Int), Private<EarlierVersion>> = store.Table(),
}

EarlierState is store.Tables

EarlierState is saved_state.Stored {
  keeps_members = true
  keeps_jobs = true

  fn rules(_before: EarlierState, _after: EarlierState, edit _tx: Tx) {}
}

const earlier = saved_state.Database<EarlierState>.new()

// What the earlier release has saved, besides its head master. Each has its own function below.
pub type EarlierWorkshop =
  | older_sets
  | hundred_batches
  | hundred_and_one_batches
  | locked_batch
  | odd_names

// Like `play`, but on March 5 and with that workshop's data.
pub fn play_upgraded(workshop: EarlierWorkshop, scene: fn()) {
  play_before_upgrade(workshop, () => {
    start([])
    scene()
  })
}

// The same, but the scene has to start the server.
pub fn play_before_upgrade(workshop: EarlierWorkshop, scene: fn()) {
  settings = mail_settings() + ["DATA=data"]
  scenarios.run(either_release, autostart: false, settings: settings.map(it => it[..]), () => {
    wait(96h)
    expect run_command(workshop.name).exit_code == 0
    scene()
  })
}

// Given a workshop's name, this plays the earlier release. Otherwise it's today's server.
fn either_release() -> u8 {
  if Env.args().is_empty() { return main.main() }
  workshop = EarlierWorkshop.from_name(Env.args()[0]) else panic("there's no such workshop")
  save(workshop) catch e { panic("{e}") }
  0
}

fn save(workshop: EarlierWorkshop) {
  with saved_state.Store = earlier.open(state.store_options) {
    password = members.hash_password("a-password", earlier)
    earlier.change(rules.no_caller(), (db, tx) => {
      master = add_person(edit db, edit tx, "admin", "Head master", password)
      members.set_role(edit tx, master, Role.head_master.rank(), members.allowed_by_app(), earlier)
      match workshop {
        :older_sets => add_older_sets(edit db, edit tx, master, password)
        :hundred_batches => add_hundred_batches(edit db, edit tx, master, password)
        :hundred_and_one_batches => add_hundred_and_one_batches(edit db, edit tx, master, password)
        :locked_batch => add_locked_batch(edit db, edit tx, master, password)
        :odd_names => add_odd_names(edit db, edit tx, password)
      }
    })
  }
}

// Two apprentices are called Can, as is someone who is only invited, and one is "Head master".
//
//     Painter  Target  Accepted  Faults  Kiln  Waiting
//     Elif     48      9         2       1     12       The waiting batch is dated a year ago.
//     Can      10      0         0       0     0
//     Elif     20      0         0       0     0
//     Elif     30      10        5       5     0        closed
fn add_older_sets(edit db: EarlierState, edit tx: Tx, master: Str, password: PasswordHash) {
  elif = add_person(edit db, edit tx, "elif", "Elif", password)
  can = add_person(edit db, edit tx, "can", "Can", password)
  _ = add_person(edit db, edit tx, "other-can", "Can", password)
  _ = add_person(edit db, edit tx, "invited-can", "Can", members.no_password())
  _ = add_person(edit db, edit tx, "joker", "Head master", password)

  var sets = List<Text>()
  for (apprentice_id, target) in [(copy elif, 48), (can, 10), (copy elif, 20), (elif, 30)] {
    id = tx.new_id()
    db.sets.insert(id, EarlierSet {
      apprentice_id,
      master_id: master,
      assigned_at: tx.now,
      terms: tulips(target),
      is_closed: target == 30,
    })

    sets.push(id)
  }

  last_year = Painting { tiles: 12, day: march(5).plus_months(-12) else never }
  db.add_batch((copy sets[0], 1), sorted(verdict_of(9, 2, 1), master, tx.now))
  db.add_batch((copy sets[0], 2), EarlierBatch { painting: last_year, revision: 1 })
  db.add_batch((copy sets[3], 1), sorted(verdict_of(10, 5, 5), master, tx.now))
}

// Elif has 100 sorted batches. The oldest is 100 kiln losses, sorted on March 1, and the others are
// 10 tiles with none lost, 33 on each of the next three days.
fn add_hundred_batches(edit db: EarlierState, edit tx: Tx, master: Str, password: PasswordHash) {
  elif = add_person(edit db, edit tx, "elif", "Elif", password)
  (id, first_day) = (tx.new_id(), tx.now - 96h)
  db.sets.insert(id, EarlierSet {
    apprentice_id: elif,
    master_id: master,
    assigned_at: first_day,
    terms: tulips(2_000),
  })

  db.add_batch((copy id, 1), sorted(verdict_of(0, 0, 100), master, first_day))
  for i in 0..99 {
    at = first_day + 24h * (1 + i / 33)
    db.add_batch((copy id, 2 + i), sorted(verdict_of(10, 0, 0), master, at))
  }
}

// The oldest of 101 sorted batches is Elif's 60, sorted as 50, 0 and 10 for her set of 48. The
// others are Can's, of 10 tiles that were all accepted.
fn add_hundred_and_one_batches(
  edit db: EarlierState,
  edit tx: Tx,
  master: Str,
  password: PasswordHash,
) {
  elif = add_person(edit db, edit tx, "elif", "Elif", password)
  can = add_person(edit db, edit tx, "can", "Can", password)
  (hers, his, first_day) = (tx.new_id(), tx.new_id(), tx.now - 96h)
  set = EarlierSet {
    apprentice_id: elif,
    master_id: master,
    assigned_at: first_day,
    terms: tulips(48),
  }

  db.sets.insert(hers, set)
  db.sets.insert(his, EarlierSet { ..set, apprentice_id: can, terms: tulips(2_000) })

  db.add_batch((copy hers, 1), sorted(verdict_of(50, 0, 10), master, first_day))
  for number in 1..=100 {
    db.add_batch((copy his, number), sorted(verdict_of(10, 0, 0), master, first_day + 24h))
  }
}

// Can's only batch, of 20, was sorted as 5, 15 and 0, and then taken back.
fn add_locked_batch(edit db: EarlierState, edit tx: Tx, master: Str, password: PasswordHash) {
  (can, id) = (add_person(edit db, edit tx, "can", "Can", password), tx.new_id())
  db.sets.insert(id, EarlierSet {
    apprentice_id: can,
    master_id: master,
    assigned_at: tx.now,
    terms: tulips(48),
  })

  logged = EarlierBatch { painting: painted(20), revision: 1 }
  db.add_batch((copy id, 1), logged)
  for i, later in [sorted(verdict_of(5, 15, 0), master, tx.now), logged] {
    batch = EarlierBatch { ..later, revision: 2 + i }
    version = EarlierVersion { batch, by: master, at: tx.now }
    db.history.insert((copy id, 1, batch.revision), Private(can, version))
    db.batches.put((copy id, 1), Private(can, batch))
  }
}

// Each is a login, and a name that invisible characters once got past the rules.
pub const odd_names: List<(Text, Text)> = [
  ("elif", "Elif"),
  ("braille", "Elif\u{2800}"),
  ("blank", "\u{2800}"),
  ("reversed", "\u{202e}filE"),
]

fn add_odd_names(edit db: EarlierState, edit tx: Tx, password: PasswordHash) {
  for (login, name) in odd_names { _ = add_person(edit db, edit tx, login, name, password) }
}

fn sorted(verdict: Verdict, master_id: Str, at: Moment) -> EarlierBatch {
  stage = Stage.sorted(Sorting { verdict, master_id, at })
  EarlierBatch { painting: painted(verdict.tally().total()), stage, revision: 1 }
}

fn EarlierState.add_batch(edit self, key: (Text, Int), batch: EarlierBatch) {
  set = @sets.get(key.0) else never
  version = EarlierVersion { batch, by: set.apprentice_id, at: set.assigned_at }
  @history.insert((copy key.0, key.1, 1), Private(set.apprentice_id, version))
  @batches.insert(key, Private(set.apprentice_id, batch))
}

fn add_person(
  edit db: EarlierState,
  edit tx: Tx,
  login: Str,
  name: Str,
  password: PasswordHash,
) -> Text {
  member = members.add_account(edit tx, "{login}@example.com", password, earlier)
  db.names.insert(member.id, name)
  copy member.id
}
