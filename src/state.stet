// What the server saves. Rows are held in memory, and each change is synced to a log on disk before
// the reply is sent. Only this file and its parts can reach the tables of people's work.
part state/access, state/batch_access, state/locks, state/usual_loss
part state/writes, state/firing_writes, state/upgrade
part state/rules, state/invariants
part state/name_rules, state/set_rules, state/batch_rules, state/history_rules, state/firing_rules
part state/saved_rows, state/load_specs

import calls
import time
import server/backend { User }
import server/members
import server/private_rows { Private }
import server/rules { no_caller }
import server/saved_state
import server/store
import ../share/batch { Batch, BatchSize, Loading, Painting, Sorting }
import ../share/calendar { workshop_day }
import ../share/plan {
  KilnLoss, batches_for_kiln_loss, filled_out, likely_lost, survivors, usual_kiln_loss,
}
import ../share/tally { Tally }
import ../share/terms { Terms }
import ./roles
import ./roles { Role }
import ./spelling { comparable, flaw_in }

// A form shows the message that follows each `where`.
pub type UserName = Text
  where not it.is_blank() and it.char_count() <= 100, "Enter a name of up to 100 characters."

// A number of good tiles in one motif, which a master has assigned to an apprentice.
pub data TileSet {
  apprentice_id: Text,
  master_id: Text,
  assigned_at: Moment,
  terms: Terms,
  is_closed: Bool = false,

  // Among its apprentice's sets, from 1. An older release's sets have 0 until the server starts.
  number: Int = 0,
}

pub data SetIndexes { apprentice: store.Index<Text> }

pub SetIndexes is store.Indexes<Text, TileSet> {
  fn add_keys(edit self, _id: Text, set: TileSet) { @apprentice.add(set.apprentice_id) }
}

// A set's id, and the batch's number within that set, from 1.
pub type BatchKey = (Text, Int)

pub data BatchIndexes {
  waiting_since: store.Index<time.Date>,
  sorted_at: store.Index<Moment>,
  sorted_in_no_firing_at: store.Index<Moment>,
}

pub BatchIndexes is store.Indexes<BatchKey, Private<Batch>> {
  fn add_keys(edit self, _key: BatchKey, row: Private<Batch>) {
    batch = row.read_for_index(@sorted_at)
    match batch.stage {
      :waiting => @waiting_since.add(batch.painting.day)
      :sorted(sorting) => {
        @sorted_at.add(sorting.at)
        if batch.loading is none { @sorted_in_no_firing_at.add(sorting.at) }
      }
      :withdrawn => {}
    }
  }
}

// A batch as one change left it.
pub data Version { batch: Batch, by: Text, at: Moment }

// A set's id, a batch's number and its revision.
pub type VersionKey = (Text, Int, Int)

pub data VersionIndexes { author_and_day: store.Index<(Text, time.Date)> }

pub VersionIndexes is store.Indexes<VersionKey, Private<Version>> {
  fn add_keys(edit self, _key: VersionKey, row: Private<Version>) {
    version = row.read_for_index(@author_and_day)
    @author_and_day.add((copy version.by, workshop_day(version.at)))
  }
}

pub type Reason = Text where not it.is_blank() and it.char_count() <= 500

// `master_id` gave the reason as it stands, and `at` is when.
pub data Accident { reason: Reason, master_id: Text, at: Moment }

// Batches that go through the kiln together. `day` is when the first of them was loaded.
pub data Firing { day: time.Date, accident: Accident? = none }

// Which firing a batch is in.
pub data Place { firing: Int }

pub data PlaceIndexes { firing: store.Index<Int> }

pub PlaceIndexes is store.Indexes<BatchKey, Place> {
  fn add_keys(edit self, _key: BatchKey, place: Place) { @firing.add(place.firing) }
}

// The tables of people's work are private, so other modules can't even count their rows, and have
// to ask access.stet.
pub type State {
  // By user id. Show these to others, and not email addresses.
  pub names: store.Table<Text, UserName> = store.Table(),
  sets: store.Table<Text, TileSet, store.InMemory, SetIndexes> = store.Table(),  // by id
  batches: store.Table<BatchKey, Private<Batch>, store.InMemory, BatchIndexes> = store.Table(),
  history: store.Table<VersionKey, Private<Version>, store.InMemory, VersionIndexes> =
    store.Table(),
  firings: store.Table<Int, Firing> = store.Table(),  // by number

  // By batch, so that none can be in two firings.
  places: store.Table<BatchKey, Place, store.InMemory, PlaceIndexes> = store.Table(),
  last_firing: Int = 0,  // The highest number so far, even if that firing is gone.
}

pub State is store.Tables

pub const database = saved_state.Database<State>.new()

// Users sign in with an email address that they've shown is theirs. Their session is in a cookie.
pub const store_options: saved_state.Options = saved_state.Options {
  members: members.Options {
    token_transport: :cookie,
    names: :confirmed_emails,
    // So that a head master who leaves can be removed by another.
    top_role: Role.head_master.rank(),
  },
}
