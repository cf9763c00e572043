// What the server saves, and the rules that it follows. Rows are held in memory, and each change is
// synced to a log on disk before the reply is sent.
part state/access, state/locks, state/usual_loss
part state/writes, state/firing_writes, state/upgrade
part state/rules, state/firing_rules
part state/saved_rows, state/load_specs

import calls
import time
import server/backend { User }
import server/members
import server/private_rows { Private }
import server/rules { no_caller }
import server/saved_state
import server/store
import ../share/batch { Batch, BatchSize, Loading, Painting, Sorting }
import ../share/calendar { workshop_day }
import ../share/plan {
  KilnLoss, batches_for_kiln_loss, filled_out, likely_lost, survivors, usual_kiln_loss,
}
import ../share/tally { Tally }
import ../share/terms { Terms }
import ./roles
import ./roles { Role }
import ./spelling { comparable, flaw_in }

// A form shows the message that follows each `where`.
pub type UserName = Text
  where not it.is_blank() and it.char_count() <= 100, "Enter a name of up to 100 characters."

// A number of good tiles in one motif, which a master has assigned to an apprentice.
pub data TileSet {
  apprentice_id: Text,
  master_id: Text,
  assigned_at: Moment,
  terms: Terms,
  is_closed: Bool = false,

  // Among its apprentice's sets, from 1. An older release's sets have 0 until the server starts.
  number: Int = 0,
}

pub data SetIndexes { apprentice: store.Index<Text> }

pub SetIndexes is store.Indexes<Text, TileSet> {
  fn add_keys(edit self, _id: Text, set: TileSet) { @apprentice.add(set.apprentice_id) }
}

// A set's id, and the batch's number within that set, from 1.
pub type BatchKey = (Text, Int)

pub data BatchIndexes {
  waiting_since: store.Index<time.Date>,
  sorted_at: store.Index<Moment>,
  sorted_in_no_firing_at: store.Index<Moment>,
}

pub BatchIndexes is store.Indexes<BatchKey, Private<Batch>> {
  fn add_keys(edit self, _key: BatchKey, row: Private<Batch>) {
    batch = row.read_for_index(@sorted_at)
    match batch.stage {
      :waiting => @waiting_since.add(batch.painting.day)
      :sorted(sorting) => {
        @sorted_at.add(sorting.at)
        if batch.loading is none { @sorted_in_no_firing_at.add(sorting.at) }
      }
      :withdrawn => {}
    }
  }
}

// A batch as one change left it.
pub data Version { batch: Batch, by: Text, at: Moment }

// A set's id, a batch's number and its revision.
pub type VersionKey = (Text, Int, Int)

pub data VersionIndexes { author_and_day: store.Index<(Text, time.Date)> }

pub VersionIndexes is store.Indexes<VersionKey, Private<Version>> {
  fn add_keys(edit self, _key: VersionKey, row: Private<Version>) {
    version = row.read_for_index(@author_and_day)
    @author_and_day.add((copy version.by, workshop_day(version.at)))
  }
}

pub type Reason = Text where not it.is_blank() and it.char_count() <= 500

// `master_id` gave the reason as it stands, and `at` is when.
pub data Accident { reason: Reason, master_id: Text, at: Moment }

// Batches that go through the kiln together. `day` is when the first of them was loaded.
pub data Firing { day: time.Date, accident: Accident? = none }

// Which firing a batch is in.
pub data Place { firing: Int }

pub data PlaceIndexes { firing: store.Index<Int> }

pub PlaceIndexes is store.Indexes<BatchKey, Place> {
  fn add_keys(edit self, _key: BatchKey, place: Place) { @firing.add(place.firing) }
}

// The tables of people's work are private, so other modules can't even count their rows, and have
// to ask access.stet.
pub type State {
  // By user id. Show these to others, and not email addresses.
  pub names: store.Table<Text, UserName> = store.Table(),
  sets: store.Table<Text, TileSet, store.InMemory, SetIndexes> = store.Table(),  // by id
  batches: store.Table<BatchKey, Private<Batch>, store.InMemory, BatchIndexes> = store.Table(),
  history: store.Table<VersionKey, Private<Version>, store.InMemory, VersionIndexes> =
    store.Table(),
  firings: store.Table<Int, Firing> = store.Table(),  // by number

  // By batch, so that none can be in two firings.
  places: store.Table<BatchKey, Place, store.InMemory, PlaceIndexes> = store.Table(),
  last_firing: Int = 0,  // The highest number so far, even if that firing is gone.
}

pub State is store.Tables

pub const database = saved_state.Database<State>.new()

// Users sign in with an email address that they've shown is theirs. Their session is in a cookie.
pub const store_options: saved_state.Options = saved_state.Options {
  members: members.Options {
    token_transport: :cookie,
    names: :confirmed_emails,
    // So that a head master who leaves can be removed by another.
    top_role: Role.head_master.rank(),
  },
}

pub State is saved_state.Stored {
  keeps_members = true
  keeps_jobs = true
  staff_role = Role.master.rank()  // The lowest rank for an export that takes `Staff`.

  // This runs after every change, whichever mutation, job or start-up made it. If a rule is broken,
  // nothing is saved. `stet prove` shows that no mutation breaks one that has a `proved require`.
  fn rules(before: State, after: State, edit tx: saved_state.Tx) {
    // A new table won't compile until it's listed here. Give it a rule, or write `name: _`.
    State { names, sets: _, batches: _, history, firings: _, places: _, last_firing: _ } = after

    // Every rule about masters would be empty if anyone could become one. This one is only
    // checked, since no proof was found that a change starts with no new roles.
    tx.guard_rule(
      "only a head master makes someone a master",
      tx.role >= Role.head_master.rank()
        or tx.members.new_roles().all(it => not roles.is_master(it.role)),
    )

    // Every account is given a name as it's added, so this covers adding someone too.
    named_by_master = tx.keeps_rule(
      "only a master gives or changes a name",
      names.all_changes(before.names, (_, _, _) => roles.is_master(tx.role)),
    )
    proved require named_by_master

    name_is_free = tx.keeps_rule(
      "nobody is given a name that someone else has",
      new_names_are_free(before, after),
    )
    proved require name_is_free

    name_is_legible = tx.keeps_rule(
      "nobody is given a name that's blank or drawn backward",
      new_names_are_legible(before, after),
    )
    proved require name_is_legible

    sets_by_master = tx.keeps_rule(
      "only a master changes a set, and never their own",
      sets_changed_by_master(before, after, tx),
    )
    proved require sets_by_master

    same_apprentice =
      tx.keeps_rule("a set stays with its apprentice", sets_keep_apprentice(before, after))
    proved require same_apprentice

    same_number = tx.keeps_rule("a set's number never changes", sets_keep_number(before, after))
    proved require same_number

    numbered_in_turn = tx.keeps_rule(
      "a set's number is one more than its apprentice's highest",
      sets_are_numbered_in_turn(before, after),
    )
    proved require numbered_in_turn

    sets_stay =
      tx.keeps_rule("a set that has batches isn't deleted", sets_with_batches_stay(before, after))
    proved require sets_stay

    assigner_is_named = tx.keeps_rule(
      "a set names the master who assigned it, and when",
      sets_are_signed(before, after, tx),
    )
    proved require assigner_is_named

    due_ahead = tx.keeps_rule(
      "a set isn't given a due date that has passed",
      nothing_due_in_the_past(before, after, tx),
    )
    proved require due_ahead

    logged_by_painter = tx.keeps_rule(
      "only its apprentice logs a batch for a set, and only while it's open",
      batches_logged_by_painter(before, after, tx),
    )
    proved require logged_by_painter

    same_painter = tx.keeps_rule(
      "a batch is never deleted or given to another painter",
      batches_stay_with_painter(before, after),
    )
    proved require same_painter

    sorted_by_master = tx.keeps_rule(
      "only a master enters outcomes, and never for their own tiles",
      outcomes_entered_by_master(before, after, tx),
    )
    proved require sorted_by_master

    cracks_by_master = tx.keeps_rule(
      "only a master records late cracks, and never for their own tiles",
      cracks_recorded_by_master(before, after, tx),
    )
    proved require cracks_by_master

    cracks_keep_outcomes = tx.keeps_rule(
      "a batch with late cracks keeps its outcomes, and who sorted it and when",
      cracked_batches_keep_outcomes(before, after),
    )
    proved require cracks_keep_outcomes

    changed_by_own = tx.keeps_rule(
      "only its painter or a master changes a batch",
      batches_changed_by_painter_or_master(before, after, tx),
    )
    proved require changed_by_own

    withdrawn_is_final =
      tx.keeps_rule("a withdrawn batch never changes", withdrawn_batches_stay(before, after))
    proved require withdrawn_is_final

    amended_in_time = tx.keeps_rule(
      "a batch is only corrected or withdrawn while it awaits firing",
      batches_amended_while_waiting(before, after),
    )
    proved require amended_in_time

    faults_stay = tx.keeps_rule(
      "once a batch has been sorted, its painter doesn't correct or withdraw it",
      painters_leave_once_sorted_batches(before, after, tx),
    )
    proved require faults_stay

    starts_waiting = tx.keeps_rule(
      "a new batch awaits firing, and has its set's next number",
      new_batches_wait_in_turn(before, after),
    )
    proved require starts_waiting

    not_ahead = tx.keeps_rule(
      "no batch is painted on a day that hasn't come",
      nothing_painted_ahead(before, after, tx),
    )
    proved require not_ahead

    not_too_early = tx.keeps_rule(
      "no batch is given a day over 30 days before its set was assigned",
      nothing_painted_too_early(before, after),
    )
    proved require not_too_early

    recorded =
      tx.keeps_rule("every change to a batch is recorded", changes_are_recorded(before, after, tx))
    proved require recorded

    history_is_fixed = tx.keeps_rule(
      "the history is never altered",
      history.all_old_rows(before.history, _ => false),
    )
    proved require history_is_fixed

    history_is_true =
      tx.keeps_rule("the history has only what happened", entries_record_changes(before, after))
    proved require history_is_true

    in_order = tx.keeps_rule(
      "each revision of a batch is the next, and changes something",
      revisions_follow_changes(before, after),
    )
    proved require in_order

    signed = tx.keeps_rule(
      "outcomes name the master who entered them, and when the batch was sorted",
      outcomes_are_signed(before, after, tx),
    )
    proved require signed

    within_limit = tx.keeps_rule(
      "an apprentice only makes so many changes to batches in a day",
      apprentices_keep_to_daily_limit(before, after, tx),
    )
    proved require within_limit

    firings_by_master = tx.keeps_rule(
      "only a master changes a firing, or which batches are in it",
      firings_changed_by_master(before, after, tx),
    )
    proved require firings_by_master

    firings_in_turn = tx.keeps_rule(
      "a firing has a number that was never used, and keeps the day it was first loaded",
      firings_are_numbered_and_dated(before, after, tx),
    )
    proved require firings_in_turn

    moved_while_waiting = tx.keeps_rule(
      "a batch is only loaded or taken out while it's waiting, and has the day of its loading",
      batches_moved_while_waiting(before, after, tx),
    )
    proved require moved_while_waiting

    loaded_have_places = tx.keeps_rule(
      "a batch is in a firing just when it says that it's loaded",
      loaded_batches_have_places(before, after),
    )
    proved require loaded_have_places

    loaded_by_master = tx.keeps_rule(
      "only a master changes a batch that's in a firing, and never their own",
      loaded_batches_changed_by_master(before, after, tx),
    )
    proved require loaded_by_master

    only_recounted = tx.keeps_rule(
      "a batch in a firing keeps its day and note, and isn't withdrawn",
      loaded_batches_keep_details(before, after),
    )
    proved require only_recounted

    tiles_are_kept = tx.keeps_rule(
      "loading, splitting and taking out never make or lose a tile",
      moves_keep_tiles(before, after),
    )
    proved require tiles_are_kept

    marker_is_named = tx.keeps_rule(
      "an accident names the master who last marked it, and when",
      accidents_are_signed(before, after, tx),
    )
    proved require marker_is_named
  }

  // These are true of all the rows, so a release also tests them on the data that it starts with.
  fn invariants(before: State, after: State, edit checks: saved_state.Checks) {
    painter_is_right = checks.keeps_rule(
      "a batch belongs to its set's apprentice",
      batches_belong_to_apprentice(before, after),
    )
    proved require painter_is_right

    owner_is_right = checks.keeps_rule(
      "a batch's history belongs to its painter",
      history_belongs_to_painter(before, after),
    )
    proved require owner_is_right

    has_name =
      checks.keeps_rule("a set's apprentice has a name", apprentices_have_names(before, after))
    proved require has_name

    numbers_differ = checks.keeps_rule(
      "no two of an apprentice's sets share a number",
      set_numbers_differ(before, after),
    )
    proved require numbers_differ

    firings_are_filled = checks.keeps_rule(
      "a firing exists just while it has batches",
      firings_have_batches(before, after),
    )
    proved require firings_are_filled

    // The prover doesn't find the last line without this part of it.
    proved require if before.is_valid() and checks.have_passed() { after.has_named_apprentices() }
    proved require if before.is_valid() and checks.have_passed() { after.is_valid() }
  }
}
