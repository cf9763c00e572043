// Assigning, logging, loading and sorting in a scene, by the calls that the page would make.
import calls { Edit, Seen }
import time
import server/scenarios { TestClient }
import ../../share/batch { BatchRef, BatchSize, Painting, Verdict }
import ../../share/terms { Target, Terms }
import ../accidents { MarkRef }
import ../batches
import ../firings
import ../loading { Pick }
import ../progress { SetSummary }
import ../sets { SetRef }
import ../sorting
import ./accounts { id_of }

// A scene starts on March 1, 2027.
pub fn march(day: Int) -> time.Date { time.Date.of(2027, 3, day) else panic("no such day") }

// ## Sets

pub fn tulips(target: Target) -> Terms { Terms { pattern: :tulip, motif: "Lale", target } }

// Returns the new set's id.
pub fn assign_terms(master: TestClient, apprentice: TestClient, terms: Terms) -> Text {
  master.send(Server.sets.assign(id_of(apprentice), terms))
}

// The same, for that many tulips.
pub fn assign_set(master: TestClient, apprentice: TestClient, target: Target) -> Text {
  assign_terms(master, apprentice, tulips(target))
}

pub fn summary_of(person: TestClient, set_id: Str) -> SetSummary {
  person.send(Server.sets.one(set_id)).summary
}

pub fn look_at_set(person: TestClient, id: Str) -> Seen<SetRef> {
  detail = person.send(Server.sets.one(id))
  Seen.of(SetRef { id, terms: detail.summary.terms, is_closed: detail.is_closed })
}

// ## Batches

pub fn painted(tiles: BatchSize, day: Int = 1, note: Str = "") -> Painting {
  Painting { tiles, day: march(day), note }
}

// Returns the batch as its painter first sees it.
pub fn log_batch(
  painter: TestClient,
  set_id: Str,
  tiles: BatchSize,
  day: Int = 1,
  note: Str = "",
) -> Seen<BatchRef> {
  look_at(painter, set_id, painter.send(Server.batches.log(set_id, painted(tiles, day, note))))
}

pub fn look_at(person: TestClient, set_id: Str, number: Int) -> Seen<BatchRef> {
  Seen.of(person.send(Server.sets.one(set_id)).batches[number - 1].reference)
}

pub fn sizes(person: TestClient, set_id: Str) -> List<Int> {
  person.send(Server.sets.one(set_id)).batches.map(it => Int(it.painting.tiles))
}

// What a painter is told if they try to change a locked batch.
pub const locked_message = "These tiles have been sorted before, so only a master who didn't paint them can change this batch."

// ## Outcomes

pub fn verdict_of(accepted: Int, faults: Int, kiln_losses: Int, remark: Str = "") -> Verdict {
  Verdict { accepted, faults, kiln_losses, remark }
}

pub fn sort_batch(master: TestClient, set_id: Str, number: Int, verdict: Verdict) {
  master.send(Server.sorting.sort(look_at(master, set_id, number), verdict))
}

// Has the painter log a batch of the right size, and the master sort it. It's in no firing.
pub fn log_and_sort(master: TestClient, painter: TestClient, set_id: Str, verdict: Verdict) {
  master.send(Server.sorting.sort(log_batch(painter, set_id, verdict.tally().total()), verdict))
}

// Changes the late cracks of a set's first batch.
pub fn record_cracks(master: TestClient, set_id: Str, was: Int, now: Int) {
  saved = master.send(Server.sorting.record_cracks(set_id, 1, Edit.of(was, now)))
  expect saved == now
}

// ## Firings

// All of a batch, as it is now.
pub fn whole(person: TestClient, set_id: Str, number: Int) -> Pick {
  batch = person.send(Server.sets.one(set_id)).batches[number - 1]
  Pick { seen: batch.reference, tiles: batch.painting.tiles }
}

pub fn part(person: TestClient, set_id: Str, number: Int, tiles: BatchSize) -> Pick {
  Pick { ..whole(person, set_id, number), tiles }
}

// Returns the firing's number.
pub fn load_kiln(master: TestClient, picks: List<Pick>, into: Int? = none) -> Int {
  master.send(Server.loading.load(picks, into)).firing
}

// Logs a batch for each verdict, loads them as a new firing and sorts them. Returns its number.
pub fn fire_together(
  master: TestClient,
  painter: TestClient,
  set_id: Str,
  verdicts: [Verdict],
) -> Int {
  numbers = verdicts.map(it => log_batch(painter, set_id, it.tally().total()).value.number)
  firing = load_kiln(master, numbers.map(number => whole(master, set_id, number)))
  for i, verdict in verdicts { sort_batch(master, set_id, numbers[i], verdict) }
  firing
}

pub fn mark_accident(master: TestClient, firing: Int, reason: Str) {
  _ = master.send(Server.accidents.mark(firing, Edit.of("", reason)))
}

pub fn look_at_mark(master: TestClient, firing: Int) -> Seen<MarkRef> {
  accident = master.send(Server.firings.one(firing)).summary.accident
  Seen.of(accident?.mark else panic("it isn't marked"))
}
