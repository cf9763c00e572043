// A batch of tiles, from the painter's table to the master's verdict.
import time
import ./tally { Tally }
import ./terms { Note }

pub type BatchSize = Int where 1 <= it <= 1_000, "A batch has 1 to 1,000 tiles."
pub type TileCount = Int where 0 <= it <= 1_000, "Enter a number from 0 to 1,000."

// What the apprentice logs.
pub data Painting { tiles: BatchSize, day: time.Date, note: Note = "" }

// How the master divides a batch after its firing.
pub data Verdict {
  accepted: TileCount,
  faults: TileCount = 0,
  kiln_losses: TileCount = 0,
  remark: Note = "",
}

pub fn Verdict.tally(self) -> Tally {
  claim result.still_good == @accepted and result.faults == @faults
  claim result.all_kiln_losses == @kiln_losses and result.late_cracks == 0

  Tally { still_good: @accepted, faults: @faults, all_kiln_losses: @kiln_losses }
}

// `master_id` gave the verdict as it stands. `at` is when the batch was sorted, which a correction
// doesn't move.
pub data Sorting { verdict: Verdict, master_id: Text, at: Moment }

// A batch that was logged by mistake is withdrawn, and not deleted, so that its history stays.
pub type Stage = waiting | sorted(Sorting) | withdrawn

// That a batch is in a firing. Its painter is sent what's in a batch and its history, so which
// firing that is, is saved elsewhere. If only some of its tiles were loaded, `rest` is the number
// of the batch that the others became.
pub data Loading { day: time.Date, rest: Int? = none }

// `revision` counts the times that it has been saved. `split_from` is the number of the batch that
// it was the rest of. `late_cracks` is how many of its accepted tiles have cracked since it was
// sorted, which leaves the verdict as the master gave it.
pub data Batch {
  painting: Painting,
  stage: Stage = :waiting,
  revision: Int = 0,
  loading: Loading? = none,
  split_from: Int? = none,
  late_cracks: TileCount = 0,
} where adds_up(painting, stage) and could_crack(late_cracks, stage)

fn adds_up(painting: Painting, stage: Stage) -> Bool {
  :sorted(Sorting { verdict, .. }) = stage else return true
  verdict.accepted + verdict.faults + verdict.kiln_losses == painting.tiles
}

fn could_crack(tiles: Int, stage: Stage) -> Bool {
  :sorted(Sorting { verdict, .. }) = stage else return tiles == 0
  tiles <= verdict.accepted
}

pub fn Batch.sorting(self) -> Sorting? {
  // The rules and the code both call this, so only this claim would notice a mistake in it.
  claim if result is some(sorting) { @stage == :sorted(sorting) } else { @stage is not :sorted(_) }

  if @stage is :sorted(sorting) { sorting } else { none }
}

// What this batch adds to its set's tally, which is nothing until it has been sorted.
pub fn Batch.tally(self) -> Tally {
  claim if @stage is :sorted(_) { result.total() == @painting.tiles } else { result == Tally {} }
  claim if @stage is :sorted(Sorting { verdict, .. }) {
    result.still_good == verdict.accepted - @late_cracks
      and result.faults == verdict.faults
      and result.all_kiln_losses == verdict.kiln_losses + @late_cracks
      and result.late_cracks == @late_cracks
  }

  :sorted(Sorting { verdict, .. }) = @stage else return Tally {}
  Tally {
    still_good: verdict.accepted - @late_cracks,
    faults: verdict.faults,
    all_kiln_losses: verdict.kiln_losses + @late_cracks,
    late_cracks: @late_cracks,
  }
}

pub fn Batch.tiles_waiting(self) -> Size {
  claim if @stage is not :waiting { result == 0 }

  // Each tile is counted once, as waiting or as fired, unless its batch was withdrawn.
  claim if @stage is not :withdrawn { result + @tally().total() == @painting.tiles }

  if @stage is :waiting { @painting.tiles } else { 0 }
}

// However many of a batch's tiles crack, they come off its set's count, and its painter's success
// rate stays as it was. `others` is the rest of the batches in that set or rate.
pub proof fn late_cracks_only_cost_tiles(sound: Batch, cracked: Batch, others: Tally) {
  require sound.late_cracks == 0 and cracked.stage == sound.stage

  claim if others.plus(sound.tally()) returns before
      and others.plus(cracked.tally()) returns after {
    after.still_good == before.still_good - cracked.late_cracks
      and after.success_rate() == before.success_rate()
  }
}

// A batch as it stood when someone looked at it. A decision passes this back, and is refused if the
// batch has changed since.
pub data BatchRef { set_id: Text, number: Int, revision: Int }

pub fn BatchRef.key(self) -> (Text, Int) { (copy @set_id, @number) }

// Tells a batch from every other on a screen, whatever its revision.
pub fn BatchRef.id(self) -> Text { "{@set_id} {@number}" }

test "a sorted batch's outcomes have to add up to the number painted" {
  (day, accepted) = (time.date(Moment.epoch()), each(0..=10))
  verdict = Verdict { accepted, faults: 1, kiln_losses: 2 }
  stage = Stage.sorted(Sorting { verdict, master_id: "usta", at: Moment.epoch() })
  expect adds_up(Painting { tiles: 10, day }, stage) == (accepted == 7)
}

test "only tiles that were accepted at sorting can crack later" {
  (verdict, tiles) = (Verdict { accepted: 7, faults: 1, kiln_losses: 2 }, each(0..=10))
  stage = Stage.sorted(Sorting { verdict, master_id: "usta", at: Moment.epoch() })
  expect could_crack(tiles, stage) == (tiles <= 7)
  expect could_crack(tiles, each(Stage.waiting, Stage.withdrawn)) == (tiles == 0)
}
