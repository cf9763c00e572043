// How fired tiles turned out, and the success rate that follows from that.

pub type Percent = Int where 0 <= it <= 100

// The outcomes of any number of fired batches, added together. `late_cracks` are those of the kiln
// losses that were accepted at sorting.
pub data Tally {
  accepted: Size = 0,
  faults: Size = 0,
  kiln_losses: Size = 0,
  late_cracks: Size = 0,
}

pub fn Tally.plus(self, other: Tally) -> Tally {
  claim result.accepted == @accepted + other.accepted
  claim result.faults == @faults + other.faults
  claim result.kiln_losses == @kiln_losses + other.kiln_losses
  claim result.late_cracks == @late_cracks + other.late_cracks

  Tally {
    accepted: @accepted + other.accepted,
    faults: @faults + other.faults,
    kiln_losses: @kiln_losses + other.kiln_losses,
    late_cracks: @late_cracks + other.late_cracks,
  }
}

pub fn Tally.fired(self) -> Size { @accepted + @faults + @kiln_losses }

// The tiles that were accepted at sorting. The rates go by these, or a late crack would lower them.
pub fn Tally.well_painted(self) -> Size { @accepted + @late_cracks }

// The tiles that came out of the kiln whole, so that their painting could be judged.
pub fn Tally.judged(self) -> Size { @well_painted() + @faults }

// The share of judged tiles that were accepted. There's none until a tile has been judged.
pub fn Tally.success_rate(self) -> Percent? {
  spec good = @accepted + @late_cracks
  claim (result is none) == (good + @faults == 0)
  claim if result is some(rate) { rate == nearest_percent(good, good + @faults) }

  if @judged() == 0 { none } else { percent(@well_painted(), @judged()) }
}

// Rounds to the nearest percent, except that 0% and 100% are kept for none and all.
pub fn percent(part: Size, whole: Size) -> Percent {
  require part <= whole and whole > 0
  claim (result == 0) == (part == 0) and (result == 100) == (part == whole)
  claim (result - 1) * whole < 100 * part < (result + 1) * whole
  claim result == nearest_percent(part, whole)

  if part == 0 { return 0 }
  if part == whole { return 100 }
  ((200 * part + whole) / (2 * whole)).clamp(1, 99)
}

// The same for claims, whose numbers have no limit.
pub spec fn nearest_percent(part: Int, whole: Int) -> Int {
  // It's within half a percent, and a tie goes up. Only 1% and 99% stretch further, toward the
  // ends.
  claim if 0 <= part <= whole and whole > 0 {
    (result == 1 or (2 * result - 1) * whole <= 200 * part)
      and (result == 99 or 200 * part < (2 * result + 1) * whole)
  }

  if part <= 0 { return 0 }
  if part >= whole { return 100 }
  rounded_down = 100 * part / whole
  nearest = if 2 * (100 * part % whole) >= whole { rounded_down + 1 } else { rounded_down }
  min(max(nearest, 1), 99)
}

// ## Kiln losses never lower a success rate

pub proof fn kiln_losses_change_no_rate(tally: Tally, losses: Size) {
  claim Tally { ..tally, kiln_losses: losses }.success_rate() == tally.success_rate()
}

// However much of a batch the kiln breaks, a painter who made no faults in it is no worse off.
pub proof fn only_faults_lower_a_rate(before: Tally, after: Tally) {
  require after.faults <= before.faults
  require after.accepted + after.late_cracks >= before.accepted + before.late_cracks
  claim if before.success_rate() is some(was) and after.success_rate() is some(now) { now >= was }
}

expect Tally { accepted: 6, faults: 2, kiln_losses: 12 }.success_rate() == 75
expect Tally { kiln_losses: 12 }.success_rate() is none
expect Tally { accepted: 4, faults: 2, kiln_losses: 4, late_cracks: 4 }.success_rate() == 80
expect Tally { kiln_losses: 4, late_cracks: 4 }.success_rate() == 100
expect Tally { faults: 3 }.success_rate() == 0
expect percent(2, 3) == 67 and percent(1, 3) == 33 and percent(1, 8) == 13
expect percent(999, 1_000) == 99 and percent(1, 1_000) == 1

// The proofs above don't stop a rate from falling when good tiles turn out to have been miscounted.
// A correction may move it either way.
expect Tally { accepted: 8, faults: 2 }.success_rate() == 80
expect Tally { accepted: 4, faults: 2, kiln_losses: 4 }.success_rate() == 67
