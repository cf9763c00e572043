// How fired tiles turned out, and the success rate that follows from that.

pub type Percent = Int where 0 <= it <= 100

// How any number of sorted batches stand today. Their `late_cracks` were accepted at sorting, and
// are now among `all_kiln_losses`. A screen shows `still_good` as the accepted tiles.
pub data Tally {
  still_good: Size = 0,
  faults: Size = 0,
  all_kiln_losses: Size = 0,
  late_cracks: Size = 0,
}

pub fn Tally.plus(self, other: Tally) -> Tally {
  claim result.still_good == @still_good + other.still_good
  claim result.faults == @faults + other.faults
  claim result.all_kiln_losses == @all_kiln_losses + other.all_kiln_losses
  claim result.late_cracks == @late_cracks + other.late_cracks

  Tally {
    still_good: @still_good + other.still_good,
    faults: @faults + other.faults,
    all_kiln_losses: @all_kiln_losses + other.all_kiln_losses,
    late_cracks: @late_cracks + other.late_cracks,
  }
}

pub fn Tally.total(self) -> Size { @still_good + @faults + @all_kiln_losses }

// The rates go by these, or a late crack would lower them.
pub fn Tally.accepted_at_sorting(self) -> Size { @still_good + @late_cracks }

// The tiles that came out of the kiln whole, so that their painting could be judged.
pub fn Tally.judged(self) -> Size { @accepted_at_sorting() + @faults }

// The share of judged tiles that were accepted. There's none until a tile has been judged.
pub fn Tally.success_rate(self) -> Percent? {
  spec accepted = @still_good + @late_cracks
  claim (result is none) == (accepted + @faults == 0)
  claim if result is some(rate) { rate == nearest_percent(accepted, accepted + @faults) }

  if @judged() == 0 { none } else { percent(@accepted_at_sorting(), @judged()) }
}

// Rounds to the nearest percent, except that 0% and 100% are kept for none and all.
pub fn percent(part: Size, whole: Size) -> Percent {
  require part <= whole and whole > 0
  claim (result == 0) == (part == 0) and (result == 100) == (part == whole)
  claim (result - 1) * whole < 100 * part < (result + 1) * whole
  claim result == nearest_percent(part, whole)

  if part == 0 { return 0 }
  if part == whole { return 100 }
  ((200 * part + whole) / (2 * whole)).clamp(1, 99)
}

// The same for claims, whose numbers have no limit.
pub spec fn nearest_percent(part: Int, whole: Int) -> Int {
  // It's within half a percent, and a tie goes up. Only 1% and 99% stretch further, toward the
  // ends.
  claim if 0 <= part <= whole and whole > 0 {
    (result == 1 or (2 * result - 1) * whole <= 200 * part)
      and (result == 99 or 200 * part < (2 * result + 1) * whole)
  }

  if part <= 0 { return 0 }
  if part >= whole { return 100 }
  rounded_down = 100 * part / whole
  nearest = if 2 * (100 * part % whole) >= whole { rounded_down + 1 } else { rounded_down }
  min(max(nearest, 1), 99)
}

// ## Kiln losses never lower a success rate

pub proof fn kiln_losses_change_no_rate(tally: Tally, losses: Size) {
  claim Tally { ..tally, all_kiln_losses: losses }.success_rate() == tally.success_rate()
}

// However much of a batch the kiln breaks, a painter who made no faults in it is no worse off.
pub proof fn only_faults_lower_a_rate(before: Tally, after: Tally) {
  require after.faults <= before.faults
  require after.still_good + after.late_cracks >= before.still_good + before.late_cracks
  claim if before.success_rate() is some(was) and after.success_rate() is some(now) { now >= was }
}

expect Tally { still_good: 6, faults: 2, all_kiln_losses: 12 }.success_rate() == 75
expect Tally { all_kiln_losses: 12 }.success_rate() is none
expect Tally { still_good: 4, faults: 2, all_kiln_losses: 4, late_cracks: 4 }.success_rate() == 80
expect Tally { all_kiln_losses: 4, late_cracks: 4 }.success_rate() == 100
expect Tally { faults: 3 }.success_rate() == 0
expect percent(2, 3) == 67 and percent(1, 3) == 33 and percent(1, 8) == 13
expect percent(999, 1_000) == 99 and percent(1, 1_000) == 1

// The proofs above don't stop a rate from falling when good tiles turn out to have been miscounted.
// A correction may move it either way.
expect Tally { still_good: 8, faults: 2 }.success_rate() == 80
expect Tally { still_good: 4, faults: 2, all_kiln_losses: 4 }.success_rate() == 67
