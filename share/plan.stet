// How many more tiles to start. It's all in whole percents, so that the figures on the screen are
// the ones that were used, and anyone can check the sum by hand.
import ./tally { Percent, Tally, nearest_percent, percent }

// Rates that are worse than these can't be planned around, since they'd ask for thousands of tiles.
pub const least_painting_rate = 10
pub const greatest_kiln_loss = 50

pub type PaintingRate = Int where least_painting_rate <= it <= 100
pub type KilnLoss = Int where 0 <= it <= greatest_kiln_loss

// What's assumed of a new painter and a new kiln, and how many tiles it takes to replace that.
pub const assumed_painting_rate = 80
pub const assumed_kiln_loss = 10
pub const tiles_to_know_a_painter = 20
pub const tiles_to_know_the_kiln = 50

// The kiln's usual loss goes by this many of the latest batches, so that a repair shows in time.
pub const batches_for_kiln_loss = 100

// ## The usual losses

// `painting_rate` is the share of judged tiles that will probably be accepted, and `kiln_loss` the
// share of all tiles that the kiln will probably spoil.
pub data Odds { painting_rate: PaintingRate, kiln_loss: KilnLoss }

// The share that `part` is of `whole`, once that's filled out to `enough` tiles with ones that went
// as `assumed`. The claims below spell out NOTES.md's numbers, so they'd notice a changed constant.
pub spec fn filled_out(part: Int, whole: Int, assumed: Int, enough: Int) -> Int {
  missing = max(enough - whole, 0)
  nearest_percent(100 * part + assumed * missing, 100 * (whole + missing))
}

pub spec fn painting_rate_for(
  accepted: Int,
  faults: Int,
  other_accepted: Int,
  other_faults: Int,
) -> Int {
  elsewhere = filled_out(other_accepted, other_accepted + other_faults, 80, 20)
  max(filled_out(accepted, accepted + faults, elsewhere, 20), 10)
}

// A plan takes off the kiln's loss, and then the painter's faults. For that to leave the tiles that
// really came good, this many have to count as surviving the kiln: the fewest that would give those
// at the success rate.
pub spec fn survivors(accepted: Int, faults: Int, late_cracks: Int) -> Int {
  claim if 0 <= late_cracks <= accepted and accepted > 0 and faults >= 0 {
    (result - 1) * accepted < (accepted - late_cracks) * (accepted + faults) <= result * accepted
  }

  if accepted == 0 { return faults }
  ((accepted - late_cracks) * (accepted + faults) + accepted - 1) / accepted
}

// Goes by this set's own success rate, once enough of its tiles have been judged. Until then it
// leans on the painter's other sets.
pub fn usual_painting_rate(this_set: Tally, other_sets: Tally) -> PaintingRate {
  claim if this_set.judged() >= 20 and this_set.success_rate() is some(rate) {
    result == max(rate, 10)
  }

  claim result == painting_rate_for(
    this_set.still_good + this_set.late_cracks,
    this_set.faults,
    other_sets.still_good + other_sets.late_cracks,
    other_sets.faults,
  )

  // A plan only counts on every tile being accepted if the set has no faults.
  claim if result == 100 { this_set.faults == 0 }

  enough = tiles_to_know_a_painter
  elsewhere =
    steadied(other_sets.accepted_at_sorting(), other_sets.judged(), assumed_painting_rate, enough)
  here = steadied(this_set.accepted_at_sorting(), this_set.judged(), elsewhere, enough)
  max(here, least_painting_rate)
}

// The kiln's losses are allowed for once, below, and aren't also held against the painter.
pub proof fn kiln_losses_change_no_painting_rate(
  this_set: Tally,
  other_sets: Tally,
  here: Size,
  there: Size,
) {
  claim usual_painting_rate(this_set, other_sets) == usual_painting_rate(
    Tally { ..this_set, all_kiln_losses: here },
    Tally { ..other_sets, all_kiln_losses: there },
  )
}

// Nor does it matter how many of the tiles that were accepted at sorting have cracked since.
pub proof fn late_cracks_change_no_painting_rate(before: (Tally, Tally), after: (Tally, Tally)) {
  require were_sorted_alike(before.0, after.0) and were_sorted_alike(before.1, after.1)
  claim usual_painting_rate(before.0, before.1) == usual_painting_rate(after.0, after.1)
}

spec fn were_sorted_alike(a: Tally, b: Tally) -> Bool {
  a.still_good + a.late_cracks == b.still_good + b.late_cracks and a.faults == b.faults
}

// Faulty tiles crack later too, but nobody records it. So the usual loss takes it that they crack
// as often as the accepted ones.
pub fn likely_lost(recent: Tally) -> Size {
  claim result
    == recent.still_good
      + recent.faults
      + recent.all_kiln_losses
      - survivors(recent.still_good + recent.late_cracks, recent.faults, recent.late_cracks)

  if recent.late_cracks == 0 { return recent.all_kiln_losses }
  recent.all_kiln_losses + recent.faults * recent.late_cracks / recent.accepted_at_sorting()
}

pub fn usual_kiln_loss(lost: Size, total: Size) -> KilnLoss {
  require lost <= total
  claim result == min(filled_out(lost, total, 10, 50), 50)

  // A plan only counts on a perfect kiln after 50 tiles without a loss.
  claim (result == 0) == (lost == 0 and total >= 50)

  min(steadied(lost, total, assumed_kiln_loss, tiles_to_know_the_kiln), greatest_kiln_loss)
}

// A few tiles can be all luck. So if there are fewer than `enough`, the missing ones are counted
// as though they had gone as `assumed`.
fn steadied(part: Size, whole: Size, assumed: Percent, enough: Size) -> Percent {
  require part <= whole and enough > 0
  claim result == filled_out(part, whole, assumed, enough)

  if whole >= enough { return percent(part, whole) }
  percent(100 * part + assumed * (enough - whole), 100 * enough)
}

// ## The plan

// Of every 10,000 tiles that are painted, how many will probably be accepted.
fn Odds.yield(self) -> Size { @painting_rate * (100 - @kiln_loss) }

// How many of these tiles will probably be accepted, rounded down.
pub fn Odds.likely_accepted(self, tiles: Size) -> Size {
  claim would_finish(result, 0, tiles, self) and not would_finish(result + 1, 0, tiles, self)

  tiles * @yield() / 10_000
}

pub data Plan {
  missing: Size,   // accepted tiles that the set still lacks
  to_fire: Size,   // tiles that have to be fired to get those, after the usual losses
  to_start: Size,  // those of them that haven't been painted yet
}

spec fn would_finish(target: Int, still_good: Int, unfired: Int, odds: Odds) -> Bool {
  still_good * 10_000 + unfired * odds.painting_rate * (100 - odds.kiln_loss) >= target * 10_000
}

// `waiting` is how many painted tiles await firing.
pub fn plan_for(target: Size, fired: Tally, waiting: Size, odds: Odds) -> Plan {
  // Only accepted tiles count toward the set.
  claim result.missing == max(target - fired.still_good, 0)

  // It asks for enough tiles, and one fewer wouldn't do.
  claim would_finish(target, fired.still_good, waiting + result.to_start, odds)
  claim if result.to_start > 0 {
    not would_finish(target, fired.still_good, waiting + result.to_start - 1, odds)
  }

  // The figure that the screen shows on the way to that is right too.
  claim result.to_start == max(result.to_fire - waiting, 0)
  claim would_finish(target, fired.still_good, result.to_fire, odds)
  claim if result.to_fire > 0 {
    not would_finish(target, fired.still_good, result.to_fire - 1, odds)
  }

  // Nobody is told to stop while they couldn't finish even if every tile came out well, or to go on
  // painting for a set that's finished.
  claim fired.still_good + waiting + result.to_start >= target
  claim if fired.still_good >= target { result.to_start == 0 }

  missing = max(target - fired.still_good, 0)
  to_fire = (missing * 10_000).ceil_div(odds.yield())
  Plan { missing, to_fire, to_start: max(to_fire - waiting, 0) }
}
