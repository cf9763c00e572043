const usual = Odds { painting_rate: 80, kiln_loss: 10 }

test "a new set allows for the usual losses" {
  // 72 of every 100 tiles come out well, and 24 ÷ 0.72 is 33.3.
  expect plan_for(24, Tally {}, 0, usual) == Plan { missing: 24, to_fire: 34, to_start: 34 }
}

test "tiles that await firing needn't be painted again, but they may still be lost" {
  expect plan_for(24, Tally {}, 24, usual).to_start == 10
  expect plan_for(24, Tally {}, 40, usual).to_start == 0
  expect usual.likely_accepted(24) == 17
}

test "faults and kiln losses don't count toward the set" {
  fired = Tally { still_good: 6, faults: 9, all_kiln_losses: 9 }
  expect plan_for(24, fired, 0, usual) == Plan { missing: 18, to_fire: 25, to_start: 25 }
}

test "a set with tiles to spare needs no more" {
  expect plan_for(24, Tally { still_good: 30 }, 5, usual)
    == Plan { missing: 0, to_fire: 0, to_start: 0 }
}

test "a painter's rate moves from the guess to their other sets, and then to this one" {
  (nothing, elsewhere) = (Tally {}, Tally { still_good: 45, faults: 5 })
  expect usual_painting_rate(nothing, nothing) == 80
  expect usual_painting_rate(nothing, Tally { still_good: 10 }) == 90
  expect usual_painting_rate(nothing, elsewhere) == 90
  expect usual_painting_rate(Tally { still_good: 5, faults: 5, all_kiln_losses: 30 }, elsewhere)
    == 70
  expect usual_painting_rate(Tally { still_good: 10, faults: 10 }, elsewhere) == 50
}

test "tiles that cracked later stay in a painter's rate, but don't count toward the set" {
  cracked = Tally { still_good: 5, faults: 5, all_kiln_losses: 10, late_cracks: 10 }
  expect usual_painting_rate(cracked, Tally {}) == 75
  expect usual_painting_rate(Tally {}, cracked) == 75
  expect plan_for(15, cracked, 0, usual).missing == 10
}

test "the kiln's loss moves from the guess to its record" {
  expect usual_kiln_loss(0, 0) == 10
  expect usual_kiln_loss(0, 25) == 5
  expect usual_kiln_loss(12, 200) == 6
}

test "faulty tiles count as cracking as often as the accepted ones" {
  expect likely_lost(Tally { faults: 30, all_kiln_losses: 5 }) == 5
  expect likely_lost(Tally { still_good: 43, faults: 35, all_kiln_losses: 22, late_cracks: 7 })
    == 26
  expect likely_lost(Tally { faults: 30, all_kiln_losses: 10, late_cracks: 10 }) == 40
}

test "a run of disasters still gives a number" {
  odds = Odds {
    painting_rate: usual_painting_rate(Tally { faults: 40 }, Tally {}),
    kiln_loss: usual_kiln_loss(100, 100),
  }

  expect plan_for(10, Tally {}, 0, odds).to_start == 200
}

test "painting what the plan asks for is just enough" (target: u8, waiting: u8, odds: Odds) {
  to_start = plan_for(target, Tally {}, waiting, odds).to_start
  expect plan_for(target, Tally {}, waiting + to_start, odds).to_start == 0
  expect odds.likely_accepted(waiting + to_start) >= target
  expect to_start == 0 or odds.likely_accepted(waiting + to_start - 1) < target
}
