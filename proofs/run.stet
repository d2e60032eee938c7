// What the proofs about a Run keep track of.
part of proved

// The horizon gets to a point by the end of the first round that began at or after it.
spec fn horizon_gains(horizon: Horizon, depth: Int, point: Int, early: Int) -> Bool {
  early
    <= if horizon.point >= point {
      2 * depth
    } else if horizon.round_start >= point {
      2 * depth - 1 - horizon.left_in_round
    } else {
      depth - 1 - horizon.left_in_round
    }
}

// Each late pass has left a charge of at least `least`, which no refund takes away.
spec fn are_paid_for(passes: Passes, charges: [Charge], reached: Int, least: Int) -> Bool {
  passes.late == 0
    or (passes.first_late < charges.size
      and charges[passes.first_late].from >= reached
      and passes.late <= charges[passes.first_late..].count(charge => charge.cost >= least))
}

proof fn passes_move_the_clock(passes: Passes, charges: [Charge], reached: Int, least: Int) {
  require least > 0 and are_paid_for(passes, charges, reached, least)
  claim passes.late == 0 or reading(charges) >= reached + passes.late * least

  reading_has_every_cost(charges)
  if passes.late > 0 { costs_add_up(charges[passes.first_late..], least) }
}

proof fn costs_add_up(charges: [Charge], least: Int) {
  claim charges.sum(charge => charge.cost) >= least * charges.count(charge => charge.cost >= least)
}
