// What the proofs about a Run keep track of.
part of proved

// The horizon reaches the mark by the end of the first round that began at or after it.
spec fn horizon_gains(scheduler: Scheduler<Int>, mark: Int, early: Int) -> Bool {
  clocks = scheduler.clocks()
  early
    <= if clocks.horizon >= mark {
      2 * scheduler.depth
    } else if clocks.round_start >= mark {
      scheduler.depth + clocks.admitted_in_round
    } else {
      clocks.admitted_in_round
    }
}

// The late passes are all in flight, until the first to complete takes the clock past the mark for
// good.
spec fn has_paid_past(charges: [Charge], mark: Int) -> Bool {
  any first in 0..charges.size {
    charges[first].from >= mark and any paid in first..charges.size {
      charges[paid].cost > 0 and not charges[paid].is_estimate
    }
  }
}

proof fn paying_passes_the_mark(charges: [Charge], mark: Int) {
  claim if has_paid_past(charges, mark) { reading(charges) > mark }

  reading_has_every_cost(charges)
}
