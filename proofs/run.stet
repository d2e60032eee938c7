// What the proofs about a Run and a PaddedRun keep track of.
part of proved

// The horizon gets to a point by the end of the first round that began at or after it.
spec fn horizon_gains(horizon: Horizon, depth: Int, point: Int, early: Int) -> Bool {
  early
    <= if horizon.point >= point {
      2 * depth
    } else if horizon.round_start >= point {
      2 * depth - 1 - horizon.left_in_round
    } else {
      depth - 1 - horizon.left_in_round
    }
}

// Each late pass has left a charge of at least `least`, which no refund takes away.
spec fn are_paid_for(passes: Passes, charges: [Charge], reached: Int, least: Int) -> Bool {
  passes.late == 0
    or (passes.first_late < charges.size
      and charges[passes.first_late].from >= reached
      and passes.late <= charges[passes.first_late..].count(charge => charge.cost >= least))
}

proof fn passes_move_the_clock(passes: Passes, charges: [Charge], reached: Int, least: Int) {
  require least > 0 and are_paid_for(passes, charges, reached, least)
  claim passes.late == 0 or reading(charges) >= reached + passes.late * least

  reading_has_every_cost(charges)
  if passes.late > 0 { costs_add_up(charges[passes.first_late..], least) }
}

proof fn costs_add_up(charges: [Charge], least: Int) {
  claim charges.sum(charge => charge.cost) >= least * charges.count(charge => charge.cost >= least)
}

spec fn is_padded(charges: [Charge], exact: [Charge], padding: Int) -> Bool {
  charges.size == exact.size and every at, charge in charges {
    charge.cost == exact[at].cost + (if charge.is_estimate { padding } else { 0 })
      and charge.from <= max(reading(exact[..at]), exact[at].from)
  }
}

spec fn trails_enough(scheduler: Scheduler<Int>, id: ClientId, due: Int, cost: Int) -> Bool {
  horizon = scheduler.horizon(id)
  horizon.reach >= min(scheduler.tally(id).in_flight, scheduler.depth - 1)
    and if scheduler.queue(id).size > 0 and not scheduler.is_paused(id) {
      trails(horizon, scheduler.virtual_time, due, cost)
    }
}

// By the time that the horizon gets to any point, the client's items will have cost that much.
spec fn trails(horizon: Horizon, virtual_time: Int, due: Int, cost: Int) -> Bool {
  horizon.point <= due
    and horizon.round_start <= due + horizon.left_in_round * cost
    and virtual_time <= due + horizon.reach * cost
}

proof fn admission_keeps_trailing(
  horizon: Horizon,
  virtual_time: VirtualTime,
  in_flight: Size,
  depth: Depth,
  due: Int,
  cost: Int,
) {
  require cost >= 0 and trails(horizon, virtual_time, due, cost)
  claim trails(
    horizon.after_admission(virtual_time, in_flight, depth),
    virtual_time,
    due + cost,
    cost,
  )
}

proof fn padding_adds_up(charges: [Charge], exact: [Charge], padding: Int) {
  require padding >= 0 and is_padded(charges, exact, padding)
  claim reading(charges) <= reading(exact) + charges.count(charge => charge.is_estimate) * padding

  if charges.size > 0 {
    padding_adds_up(charges[..charges.size - 1], exact[..charges.size - 1], padding)
  }
}
