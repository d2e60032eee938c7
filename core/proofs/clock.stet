// Why a clock's spans add up to the reading of all its charges.
part of clock

spec fn total_cost(charges: [Charge]) -> Int {
  claim result >= 0

  charges.sum(charge => charge.cost)
}

spec fn Span.covers(self, charges: [Charge], from: Int, to: Int) -> Bool {
  0 <= from <= to <= charges.size
    and @cost == total_cost(charges[from..to])
    and @finish == reading(charges[from..to])
}

// Where the span of the pending charge at this position begins.
spec fn boundary(pending: [Pending], at: Int) -> Int {
  if 0 < at <= pending.size { pending[at - 1].number + 1 } else { 0 }
}

spec fn are_pending(pending: [Pending], charges: [Charge]) -> Bool {
  (every at, entry in pending {
    entry.number < charges.size
      and charges[entry.number].is_estimate
      and charges[entry.number].cost == entry.estimate
      and boundary(pending, at) <= entry.number
      and entry.span.covers(charges, boundary(pending, at), entry.number + 1)
  })
    and every later in 0..pending.size {
      every earlier in 0..later { pending[earlier].number < pending[later].number }
    }
}

spec fn are_summed(pending: [Pending], charges: [Charge], from: Int, summed: Int) -> Bool {
  0 <= from <= summed <= pending.size and every at in from..summed {
    pending[at].onward.covers(charges, boundary(pending, at), boundary(pending, summed))
  }
}

proof fn spans_join(charges: [Charge], from: Int, middle: Int, to: Int) {
  require 0 <= from <= middle <= to <= charges.size
  claim total_cost(charges[from..to])
    == total_cost(charges[from..middle]) + total_cost(charges[middle..to])
  claim reading(charges[from..to]) == max(
    reading(charges[from..middle]) + total_cost(charges[middle..to]),
    reading(charges[middle..to]),
  )
}

spec fn same_but_onward(after: [Pending], before: [Pending]) -> Bool {
  after.size == before.size
    and every at, entry in after { entry == Pending { ..before[at], onward: entry.onward } }
}

// A refund leaves alone the spans that don't have its charge, and lowers those that end with it.
proof fn spans_survive(charges: [Charge], number: Size, cost: Cost) {
  require number < charges.size

  spec after = settled_at(charges, number, cost)
  spec refund = charges[number].cost - cost

  claim every from in 0..=charges.size {
    every to in from..=charges.size {
      (from <= number < to) or after[from..to] == charges[from..to]
    }
  }

  claim every from in 0..=number {
    total_cost(after[from..number + 1]) == total_cost(charges[from..number + 1]) - refund
      and reading(after[from..number + 1]) == reading(charges[from..number + 1]) - refund
  }
}

proof fn reading_after_refund(charges: [Charge], number: Size, cost: Cost) {
  require number < charges.size and cost <= charges[number].cost
  claim 0
    <= reading(charges) - reading(settled_at(charges, number, cost))
    <= charges[number].cost - cost
}

pub proof fn reading_has_every_cost(charges: [Charge]) {
  claim every at, charge in charges {
    reading(charges) >= charge.from + charges[at..].sum(later => later.cost)
  }

  if charges.size > 0 { reading_has_every_cost(charges[..charges.size - 1]) }
}
