// One client's virtual clock.
//
// Each charge brings the clock up to some point, if it's behind that, and then adds a cost. After a
// refund, the clock reads what it would have if that charge had been right all along. Subtracting
// the refund would be simpler, but the estimate may have hidden that the client was idle or behind,
// and the refund would then pay for its later items.
import ./resources { VirtualTime }
import ./ring { Ring }

pub type Cost = VirtualTime where it >= 0

pub data Charge { from: Cost = 0, cost: Cost = 0, is_estimate: Bool = false }

// The effect of some charges in a row, which is to move a clock to max(clock + cost, finish).
data Span { cost: VirtualTime = 0, finish: VirtualTime = 0 }

// A charge that's still an estimate. Its span also covers the settled ones just before it.
data Pending { number: Size = 0, estimate: Cost = 0, span: Span = Span {}, onward: Span = Span {} }

pub type VirtualClock {
  // The virtual start of the client's next item.
  pub readonly start: VirtualTime = 0,

  // Charges are numbered by their positions here. Only proofs keep the whole list.
  pub readonly charges: ProofOnly<List<Charge>> = proof_only([]),
  next_number: Size = 0,

  // Oldest first, and then the settled charges that came after them all.
  pending: Ring<Pending> = Ring(),
  tail: Span = Span {},

  // Each of the first `summed` pending charges has an `onward`, which covers its own span and those
  // of the later ones among them. `unsummed` covers all that follows. So settling the oldest
  // doesn't have to go through the rest, however many are in flight.
  summed: Size = 0,
  unsummed: Span = Span {},
}
  claim @start == reading(@charges)

pub fn VirtualClock.new() -> VirtualClock {
  claim result.start == 0 and result.charges.size == 0

  VirtualClock {}
}

// Makes room for this many estimates to be pending at once.
pub fn VirtualClock.make_room(edit self, count: Size) {
  claim @start == old @start and @charges == old @charges

  @pending.make_room(count, Pending {})
}

// Adds a charge that will never be corrected.
pub fn VirtualClock.charge(edit self, from: Cost, cost: Cost) {
  claim @charges == old @charges + [Charge { from, cost }]
  claim @start == max(old @start, from) + cost

  span = Span { cost, finish: from + cost }
  @tail = @tail.then(span)
  @unsummed = @unsummed.then(span)
  @start = max(@start, from) + cost
  @charges = proof_only(@charges + [Charge { from, cost }])
  @next_number += 1
}

// Adds a charge that `settle` will correct, and returns its number. There has to be room for it.
pub fn VirtualClock.charge_estimate(edit self, from: Cost, estimate: Cost) -> Size {
  claim result == old @charges.size
  claim @charges == old @charges + [Charge { from, cost: estimate, is_estimate: true }]
  claim @start == max(old @start, from) + estimate

  number = @next_number
  span = Span { cost: estimate, finish: from + estimate }
  @pending.push(Pending { number, estimate, span: @tail.then(span) })
  @tail = Span {}
  @unsummed = @unsummed.then(span)
  @start = max(@start, from) + estimate
  @charges = proof_only(@charges + [Charge { from, cost: estimate, is_estimate: true }])
  @next_number += 1
  number
}

// Corrects an estimate. If it was too low, the rest is a new charge.
pub fn VirtualClock.settle(edit self, number: Size, estimate: Cost, cost: Cost) {
  claim is_settled(old @charges, @charges, number, estimate, cost)
  claim old @start - estimate + cost <= @start <= old @start + max(cost - estimate, 0)

  at = @position_of(number, estimate)
  refund = max(estimate - cost, 0)
  estimated = @pending.get(at).span
  span = Span { cost: estimated.cost - refund, finish: estimated.finish - refund }
  @pending.remove(at)
  if at < @pending.count {
    next = @pending.get(at)
    @pending.set(at, Pending { ..next, span: span.then(next.span) })
  } else {
    @tail = span.then(@tail)
  }

  // Only the sums that begin at or before it have changed, unless it reached beyond them.
  var stale = at + 1
  if stale < @summed {
    @summed -= 1
  } else {
    @summed = @pending.count
    @unsummed = @tail
    stale = @summed
  }

  var onward = if stale < @summed { @pending.get(stale).onward } else { Span {} }
  for earlier in reverse 0..stale {
    entry = @pending.get(earlier)
    onward = entry.span.then(onward)
    @pending.set(earlier, Pending { ..entry, onward })
  }

  @start = onward.then(@unsummed).finish
  @charges = proof_only(
    @charges.with_item_at(number, Charge { from: @charges[number].from, cost: min(estimate, cost) })
  )
  if cost > estimate { @charge(0, cost - estimate) }
}

fn VirtualClock.position_of(self, number: Size, estimate: Cost) -> Size {
  for at in 0..@pending.count {
    if @pending.get(at).number == number and @pending.get(at).estimate == estimate { return at }
  }

  panic("a ticket goes back to the scheduler that issued it")
}

fn Span.then(self, later: Span) -> Span {
  Span { cost: @cost + later.cost, finish: max(@finish + later.cost, later.finish) }
}

// What a clock reads after these charges.
pub spec fn reading(charges: [Charge]) -> Int {
  last = charges.last() else return 0
  max(reading(charges[..charges.size - 1]), last.from) + last.cost
}

pub spec fn is_settled(
  before: [Charge],
  after: [Charge],
  number: Size,
  estimate: Cost,
  cost: Cost,
) -> Bool {
  number < before.size
    and before[number].is_estimate
    and before[number].cost == estimate
    and after
      == before.with_item_at(number, Charge {
        from: before[number].from,
        cost: min(estimate, cost),
      }) + if cost > estimate { [Charge { cost: cost - estimate }] } else { [] }
}
