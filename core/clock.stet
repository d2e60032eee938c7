// One client's virtual clock.
//
// Each charge brings the clock up to some point, if it's behind that, and then adds a cost. After a
// refund, the clock reads what it would have if that charge had been right all along. Subtracting
// the refund would be simpler, but the estimate may have hidden that the client was idle or behind,
// and the refund would then pay for its later items.
part proofs/clock

import ./resources { VirtualTime }
import ./ring { Ring }

pub type Cost = VirtualTime where it >= 0

pub data Charge { from: Cost = 0, cost: Cost = 0, is_estimate: Bool = false }

// The effect of some charges in a row, which is to move a clock to max(clock + cost, finish).
data Span { cost: VirtualTime = 0, finish: VirtualTime = 0 }

// A charge that's still an estimate. Its span also covers the settled ones just before it.
data Pending { number: Size = 0, estimate: Cost = 0, span: Span = Span {}, onward: Span = Span {} }

pub type VirtualClock {
  // The virtual start of the client's next item.
  pub readonly start: VirtualTime = 0,

  // Charges are numbered by their positions here. Only proofs keep the whole list.
  pub readonly charges: ProofOnly<List<Charge>> = proof_only([]),
  next_number: Size = 0,

  // Oldest first, and then the settled charges that came after them all.
  pending: Ring<Pending> = Ring(),
  tail: Span = Span {},

  // Each of the first `summed` pending charges has an `onward`, which covers its own span and those
  // of the later ones among them. `unsummed` covers all that follows. So settling the oldest
  // doesn't have to go through the rest, however many are in flight.
  summed: Size = 0,
  unsummed: Span = Span {},
}
  claim @start == reading(@charges) and @next_number == @charges.size
  claim are_pending(@pending.items(), @charges)
  claim @tail.covers(@charges, boundary(@pending.items(), @pending.count), @charges.size)
  claim are_summed(@pending.items(), @charges, 0, @summed)
  claim @unsummed.covers(@charges, boundary(@pending.items(), @summed), @charges.size)

pub fn VirtualClock.new() -> VirtualClock {
  claim result.start == 0 and result.charges.size == 0

  VirtualClock {}
}

// Makes room for this many estimates to be pending at once.
pub fn VirtualClock.make_room(edit self, count: Size) {
  claim @start == old @start and @charges == old @charges

  @pending.make_room(count, Pending {})
}

// Adds a charge that will never be corrected.
pub fn VirtualClock.charge(edit self, from: Cost, cost: Cost) {
  claim @charges == old @charges + [Charge { from, cost }]
  claim @start == max(old @start, from) + cost

  span = Span { cost, finish: from + cost }
  @tail = @tail.then(span)
  @unsummed = @unsummed.then(span)
  @start = max(@start, from) + cost
  @charges = proof_only(@charges + [Charge { from, cost }])
  @next_number += 1
}

// Adds a charge that `settle` will correct, and returns its number. There has to be room for it.
pub fn VirtualClock.charge_estimate(edit self, from: Cost, estimate: Cost) -> Size {
  claim result == old @charges.size
  claim @charges == old @charges + [Charge { from, cost: estimate, is_estimate: true }]
  claim @start == max(old @start, from) + estimate

  number = @next_number
  span = Span { cost: estimate, finish: from + estimate }
  @pending.push(Pending { number, estimate, span: @tail.then(span) })
  @tail = Span {}
  @unsummed = @unsummed.then(span)
  @start = max(@start, from) + estimate
  @charges = proof_only(@charges + [Charge { from, cost: estimate, is_estimate: true }])
  @next_number += 1
  number
}

// Corrects an estimate. If it was too low, the rest is a new charge.
pub fn VirtualClock.settle(edit self, number: Size, estimate: Cost, cost: Cost) {
  claim is_settled(old @charges, @charges, number, estimate, cost)
  claim old @start - estimate + cost <= @start <= old @start + max(cost - estimate, 0)

  @lower(@position_of(number, estimate), min(estimate, cost))
  proof reading_after_refund(old @charges, number, min(estimate, cost))
  if cost > estimate { @charge(0, cost - estimate) }
}

// Settles the pending charge at this position, for no more than its estimate.
fn VirtualClock.lower(edit self, at: Size, cost: Cost) {
  proved require at < @pending.count and cost <= @pending.items()[at].estimate
  claim @charges == settled_at(old @charges, (old @pending).items()[at].number, cost)

  Pending { number, estimate, span: estimated, .. } = @pending.get(at)
  spec before = @pending.items()
  @charges = proof_only(settled_at(@charges, number, cost))
  proof spans_survive(old @charges, number, cost)
  span = Span { cost: estimated.cost - estimate + cost, finish: estimated.finish - estimate + cost }
  prove span.covers(@charges, boundary(before, at), number + 1)
  @pending.remove(at)
  if at < @pending.count {
    next = @pending.get(at)
    proof spans_join(@charges, boundary(before, at), number + 1, next.number + 1)
    @pending.set(at, Pending { ..next, span: span.then(next.span) })
  } else {
    proof spans_join(@charges, boundary(before, at), number + 1, @charges.size)
    @tail = span.then(@tail)
  }

  prove every other in 0..=@pending.count {
    boundary(@pending.items(), other)
      == boundary(before, if other <= at { other } else { other + 1 })
  }

  prove are_pending(@pending.items(), @charges)
  prove @tail.covers(@charges, boundary(@pending.items(), @pending.count), @charges.size)

  // Only the sums that begin at or before it have changed, unless it reached beyond them.
  var stale = at + 1
  if stale < @summed {
    @summed -= 1
  } else {
    @summed = @pending.count
    @unsummed = @tail
    stale = @summed
  }

  prove @unsummed.covers(@charges, boundary(@pending.items(), @summed), @charges.size)
  onward = sum_onward(edit @pending, stale, @summed, @charges)
  proof spans_join(@charges, 0, boundary(@pending.items(), @summed), @charges.size)
  @start = onward.then(@unsummed).finish
}

// Works out the first `stale` of the `onward`s, and returns the span of all that are summed.
fn sum_onward(
  edit pending: Ring<Pending>,
  stale: Size,
  summed: Size,
  charges: ProofOnly<List<Charge>>,
) -> Span {
  proved require are_pending(pending.items(), charges)
    and are_summed(pending.items(), charges, stale, summed)
  claim are_pending(pending.items(), charges) and are_summed(pending.items(), charges, 0, summed)
  claim same_but_onward(pending.items(), (old pending).items())
  claim result.covers(charges, 0, boundary(pending.items(), summed))

  var onward = if stale < summed { pending.get(stale).onward } else { Span {} }
  for at in reverse 0..stale {
    invariant same_but_onward(pending.items(), (old pending).items())
    invariant are_summed(pending.items(), charges, at, summed)
    invariant onward.covers(
      charges,
      boundary(pending.items(), at),
      boundary(pending.items(), summed),
    )

    entry = pending.get(at)
    proof spans_join(
      charges,
      boundary(pending.items(), at),
      entry.number + 1,
      boundary(pending.items(), summed),
    )
    onward = entry.span.then(onward)
    pending.set(at, Pending { ..entry, onward })
  }

  onward
}

fn VirtualClock.position_of(self, number: Size, estimate: Cost) -> Size {
  claim @pending.items().get(result) is some(found)
    and found.number == number
    and found.estimate == estimate

  // It's usually the oldest, so that's tried before the rest are halved.
  var low = 0, high = @pending.count, at = 0
  while low < high {
    entry = @pending.get(at)
    if entry.number == number and entry.estimate == estimate { return at }
    if entry.number < number { low = at + 1 } else { high = at }
    at = (low + high) / 2
  }

  panic("a ticket goes back to the scheduler that issued it")
}

fn Span.then(self, later: Span) -> Span {
  Span { cost: @cost + later.cost, finish: max(@finish + later.cost, later.finish) }
}

// What a clock reads after these charges.
pub spec fn reading(charges: [Charge]) -> Int {
  claim result >= total_cost(charges)

  last = charges.last() else return 0
  max(reading(charges[..charges.size - 1]), last.from) + last.cost
}

// A refund lowers the charge where it stands, and an underestimate is added at the end.
pub spec fn is_settled(
  before: [Charge],
  after: [Charge],
  number: Size,
  estimate: Cost,
  cost: Cost,
) -> Bool {
  number < before.size
    and before[number].is_estimate
    and before[number].cost == estimate
    and after
      == settled_at(before, number, min(estimate, cost))
        + if cost > estimate { [Charge { cost: cost - estimate }] } else { [] }
}

spec fn settled_at(charges: [Charge], number: Size, cost: Cost) -> [Charge] {
  charges.with_item_at(number, Charge { from: charges[number].from, cost })
}
