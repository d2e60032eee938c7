// One client's virtual clock.
//
// Each charge brings the clock up to some point, if it's behind that, and then adds a cost. After a
// refund, the clock reads what it would have if that charge had been right all along. Subtracting
// the refund would be simpler, but the estimate may have hidden that the client was idle or behind,
// and the refund would then pay for its later items.
//
// So the reading is kept in pieces, which add up to it: a stack of layers, one for each estimate,
// and a `top`. A piece's place says which refunds can take it. A refund drains its own layer and
// then those below, so it never gets what's in a later layer or the top. For example:
//
//                                  A's layer   B's layer   top   reading
//   A is estimated at 100                100                 0       100
//   B is estimated at 30                 100          30     0       130
//   The client comes back at 50           80           0    50       130
//   B consumed 10, and is due 20          60           0    50       110
//   A consumed 10, and is due 90           0           0    50        50
//
// Coming back doesn't move this clock, which is already past 50. But from then on no refund may
// take it below 50, so that much moves to the top. B's refund finds its own layer empty, and comes
// out of A's. A's refund finds only 60. With exact estimates the client would have been idle from
// 20 to 50, so the other 30 stay lost.
part proofs/clock

import ./layers { Cost, Layer, are_linked, drain, total }
import ./resources { VirtualTime }

pub data Charge { from: Cost = 0, cost: Cost = 0, is_estimate: Bool = false }

pub type VirtualClock {
  // The virtual start of the client's next item.
  pub readonly start: VirtualTime = 0,

  // A charge is known by its index here. Only proofs keep the whole list.
  pub readonly charges: ProofOnly<List<Charge>> = proof_only([]),
  next_charge_index: Size = 0,

  // The first `count` are in use, oldest first, and the rest are room. Each also covers the settled
  // charges just before its own, and `top` covers those that came after them all.
  layers: List<Layer> = [],
  count: Size = 0,
  top: Cost = 0,

  // How many of those in use are settled, and the position after the one that was settled last.
  settled: Size = 0,
  likely_next: Size = 0,
}
  claim @start == reading(@charges) and @next_charge_index == @charges.size
  claim @count <= @layers.size and are_linked(@layers[..@count])
  claim are_stacked(@layers[..@count], @charges)
  claim @top == reading(@charges[boundary(@layers, @count)..])

pub fn VirtualClock.new() -> VirtualClock {
  claim result.start == 0 and result.charges.size == 0

  VirtualClock {}
}

// Makes room for this many estimates to be pending at once.
pub fn VirtualClock.make_room(edit self, count: Size) {
  claim @start == old @start and @charges == old @charges

  // Up to half of the layers can be settled ones that haven't been packed yet.
  @layers.grow_to(2 * count, Layer {})
}

// Gives back all the room. No estimate may be pending.
pub fn VirtualClock.free_room(edit self) {
  require @count == 0
  claim @start == old @start and @charges == old @charges

  @layers = []
}

// Adds a charge that will never be corrected.
pub fn VirtualClock.charge(edit self, from: Cost, cost: Cost) {
  claim @charges == old @charges + [Charge { from, cost }]
  claim @start == max(old @start, from) + cost

  @add(Charge { from, cost })
}

// Adds a charge that `settle` will correct, and returns its index. There has to be room for it.
pub fn VirtualClock.charge_estimate(edit self, from: Cost, estimate: Cost) -> Size {
  claim result == old @charges.size
  claim @charges == old @charges + [Charge { from, cost: estimate, is_estimate: true }]
  claim @start == max(old @start, from) + estimate

  charge_index = @next_charge_index
  @add(Charge { from, cost: estimate, is_estimate: true })
  @layers[@count] = Layer { charge_index, estimate, amount: @top, empty_from: @count }
  @count += 1
  @top = 0
  charge_index
}

// Corrects an estimate. If it was too low, the rest is a new charge.
pub fn VirtualClock.settle(edit self, charge_index: Size, estimate: Cost, cost: Cost) {
  claim is_settled(old @charges, @charges, charge_index, estimate, cost)
  claim old @start - estimate + cost <= @start <= old @start + max(cost - estimate, 0)

  at = @position_of(charge_index, estimate)
  @layers[at].estimate = none
  proof layers_add_up(@layers[..at + 1], @charges)
  proof readings_after_refund(@charges, charge_index, min(estimate, cost))
  @charges = proof_only(settled_at(@charges, charge_index, min(estimate, cost)))
  if cost < estimate { @start -= drain(edit @layers[..at + 1], estimate - cost) }
  if cost > estimate { @charge(0, cost - estimate) }
  @settled += 1
  @likely_next = at + 1
  if 2 * @settled > @count { @pack() }
}

// After this charge, no refund of an earlier one may take the clock below `charge.from`. So the
// top, which those refunds can't reach, is raised to that. The layers are drained by as much as it
// rises, or the same time would be counted twice. If they run out, the clock was behind, and moves
// up.
fn VirtualClock.add(edit self, charge: Charge) {
  claim @charges == old @charges + [charge] and @start == max(old @start, charge.from) + charge.cost
  claim @count == old @count

  proof layers_add_up(@layers[..@count], @charges)
  proof readings_after_charge(@charges, charge)
  if charge.from > @top { _ = drain(edit @layers[..@count], charge.from - @top) }
  @top = max(@top, charge.from) + charge.cost
  @start = max(@start, charge.from) + charge.cost
  @charges = proof_only(@charges + [charge])
  @next_charge_index += 1
}

// Merges each settled layer into the one above it.
fn VirtualClock.pack(edit self) {
  claim @start == old @start and @charges == old @charges

  var kept: Size = 0, amount: Cost = 0
  spec before = @layers
  for at in 0..@count {
    invariant kept <= at and @layers.size == before.size and @layers[at..] == before[at..]
    invariant are_stacked(@layers[..kept], @charges) and are_linked(@layers[..kept])
    invariant boundary(@layers, kept) <= boundary(before, at)
    invariant amount
      == reading(@charges[boundary(@layers, kept)..]) - reading(@charges[boundary(before, at)..])

    layer = @layers[at]
    amount += layer.amount
    if layer.estimate is not none {
      @layers[kept] = Layer { ..layer, amount, empty_from: kept }
      kept += 1
      amount = 0
    }
  }

  @count = kept
  @settled = 0
  @likely_next = 0
  @top += amount
}

// Returns where a pending estimate's layer is.
fn VirtualClock.position_of(self, charge_index: Size, estimate: Cost) -> Size {
  claim result < @count and @layers[result].charge_index == charge_index
  claim @layers[result].estimate == estimate

  // Items usually complete in order, so a guess saves most searches.
  guess = if @likely_next < @count { @likely_next } else { 0 }
  layers = @layers[..@count]
  at = if layers.get(guess)?.charge_index == charge_index {
    guess
  } else {
    layers.partition_point(layer => layer.charge_index < charge_index)
  }

  if layers.get(at) is some(layer)
      and layer.charge_index == charge_index
      and layer.estimate == estimate {
    return at
  }

  panic("a ticket goes back to the scheduler that issued it")
}

// What a clock reads after these charges.
pub spec fn reading(charges: [Charge]) -> Int {
  claim result >= total_cost(charges)

  last = charges.last() else return 0
  max(reading(charges[..charges.size - 1]), last.from) + last.cost
}

// A refund lowers the charge where it stands, and an underestimate is added at the end.
pub spec fn is_settled(
  before: [Charge],
  after: [Charge],
  charge_index: Size,
  estimate: Cost,
  cost: Cost,
) -> Bool {
  charge_index < before.size
    and before[charge_index].is_estimate
    and before[charge_index].cost == estimate
    and after
      == settled_at(before, charge_index, min(estimate, cost))
        + if cost > estimate { [Charge { cost: cost - estimate }] } else { [] }
}

spec fn settled_at(charges: [Charge], charge_index: Size, cost: Cost) -> [Charge] {
  charges.with_item_at(charge_index, Charge { from: charges[charge_index].from, cost })
}
