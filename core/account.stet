// One client's virtual clock and recorded use. An item is charged its estimate when it's admitted,
// and the charge is corrected when it completes.
import ./clock { Charge, VirtualClock, is_settled }
import ./resources { Demand, Prices, Units, Usage, VirtualTime, Weights }

pub type Account {
  pub readonly prices: Prices,
  pub readonly clock: VirtualClock,

  // What its completed items consumed, plus the estimates of those in flight.
  pub readonly used: Usage = Usage {},
}

pub fn Account.new(weights: Weights, units: Units = Units {}) -> Account {
  claim result.prices == Prices(weights, units) and result.used == Usage {}
  claim result.clock.start == 0 and result.clock.charges.size == 0

  Account { prices: Prices(weights, units), clock: VirtualClock() }
}

// Makes room for this many items to be in flight.
pub fn Account.make_room(edit self, count: Size) {
  claim @clock.start == old @clock.start and @clock.charges == old @clock.charges
  claim @used == old @used and @prices == old @prices

  @clock.make_room(count)
}

// Gives back that room. Nothing may be in flight.
pub fn Account.free_room(edit self) {
  claim @clock.start == old @clock.start and @clock.charges == old @clock.charges
  claim @used == old @used and @prices == old @prices

  @clock.free_room()
}

// Brings a client that was idle or paused up to the present. It keeps a debt, but no credit.
pub fn Account.wake(edit self, virtual_time: VirtualTime) {
  claim @clock.start == max(old @clock.start, virtual_time)
  claim @clock.charges == old @clock.charges + [Charge { from: virtual_time }]
  claim @used == old @used and @prices == old @prices

  @clock.charge(virtual_time, cost: 0)
}

// Charges for an item that's being admitted, and returns the index to give to `correct`.
//
// Only a refund can leave a client behind its `horizon`, and it then gives up the difference. If it
// could keep it, it could overestimate for an hour and then have the machine to itself.
pub fn Account.charge(edit self, estimate: Demand, horizon: VirtualTime) -> Size {
  claim @is_charged(old self, result, estimate, horizon)

  @used.processor += estimate.processor
  @used.disk += estimate.disk
  @used.graphics += estimate.graphics
  @clock.charge_estimate(horizon, @prices.cost_of(estimate))
}

// Replaces an item's estimate with what it consumed, which may lean on a different resource.
pub fn Account.correct(edit self, charge_index: Size, estimate: Demand, actual: Demand) {
  claim @is_corrected(old self, charge_index, estimate, actual)

  @clock.settle(charge_index, @prices.cost_of(estimate), @prices.cost_of(actual))
  @used.processor += actual.processor - estimate.processor
  @used.disk += actual.disk - estimate.disk
  @used.graphics += actual.graphics - estimate.graphics
}

pub spec fn Account.is_charged(
  self,
  before: Account,
  charge_index: Size,
  estimate: Demand,
  horizon: VirtualTime,
) -> Bool {
  cost = before.prices.cost_of(estimate)
  horizon >= 0
    and @clock.start == max(before.clock.start, horizon) + cost
    and charge_index == before.clock.charges.size
    and @clock.charges == before.clock.charges + [Charge { from: horizon, cost, is_estimate: true }]
    and is_adjusted(before.used, @used, estimate, Demand {})
    and @prices == before.prices
}

// An underestimate is paid for in full, and a refund is at most what was overestimated.
pub spec fn Account.is_corrected(
  self,
  before: Account,
  charge_index: Size,
  estimate: Demand,
  actual: Demand,
) -> Bool {
  (charged, cost) = (before.prices.cost_of(estimate), before.prices.cost_of(actual))
  cost - charged <= @clock.start - before.clock.start <= max(cost - charged, 0)
    and is_settled(before.clock.charges, @clock.charges, charge_index, charged, cost)
    and is_adjusted(before.used, @used, actual, estimate)
    and @prices == before.prices
}

spec fn is_adjusted(before: Usage, after: Usage, added: Demand, removed: Demand) -> Bool {
  after.processor == before.processor + added.processor - removed.processor
    and after.disk == before.disk + added.disk - removed.disk
    and after.graphics == before.graphics + added.graphics - removed.graphics
}
