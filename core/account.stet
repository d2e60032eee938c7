// One client's virtual clock and recorded use. An item is charged its estimate when it's admitted,
// and the charge is corrected when it completes.
import ./resources { Demand, Prices, Usage, VirtualTime, Weights }

pub type Account {
  pub readonly prices: Prices,

  // The virtual start of the client's next item.
  pub readonly start: VirtualTime = 0,

  // The virtual time at which the client last went from having nothing waiting to having something.
  pub readonly woke_at: VirtualTime = 0,

  // How far its completed items have really taken it. That's `floor_base`, which is a horizon that
  // it fell behind, plus the cost of those that were admitted at that horizon or a later one.
  pub readonly floor: VirtualTime = 0,
  pub readonly floor_base: VirtualTime = 0,

  // What its completed items consumed, plus the estimates of those in flight.
  pub readonly used: Usage = Usage {},
}
  // No refund takes a client back into the time that it spent idle.
  claim @start >= @woke_at
  // Nor into the time that it has really used.
  claim @start >= @floor >= @floor_base >= 0

pub fn Account.new(weights: Weights) -> Account {
  claim result.prices == Prices(weights) and result.start == 0 and result.used == Usage {}

  Account { prices: Prices(weights) }
}

// Brings a client that had nothing waiting up to the present. It keeps a debt, but no credit.
pub fn Account.wake(edit self, virtual_time: VirtualTime) {
  claim @start == max(old @start, virtual_time) and @woke_at == virtual_time
  claim @used == old @used and @prices == old @prices
  claim @keeps_floor(old self)

  @start = max(@start, virtual_time)
  @woke_at = virtual_time
}

// Charges for an item that's being admitted.
//
// `horizon` trails the virtual time by about the work that's in flight. Only a refund can leave a
// client behind it, and the client then gives up the difference. If it could keep it, it could
// overestimate for an hour and then have the machine to itself.
pub fn Account.charge(edit self, estimate: Demand, horizon: VirtualTime) {
  claim @start == max(old @start, horizon) + @prices.charge(estimate)
  claim is_adjusted(old @used, @used, estimate, Demand {})
  claim @woke_at == old @woke_at and @prices == old @prices
  claim @keeps_floor(old self)

  @start = max(@start, horizon) + @prices.charge(estimate)
  @used.processor += estimate.processor
  @used.disk += estimate.disk
  @used.graphics += estimate.graphics
}

// Replaces an item's estimate with what it consumed, which may lean on a different resource.
//
// `horizon` is the one that the item was admitted at. `charge` can't tell that a client is behind
// it while overestimates are in flight, so without the floor, each refund could pay for the next
// estimate, and the clock would never move on.
pub fn Account.correct(edit self, estimate: Demand, actual: Demand, horizon: VirtualTime) {
  spec corrected = old @start - (old @prices).charge(estimate) + (old @prices).charge(actual)

  claim @start == max(corrected, max(@woke_at, @floor))
  claim @raises_floor(old self, horizon, @prices.charge(actual))
  claim is_adjusted(old @used, @used, actual, estimate)
  claim @woke_at == old @woke_at and @prices == old @prices

  cost = @prices.charge(actual)
  if horizon > @floor { @floor_base = horizon }
  if horizon >= @floor_base { @floor = max(@floor, horizon) + cost }
  @start = max(@start + (cost - @prices.charge(estimate)), max(@woke_at, @floor))
  @used.processor += actual.processor - estimate.processor
  @used.disk += actual.disk - estimate.disk
  @used.graphics += actual.graphics - estimate.graphics
}

pub spec fn is_adjusted(before: Usage, after: Usage, added: Demand, removed: Demand) -> Bool {
  after.processor == before.processor + added.processor - removed.processor
    and after.disk == before.disk + added.disk - removed.disk
    and after.graphics == before.graphics + added.graphics - removed.graphics
}

pub spec fn Account.keeps_floor(self, before: Account) -> Bool {
  @floor == before.floor and @floor_base == before.floor_base
}

// An item that was admitted before the base isn't counted, since the base may already include it.
pub spec fn Account.raises_floor(self, before: Account, horizon: Int, cost: Int) -> Bool {
  if horizon > before.floor {
    @floor_base == horizon and @floor == horizon + cost
  } else if horizon >= before.floor_base {
    @floor_base == before.floor_base and @floor == before.floor + cost
  } else {
    @keeps_floor(before)
  }
}
