// The three resources, amounts of them, and what an amount costs in virtual time.

// In the order that an item passes through them.
pub type Resource = processor | disk | graphics

// A length of time, in whatever unit the caller's clock counts.
pub type Ticks = Size

// A reading of the caller's clock, in ticks.
pub type Time = Int where it >= 0

// The ticks that one item needs of each resource, or that it consumed.
pub data Demand { processor: Ticks = 0, disk: Ticks = 0, graphics: Ticks = 0 }

pub fn Demand.of(self, resource: Resource) -> Ticks {
  match resource {
    :processor => @processor
    :disk => @disk
    :graphics => @graphics
  }
}

// The resources that an item doesn't visit. Every item visits the processor.
pub data Skips { disk: Bool = false, graphics: Bool = false }

pub fn Skips.has(self, resource: Resource) -> Bool {
  match resource {
    :processor => false
    :disk => @disk
    :graphics => @graphics
  }
}

// The ticks of any number of items, whose sum may not fit in an Int.
pub data Usage { processor: i128 = 0, disk: i128 = 0, graphics: i128 = 0 }

// The limit keeps the rounding of a price below two parts in a million, on a single unit.
pub type Weight = Int where 1 <= it <= 1 << 20

// A client's entitlement to each resource. With twice the weight, a tick costs it half as much.
pub data Weights { processor: Weight = 1, disk: Weight = 1, graphics: Weight = 1 }

pub fn Weights.all(weight: Weight) -> Weights {
  Weights { processor: weight, disk: weight, graphics: weight }
}

pub type UnitCount = Int where 1 <= it <= 1024

// How many processors, disks and graphics engines a server has.
pub data Units { processor: UnitCount = 1, disk: UnitCount = 1, graphics: UnitCount = 1 }

pub fn Units.of(self, resource: Resource) -> UnitCount {
  match resource {
    :processor => @processor
    :disk => @disk
    :graphics => @graphics
  }
}

// The most items that may be in flight, which means admitted and not yet completed.
pub type Depth = Int where it >= 1

// It's wide enough to count 2^87 ticks, so a clock never has to wrap or be reset.
pub type VirtualTime = i128

// What one tick of a single unit costs at a weight of 1. Every number up to 16 divides it, and so
// does every power of two up to 2^24.
pub const virtual_tick = 720_720 << 20

type Price = Int where 1 <= it <= virtual_tick

// What a tick of each resource costs a client. Dividing once, here, keeps division out of dispatch.
pub data Prices { processor: Price, disk: Price, graphics: Price }

// A tick on one of 16 processors is a sixteenth of the server's processing, and is priced so.
pub fn Prices.new(weights: Weights, units: Units = Units {}) -> Prices {
  claim result.processor == virtual_tick / (weights.processor * units.processor)
  claim result.disk == virtual_tick / (weights.disk * units.disk)
  claim result.graphics == virtual_tick / (weights.graphics * units.graphics)

  Prices {
    processor: virtual_tick / (weights.processor * units.processor),
    disk: virtual_tick / (weights.disk * units.disk),
    graphics: virtual_tick / (weights.graphics * units.graphics),
  }
}

// Returns the largest weighted demand. A demand of nothing costs as much as the cheapest tick, or
// any number of them could go ahead of a waiting client.
pub fn Prices.cost_of(self, demand: Demand) -> VirtualTime {
  spec costs = [demand.processor * @processor, demand.disk * @disk, demand.graphics * @graphics]

  claim if demand == Demand {} {
    result == min(@processor, min(@disk, @graphics))
  } else {
    costs.has(result) and every cost in costs { cost <= result }
  }

  // No item is free.
  claim result > 0

  if demand == Demand {} { return min(@processor, min(@disk, @graphics)) }
  processor = i128(demand.processor) * @processor
  disk = i128(demand.disk) * @disk
  graphics = i128(demand.graphics) * @graphics
  max(processor, max(disk, graphics))
}

// Returns the resource with the largest weighted use, or the earliest of those that tie.
pub fn Prices.bottleneck(self, used: Usage) -> Resource? {
  claim (result is none) == (used == Usage {})
  claim if result is some(bottleneck) {
    every other: Resource {
      @weighted_use(used, other) <= @weighted_use(used, bottleneck)
    }
  }

  if used == Usage {} { return none }
  processor = used.processor * @processor
  disk = used.disk * @disk
  graphics = used.graphics * @graphics
  if processor >= max(disk, graphics) {
    :processor
  } else if disk >= graphics {
    :disk
  } else {
    :graphics
  }
}

pub spec fn Prices.weighted_use(self, used: Usage, resource: Resource) -> Int {
  match resource {
    :processor => used.processor * @processor
    :disk => used.disk * @disk
    :graphics => used.graphics * @graphics
  }
}

pub spec fn Usage.of(self, resource: Resource) -> Int {
  match resource {
    :processor => @processor
    :disk => @disk
    :graphics => @graphics
  }
}
