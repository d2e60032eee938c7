const even = Prices(Weights {})

test "an item is charged for its largest demand alone" {
  expect even.cost_of(Demand { processor: 9, disk: 2, graphics: 4 }) == 9 * virtual_tick
  expect even.cost_of(Demand { processor: 1, disk: 7, graphics: 7 }) == 7 * virtual_tick
  expect even.cost_of(Demand { graphics: 3 }) == 3 * virtual_tick
}

test "a demand of nothing costs one tick of the resource with the greatest weight" (
  weights: Weights,
) {
  prices = Prices(weights)
  one_tick = if weights.processor >= max(weights.disk, weights.graphics) {
    Demand { processor: 1 }
  } else if weights.disk >= weights.graphics {
    Demand { disk: 1 }
  } else {
    Demand { graphics: 1 }
  }

  expect prices.cost_of(Demand {}) == prices.cost_of(one_tick)
  expect even.cost_of(Demand {}) == virtual_tick
}

test "a weight can change which demand is the largest" {
  prices = Prices(Weights { disk: 4 })
  expect prices.cost_of(Demand { processor: 3, disk: 8 }) == 3 * virtual_tick
  expect prices.cost_of(Demand { processor: 3, disk: 16 }) == 4 * virtual_tick
  expect prices.bottleneck(Usage { processor: 3, disk: 8 }) == :processor
  expect prices.bottleneck(Usage { processor: 3, disk: 16 }) == :disk
}

test "small weights divide exactly" {
  weight = each(1..17)
  expect Prices(Weights.all(weight)).cost_of(Demand { disk: weight }) == virtual_tick
}

test "no weight is off by two parts in a million" (weight: Weight) {
  error = virtual_tick - Prices(Weights.all(weight)).cost_of(Demand { disk: weight })
  expect 0 <= error * 500_000 < virtual_tick
}

test "units count as weight does" {
  prices = Prices(Weights { disk: 3 }, Units { processor: 16, disk: 2, graphics: 5 })
  demand = each(Demand { processor: 16 }, Demand { disk: 6 }, Demand { graphics: 5 })
  expect prices.cost_of(demand) == virtual_tick
  expect prices.cost_of(Demand {}) == virtual_tick / 16
  expect prices.bottleneck(Usage { processor: 31, disk: 12, graphics: 9 }) == :disk
}

fn expect_close_price(weight: Weight, count: UnitCount) {
  prices = Prices(Weights.all(weight), Units { disk: count })
  error = virtual_tick - prices.cost_of(Demand { disk: weight * count })
  expect 0 <= error * (if weight * count <= 1 << 20 { 500_000 } else { 700 }) < virtual_tick
}

test "rounding is coarser only past 2^20, and never by a part in 700" (
  weight: Weight,
  count: UnitCount,
) {
  expect_close_price(weight, count)
}

test "the greatest weights on the most units are off by less than a part in 700" {
  for weight in 1_040_000..=1 << 20 { expect_close_price(weight, 1024) }
}

test "the largest demand can be charged" {
  expect even.cost_of(Demand { graphics: 1 << 56 }) == i128(1 << 56) * virtual_tick
}

test "a tie for the bottleneck goes to the earlier resource, and no use has none" {
  expect even.bottleneck(Usage { processor: 5, disk: 5, graphics: 5 }) == :processor
  expect even.bottleneck(Usage { processor: 4, disk: 5, graphics: 5 }) == :disk
  expect even.bottleneck(Usage { processor: 4, disk: 4, graphics: 5 }) == :graphics
  expect even.bottleneck(Usage {}) is none
}
