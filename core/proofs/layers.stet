// Why a drain's jumps miss nothing.
part of layers

pub spec fn total(layers: [Layer]) -> Int { layers.sum(layer => layer.amount) }

pub spec fn are_linked(layers: [Layer]) -> Bool {
  every at, layer in layers {
    layer.empty_from <= at and every below in layer.empty_from..at { layers[below].amount == 0 }
  }
}

// Each layer keeps what's left of it once those above have given all that they can.
spec fn is_drained(after: [Layer], before: [Layer], amount: Int) -> Bool {
  after.size == before.size and every at, layer in after {
    layer.charge_index == before[at].charge_index
      and layer.estimate == before[at].estimate
      and layer.amount == min(before[at].amount, max(total(before[at..]) - amount, 0))
  }
}

proof fn totals_around(layers: [Layer], end: Int) {
  require 0 <= end <= layers.size
  claim every at in 0..end {
    total(layers[at..]) >= layers[at].amount + total(layers[end..])
  }

  claim every at in end..layers.size { total(layers[at..]) <= total(layers[end..]) }
  claim total(layers) >= total(layers[end..])
}

proof fn jump_misses_nothing(layers: [Layer], at: Int) {
  require 0 <= at < layers.size and are_linked(layers)
  claim total(layers[layers[at].empty_from..]) == layers[at].amount + total(layers[at + 1..])
  claim total(layers[at..]) == layers[at].amount + total(layers[at + 1..])
}
