// Why a clock's layers add up to the reading of all its charges.
part of clock

spec fn total_cost(charges: [Charge]) -> Int {
  claim result >= 0

  charges.sum(charge => charge.cost)
}

// Where the charges that this layer covers begin.
spec fn boundary(layers: [Layer], at: Int) -> Int {
  if 0 < at <= layers.size { layers[at - 1].number + 1 } else { 0 }
}

spec fn are_stacked(layers: [Layer], charges: [Charge]) -> Bool {
  (every at, layer in layers {
    boundary(layers, at) <= layer.number < charges.size
      and layer.amount
        == reading(charges[boundary(layers, at)..]) - reading(charges[layer.number + 1..])
      and if layer.estimate is some(estimate) {
        charges[layer.number].is_estimate and charges[layer.number].cost == estimate
      }
  })
    and every later in 0..layers.size {
      every earlier in 0..later { layers[earlier].number < layers[later].number }
    }
}

pub proof fn reading_has_every_cost(charges: [Charge]) {
  claim every at, charge in charges {
    reading(charges) >= charge.from + charges[at..].sum(later => later.cost)
  }

  if charges.size > 0 { reading_has_every_cost(charges[..charges.size - 1]) }
}
