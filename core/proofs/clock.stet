// Why a clock's layers add up to the reading of all its charges.
part of clock

spec fn total_cost(charges: [Charge]) -> Int {
  claim result >= 0

  charges.sum(charge => charge.cost)
}

// Where the charges that this layer covers begin.
spec fn boundary(layers: [Layer], at: Int) -> Int {
  if 0 < at <= layers.size { layers[at - 1].charge_index + 1 } else { 0 }
}

spec fn are_stacked(layers: [Layer], charges: [Charge]) -> Bool {
  (every at, layer in layers {
    boundary(layers, at) <= layer.charge_index < charges.size
      and layer.amount
        == reading(charges[boundary(layers, at)..]) - reading(charges[layer.charge_index + 1..])
      and if layer.estimate is some(estimate) {
        charges[layer.charge_index].is_estimate and charges[layer.charge_index].cost == estimate
      }
  })
    and every later in 0..layers.size {
      every earlier in 0..later { layers[earlier].charge_index < layers[later].charge_index }
    }
}

proof fn layers_add_up(layers: [Layer], charges: [Charge]) {
  require are_stacked(layers, charges)
  claim every at in 0..=layers.size {
    total(layers[at..])
      == reading(charges[boundary(layers, at)..])
        - reading(charges[boundary(layers, layers.size)..])
  }

  if layers.size > 0 { layers_add_up(layers[..layers.size - 1], charges) }
}

proof fn readings_after_charge(charges: [Charge], charge: Charge) {
  claim every from in 0..=charges.size {
    reading((charges + [charge])[from..])
      == max(reading(charges[from..]), charge.from) + charge.cost
  }
}

// A refund lowers a reading that has its charge, but not below what the later charges come to.
proof fn readings_after_refund(charges: [Charge], charge_index: Size, cost: Cost) {
  require charge_index < charges.size and cost <= charges[charge_index].cost

  spec after = settled_at(charges, charge_index, cost)
  spec refund = charges[charge_index].cost - cost

  claim every from in 0..=charge_index {
    reading(after[from..])
        == max(reading(charges[from..]) - refund, reading(charges[charge_index + 1..]))
      and reading(charges[from..]) >= reading(charges[charge_index + 1..])
  }

  claim every from in charge_index + 1..=charges.size { after[from..] == charges[from..] }

  prove every from in 0..=charge_index {
    reading(after[from..])
        == max(reading(charges[from..]) - refund, reading(charges[charge_index + 1..]))
      and reading(charges[from..]) >= reading(charges[charge_index + 1..])
  } by {
    readings_join(charges, from, charge_index + 1, charges.size)
    readings_join(after, from, charge_index + 1, charges.size)
  }
}

proof fn readings_join(charges: [Charge], from: Int, middle: Int, to: Int) {
  require 0 <= from <= middle <= to <= charges.size
  claim reading(charges[from..to]) == max(
    reading(charges[from..middle]) + total_cost(charges[middle..to]),
    reading(charges[middle..to]),
  )
}

pub proof fn reading_has_every_cost(charges: [Charge]) {
  claim every at, charge in charges {
    reading(charges) >= charge.from + charges[at..].sum(later => later.cost)
  }

  if charges.size > 0 { reading_has_every_cost(charges[..charges.size - 1]) }
}
