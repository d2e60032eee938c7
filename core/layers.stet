// A clock's reading, split into a stack of amounts so that a refund is quick to work out.

import ./resources { VirtualTime }

pub type Cost = VirtualTime where it >= 0

pub data Layer {
  // Which charge it's for, and that charge's estimate until it's settled.
  number: Size = 0,
  estimate: Cost? = none,

  amount: Cost = 0,

  // The layers from this position up to this layer are empty, so a drain can jump them.
  empty_from: Size = 0,
}

// Takes up to `amount` out of the layers, from the last one down, and returns how much it took. The
// time is amortized logarithmic, since each drain shortens the jumps that it makes.
pub fn drain(edit layers: [Layer], amount: Cost) -> Cost {
  proved require are_linked(layers)
  claim are_linked(layers) and result == min(amount, total(old layers))
  claim layers.size == (old layers).size and every at, layer in layers {
    before = (old layers)[at]
    layer.number == before.number
      and layer.estimate == before.estimate
      and layer.amount == min(before.amount, max(total((old layers)[at..]) - amount, 0))
  }

  var end: Size = layers.size, left = amount
  while end > 0 {
    edit layer = layers[end - 1]
    if layer.amount >= left {
      layer.amount -= left
      left = 0
      break
    }

    left -= layer.amount
    layer.amount = 0
    end = layer.empty_from
  }

  var from: Size = layers.size
  while from > end { from = replace(edit layers[from - 1].empty_from, end) }
  amount - left
}

pub spec fn total(layers: [Layer]) -> Int { layers.sum(layer => layer.amount) }

pub spec fn are_linked(layers: [Layer]) -> Bool {
  every at, layer in layers {
    layer.empty_from <= at and every below in layer.empty_from..at { layers[below].amount == 0 }
  }
}
