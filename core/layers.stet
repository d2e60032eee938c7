// A clock's reading, split into a stack of amounts so that a refund is quick to work out.
// clock.stet says what the amounts mean.
//
// A drain empties layers from the top down. Draining 12 from [9, 5, 3, 2] leaves [7, 0, 0, 0], and
// sets `empty_from` to 1 in the three empty layers. The next drain then jumps from any of those
// straight to the 7. Without the jumps, each refund could pass every item in flight.
part proofs/layers

import ./resources { VirtualTime }

pub type Cost = VirtualTime where it >= 0

pub data Layer {
  // Which charge it's for, and that charge's estimate until it's settled.
  charge_index: Size = 0,
  estimate: Cost? = none,

  amount: Cost = 0,

  // The layers from this position up to this layer are empty, so a drain can jump them.
  empty_from: Size = 0,
}

// Takes up to `amount` out of the layers, from the last one down, and returns how much it took. The
// time is amortized logarithmic, since each drain shortens the jumps that it makes.
pub fn drain(edit layers: [Layer], amount: Cost) -> Cost {
  proved require are_linked(layers)
  claim are_linked(layers) and result == min(amount, total(old layers))
  claim is_drained(layers, old layers, amount)

  spec before = layers
  var end: Size = layers.size, left = amount
  while end > 0 {
    invariant end <= layers.size == before.size and left == amount - total(before[end..])
    invariant every at, layer in layers {
      layer == if at < end { before[at] } else { Layer { ..before[at], amount: 0 } }
    }

    proof jump_misses_nothing(before, end - 1)
    edit layer = layers[end - 1]
    if layer.amount >= left {
      layer.amount -= left
      left = 0
      break
    }

    left -= layer.amount
    layer.amount = 0
    end = layer.empty_from
  }

  proof totals_around(before, end)

  // All that it went through are empty now, so the next drain can jump them at once.
  var from: Size = layers.size
  while from > end { from = replace(edit layers[from - 1].empty_from, end) }

  amount - left
}
