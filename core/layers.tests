test "the example at the top of layers.stet" {
  var layers = List<Layer>()
  for amount in [9, 5, 3, 2] { layers.push(Layer { amount, empty_from: layers.size }) }
  expect drain(edit layers, 12) == 12
  expect layers.map(layer => Int(layer.amount)) == [7, 0, 0, 0]
  expect layers.map(layer => Int(layer.empty_from)) == [0, 1, 1, 1]
}

// A step that drains picks how many of the layers it's given.
type Step = push(u8) | drain(u8, u8)

test "a drain takes what going through every layer would" (steps: List<Step>) {
  var layers = List<Layer>(), amounts = List<Int>()
  for step in steps {
    match step {
      :push(amount) => {
        layers.push(Layer { amount, empty_from: layers.size })
        amounts.push(amount)
      }
      :drain(pick, amount) => {
        end = pick % (layers.size + 1)
        var left = Int(amount)
        for at in reverse 0..end {
          taken = min(left, amounts[at])
          amounts[at] -= taken
          left -= taken
        }

        expect drain(edit layers[..end], amount) == amount - left
      }
    }

    expect layers.map(layer => Int(layer.amount)) == amounts
  }
}
