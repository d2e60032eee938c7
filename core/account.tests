import ./resources { virtual_tick }

test "a correction can move the charge to another resource" {
  var account = Account(Weights {})
  account.charge(Demand { processor: 10, disk: 1 }, 0)
  expect account.start == 10 * virtual_tick and account.used == Usage { processor: 10, disk: 1 }

  account.correct(Demand { processor: 10, disk: 1 }, Demand { processor: 2, graphics: 30 }, 0)
  expect account.start == 30 * virtual_tick and account.used == Usage { processor: 2, graphics: 30 }
}

test "waking keeps a debt and drops a credit" {
  var account = Account(Weights {})
  account.charge(Demand { disk: 10 }, 0)
  account.wake(4 * virtual_tick)
  expect account.start == 10 * virtual_tick

  account.wake(50 * virtual_tick)
  expect account.start == 50 * virtual_tick
}

test "a refund stops where the client woke, but its use is corrected in full" {
  var account = Account(Weights {})
  account.charge(Demand { disk: 100 }, 0)
  account.wake(60 * virtual_tick)
  account.correct(Demand { disk: 100 }, Demand { disk: 1 }, 0)
  expect account.start == 60 * virtual_tick and account.used == Usage { disk: 1 }
}

test "a client that's behind the horizon is charged from there" {
  var account = Account(Weights {})
  account.charge(Demand { disk: 5 }, 70 * virtual_tick)
  expect account.start == 75 * virtual_tick
}

test "a refund stops at the horizon that an item was admitted at, plus what it consumed" {
  var account = Account(Weights {})
  account.charge(Demand { disk: 100 }, 0)
  account.charge(Demand { disk: 100 }, 70 * virtual_tick)
  account.correct(Demand { disk: 100 }, Demand { disk: 1 }, 0)
  account.correct(Demand { disk: 100 }, Demand { disk: 5 }, 70 * virtual_tick)
  expect account.start == 75 * virtual_tick
}

test "an exact item that completes late isn't charged again above the floor" {
  var account = Account(Weights {})
  account.charge(Demand { disk: 100 }, 0)
  account.charge(Demand { disk: 5 }, 70 * virtual_tick)
  account.correct(Demand { disk: 5 }, Demand { disk: 5 }, 70 * virtual_tick)
  account.correct(Demand { disk: 100 }, Demand { disk: 100 }, 0)
  expect account.start == 105 * virtual_tick
}
