import ./resources { virtual_tick }

fn new_account() -> Account {
  var account = Account(Weights {})
  account.make_room(2)
  account
}

test "a correction can move the charge to another resource" {
  var account = new_account()
  charge_index = account.charge(Demand { processor: 10, disk: 1 }, 0)
  expect account.clock.start == 10 * virtual_tick
  expect account.used == Usage { processor: 10, disk: 1 }

  account.correct(
    charge_index,
    Demand { processor: 10, disk: 1 },
    Demand { processor: 2, graphics: 30 },
  )
  expect account.clock.start == 30 * virtual_tick
  expect account.used == Usage { processor: 2, graphics: 30 }
}

test "waking keeps a debt and drops a credit" {
  var account = new_account()
  _ = account.charge(Demand { disk: 10 }, 0)
  account.wake(4 * virtual_tick)
  expect account.clock.start == 10 * virtual_tick

  account.wake(50 * virtual_tick)
  expect account.clock.start == 50 * virtual_tick
}

test "a refund stops where the client woke, but its use is corrected in full" {
  var account = new_account()
  charge_index = account.charge(Demand { disk: 100 }, 0)
  account.wake(60 * virtual_tick)
  account.correct(charge_index, Demand { disk: 100 }, Demand { disk: 1 })
  expect account.clock.start == 60 * virtual_tick and account.used == Usage { disk: 1 }
}

test "a client that's behind the horizon is charged from there" {
  var account = new_account()
  _ = account.charge(Demand { disk: 5 }, 70 * virtual_tick)
  expect account.clock.start == 75 * virtual_tick
}

test "a refund stops at the horizon that an item was admitted at, plus what it consumed" {
  var account = new_account()
  first = account.charge(Demand { disk: 100 }, 0)
  second = account.charge(Demand { disk: 100 }, 70 * virtual_tick)
  account.correct(first, Demand { disk: 100 }, Demand { disk: 1 })
  account.correct(second, Demand { disk: 100 }, Demand { disk: 5 })
  expect account.clock.start == 75 * virtual_tick
}

test "an exact item that completes late isn't charged again" {
  var account = new_account()
  first = account.charge(Demand { disk: 100 }, 0)
  second = account.charge(Demand { disk: 5 }, 70 * virtual_tick)
  account.correct(second, Demand { disk: 5 }, Demand { disk: 5 })
  account.correct(first, Demand { disk: 100 }, Demand { disk: 100 })
  expect account.clock.start == 105 * virtual_tick
}
