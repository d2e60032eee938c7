fn VirtualClock.amounts(self) -> List<i128> { @layers[..@count].map(layer => i128(layer.amount)) }

test "the example at the top of clock.stet" {
  var clock = VirtualClock()
  clock.make_room(2)
  (a, b) = (clock.charge_estimate(0, 100), clock.charge_estimate(0, 30))
  expect clock.amounts() == [100, 30] and clock.top == 0 and clock.start == 130

  clock.charge(50, cost: 0)
  expect clock.amounts() == [80, 0] and clock.top == 50 and clock.start == 130

  clock.settle(b, estimate: 30, cost: 10)
  expect clock.amounts() == [60, 0] and clock.top == 50 and clock.start == 110

  clock.settle(a, estimate: 100, cost: 10)
  expect clock.amounts().sum() == 0 and clock.top == 50 and clock.start == 50
}

// A step that settles picks one of the pending charges, and the oldest if it has no pick.
type Step = charge(u16, u8) | estimate(u16, u8) | settle(u8?, u8)

fn replayed(charges: [Charge]) -> i128 {
  var clock: i128 = 0
  for charge in charges { clock = max(clock, charge.from) + charge.cost }
  clock
}

test "a clock reads what it would if its refunded estimates had been right" (
  estimates: List<(u8, u8)>,
  steps: List<Step>,
) {
  var clock = VirtualClock(), charges = List<Charge>(), pending = List<Size>()
  for step in estimates.map(((from, cost)) => Step.estimate(from, cost)) + steps {
    match step {
      :charge(from, cost) => {
        clock.charge(from, cost)
        charges.push(Charge { from, cost })
      }
      :estimate(from, cost) => {
        clock.make_room(pending.size + 1)
        pending.push(clock.charge_estimate(from, cost))
        charges.push(Charge { from, cost })
      }
      :settle(pick, cost) => if not pending.is_empty() {
        charge_index = pending.remove((pick else 0) % pending.size)
        estimate = charges[charge_index].cost
        clock.settle(charge_index, estimate, cost)
        if cost > estimate {
          charges.push(Charge { cost: cost - estimate })
        } else {
          charges[charge_index].cost = cost
        }
      }
    }

    expect clock.start == replayed(charges)
  }
}
