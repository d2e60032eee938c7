import sim
import tasks
import ./tests/helpers { serve }

fn Scheduler.submit_many<T: Owned + Copy>(
  edit self,
  id: ClientId,
  item: T,
  count: Size,
  estimate: Demand,
) {
  for _ in 0..count { @submit(id, item, estimate, 0) }
}

test "clients get equal time on their own dominant resources" {
  var scheduler = Scheduler<Text>.new(1)
  scheduler.submit_many(scheduler.add_client(), "p", 20, Demand { processor: 4, disk: 1 })
  scheduler.submit_many(scheduler.add_client(), "d", 20, Demand { processor: 1, disk: 2 })
  scheduler.submit_many(scheduler.add_client(), "g", 20, Demand { disk: 3, graphics: 8 })
  expect serve(edit scheduler, 14) == "p d g d p d d p d g d p d d"
}

test "each item is charged for its own peak, even if the next leans on another resource" {
  var scheduler = Scheduler<Text>.new(1)
  (ann, bo) = (scheduler.add_client(), scheduler.add_client())
  for _ in 0..2 {
    scheduler.submit(ann, "a", Demand { processor: 100 }, 0)
    scheduler.submit(ann, "a", Demand { disk: 100 }, 0)
  }

  scheduler.submit_many(bo, "b", 8, Demand { processor: 50, disk: 50 })
  expect serve(edit scheduler) == "a b b a b b a b b a b b"
  expect scheduler.report(ann).used == Usage { processor: 200, disk: 200 }
  expect scheduler.report(bo).used == Usage { processor: 400, disk: 400 }
}

test "twice the weight gets twice the turns" {
  var scheduler = Scheduler<Text>.new(1)
  scheduler.submit_many(scheduler.add_client(Weights.all(2)), "a", 9, Demand { disk: 5 })
  scheduler.submit_many(scheduler.add_client(), "b", 9, Demand { disk: 5 })
  expect serve(edit scheduler, 9) == "a b a a b a a b a"
}

test "a client's small item doesn't pass its large one" {
  var scheduler = Scheduler<Text>.new(1)
  ann = scheduler.add_client()
  scheduler.submit(ann, "1", Demand { disk: 900 }, 0)
  scheduler.submit(ann, "2", Demand { disk: 1 }, 0)
  scheduler.submit(ann, "3", Demand {}, 0)
  expect serve(edit scheduler, 9) == "1 2 3"
}

test "no more than the depth is in flight" {
  var scheduler = Scheduler<Text>.new(2)
  expect scheduler.admit(0) is none
  scheduler.submit_many(scheduler.add_client(), "a", 3, Demand { disk: 1 })
  (_, ticket) = scheduler.admit(0) else panic("there's room")
  expect scheduler.admit(0) is not none
  expect scheduler.admit(0) is none
  scheduler.complete(ticket, Demand {})
  expect scheduler.admit(0) is not none
}

test "a client that was idle only takes turns when it comes back" {
  var scheduler = Scheduler<Text>.new(1)
  sleeper = scheduler.add_client()
  scheduler.submit_many(scheduler.add_client(), "a", 2000, Demand { processor: 5 })
  _ = serve(edit scheduler, each(1, 10, 1000))
  scheduler.submit_many(sleeper, "s", 50, Demand { graphics: 5 })
  expect serve(edit scheduler, 8) == "s a s a s a s a"
}

test "a debt is forgotten once all work is done" {
  var scheduler = Scheduler<Text>.new(1)
  (ann, bo) = (scheduler.add_client(), scheduler.add_client())
  scheduler.submit(ann, "a", Demand { disk: 1000 }, 0)
  _ = serve(edit scheduler, 1)
  scheduler.submit_many(ann, "a", 3, Demand { disk: 1 })
  scheduler.submit_many(bo, "b", 3, Demand { disk: 1 })
  expect serve(edit scheduler, 6) == "a b a b a b"
}

test "an underestimate is paid for, and an overestimate is refunded" {
  (estimate, actual, order) = each((1, 4, "b b b b a b"), (100, 1, "b a b a b a"))
  var scheduler = Scheduler<Text>.new(1)
  (ann, bo) = (scheduler.add_client(), scheduler.add_client())
  scheduler.submit(ann, "a", Demand { disk: estimate }, 0)
  scheduler.submit_many(ann, "a", 9, Demand { disk: 1 })
  scheduler.submit_many(bo, "b", 9, Demand { disk: 1 })
  (_, ticket) = scheduler.admit(0) else panic("there's room")
  scheduler.complete(ticket, Demand { graphics: actual })
  expect serve(edit scheduler, 6) == order
}

// A client gives back its room after more than 16 items. Bo's first item keeps the server busy.
test "a debt outlasts the room that its client gives back" {
  (count, bake) = (each(16, 17), Demand { processor: 100 })
  var scheduler = Scheduler<Text>.new(2)
  (ann, bo) = (scheduler.add_client(), scheduler.add_client())
  scheduler.submit(bo, "b", bake, 0)
  expect scheduler.admit(0) is not none

  scheduler.submit_many(ann, "a", count, bake)
  _ = serve(edit scheduler, count - 1)
  expect serve(edit scheduler, actual: Demand { processor: 1000 }) == "a"
  expect scheduler.report(ann).completed == count
  expect scheduler.report(ann).used == Usage { processor: 100 * count + 900 }

  scheduler.submit(ann, "a", bake, 0)
  scheduler.submit_many(bo, "b", 20, bake)
  expect serve(edit scheduler, 11) == "b ".repeat(10) + "a"
}

// Bo submits three items of 100 ticks, and then Ann submits 1,000 that consume `actual`. Returns
// the order of admission, and Ann's report.
fn against_bo(weights: Weights, estimate: Demand, actual: Demand) -> (Text, Report) {
  var scheduler = Scheduler<Text>.new(1), order = ""
  (bo, ann) = (scheduler.add_client(), scheduler.add_client(weights))
  scheduler.submit_many(bo, "b", 3, Demand { processor: 100 })
  scheduler.submit_many(ann, "a", 1000, estimate)
  while scheduler.admit(0) is some((name, ticket)) {
    order.add(name)
    scheduler.complete(ticket, if name == "a" { actual } else { Demand { processor: 100 } })
  }

  (order, scheduler.report(ann))
}

// The order in which Ann gets this many turns between two of Bo's.
fn order_with_gap(turns: Size) -> Text {
  gap = "a".repeat(turns)
  "b{gap}b{gap}b{"a".repeat(1000 - 2 * turns)}"
}

const uneven = Weights { processor: 1, disk: 4, graphics: 2 }

test "an item that consumes nothing costs the cheapest tick, and adds no use" {
  (weights, turns) = each((Weights {}, 100), (uneven, 400))
  (order, report) = against_bo(weights, Demand { processor: each(0, 100) }, actual: Demand {})
  expect order == order_with_gap(turns)
  expect report.completed == 1000 and report.used == Usage {} and report.bottleneck is none
}

test "an item that consumes one tick costs just that tick, even if it's estimated at nothing" {
  (estimate, actual, turns, used) = each(
    (Demand { disk: 1 }, Demand { disk: 1 }, 400, Usage { disk: 1000 }),
    (Demand {}, Demand { processor: 1 }, 100, Usage { processor: 1000 }),
  )
  (order, report) = against_bo(uneven, estimate, actual)
  expect order == order_with_gap(turns) and report.used == used
}

test "an estimate of nothing costs a tick while it's in flight, and adds no use" {
  var scheduler = Scheduler<Text>.new(4), order = ""
  (ann, bo) = (scheduler.add_client(), scheduler.add_client())
  scheduler.submit_many(ann, "a", 4, Demand {})
  scheduler.submit_many(bo, "b", 4, Demand { disk: 1 })
  while scheduler.admit(0) is some((name, _)) { order.add(name) }
  expect order == "abab"
  expect scheduler.report(ann).used == Usage {} and scheduler.report(ann).bottleneck is none
}

test "an item is charged for its share of the server" {
  var scheduler = Scheduler<Text>.new(1, Units { processor: 4 })
  (ann, bo) = (scheduler.add_client(), scheduler.add_client())
  scheduler.submit_many(ann, "a", 8, Demand { processor: 100 })
  scheduler.submit_many(bo, "b", 3, Demand { processor: 200, graphics: 100 })
  expect serve(edit scheduler, 99) == "a b a a a a b a a a b"
  expect scheduler.report(bo).used == Usage { processor: 600, graphics: 300 }
  expect scheduler.report(bo).bottleneck == :graphics
}

test "the cheapest tick is on the resource with the most units" {
  var scheduler = Scheduler<Text>.new(1, Units { processor: 4 })
  (bo, ann) = (scheduler.add_client(), scheduler.add_client())
  scheduler.submit_many(bo, "b", 2, Demand { graphics: 100 })
  scheduler.submit_many(ann, "a", 1000, Demand {})
  expect serve(edit scheduler, 2000) == "b{" a".repeat(400)} b{" a".repeat(600)}"
}

test "a report follows an item from waiting to completed" {
  var scheduler = Scheduler<Text>.new(3)
  ann = scheduler.add_client()
  expect scheduler.report(ann).bottleneck is none
  for now in [10, 14, 19] {
    scheduler.submit(ann, "a", Demand { processor: 6, disk: 2 }, now)
  }

  (_, first) = scheduler.admit(20) else panic("there's room")
  (_, second) = scheduler.admit(21) else panic("there's room")
  expect first.waited == 10 and second.waited == 7
  expect scheduler.report(ann).used == Usage { processor: 12, disk: 4 }
  expect scheduler.report(ann).bottleneck == :processor

  scheduler.complete(second, Demand { processor: 1, graphics: 30 })
  scheduler.complete(first, Demand { disk: 9 })
  expect scheduler.report(ann) == Report {
    used: Usage { processor: 1, disk: 9, graphics: 30 },
    bottleneck: :graphics,
    total_wait: 17,
    longest_wait: 10,
    waiting_since: 19,
    waiting: 1,
    in_flight: 0,
    completed: 2,
  }
}

test "a clock that goes back is refused, and nothing changes" {
  var scheduler = Scheduler<Text>.new(1)
  ann = scheduler.add_client()
  scheduler.submit(ann, "a", Demand { disk: 1 }, 9)
  before = scheduler.report(ann)
  expect scheduler.submit(ann, "b", Demand {}, 8) fails ClockWentBack { latest: 9, given: 8 }
  expect scheduler.admit(3) fails ClockWentBack { latest: 9, given: 3 }
  expect scheduler.report(ann) == before
  expect "{ClockWentBack { latest: 9, given: 3 }}" == "the clock went back from 9 to 3"
}

test "totals beyond an Int stay exact" {
  var scheduler = Scheduler<Text>.new(1)
  ann = scheduler.add_client()
  scheduler.submit_many(ann, "a", 1000, Demand { graphics: 1 << 56 })
  while scheduler.admit(Int.max_value()) is some((_, ticket)) {
    scheduler.complete(ticket, Demand { disk: 1 << 56 })
  }

  report = scheduler.report(ann)
  expect report.used == Usage { disk: i128(1 << 56) * 1000 } and report.bottleneck == :disk
  expect report.total_wait == i128(Int.max_value()) * 1000
}

fn complete_foreign_ticket() {
  var here = Scheduler<Text>.new(1), there = Scheduler<Text>.new(2)
  here.submit_many(here.add_client(), "a", 1, Demand { disk: 5 })
  there.submit_many(there.add_client(), "b", 2, Demand { disk: 5 })
  _ = here.admit(0)
  _ = there.admit(0)
  if there.admit(0) is some((_, foreign)) { here.complete(foreign, Demand {}) }
}

test "a ticket from another scheduler with a start that this one hasn't reached is refused" {
  sim.allow_panics(1)
  expect tasks.isolated(() => complete_foreign_ticket()) fails tasks.StopReport { .. }
}
