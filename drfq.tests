fn Scheduler.submit_many<T: Owned + Copy>(
  edit self,
  id: ClientId,
  item: T,
  count: Size,
  estimate: Demand,
) {
  for _ in 0..count { @submit(id, item, estimate) }
}

// Admits items one at a time, completes each as estimated, and joins their names.
fn run(edit scheduler: Scheduler<Text>, count: Size) -> Text {
  var order = ""
  for _ in 0..count {
    (name, ticket) = scheduler.admit() else break
    order.add(name)
    actual = ticket.estimate
    scheduler.complete(ticket, actual)
  }

  order
}

test "clients get equal time on their own dominant resources" {
  var scheduler = Scheduler<Text>.new(1)
  scheduler.submit_many(scheduler.add_client(), "p", 20, Demand { processor: 4, disk: 1 })
  scheduler.submit_many(scheduler.add_client(), "d", 20, Demand { processor: 1, disk: 2 })
  scheduler.submit_many(scheduler.add_client(), "g", 20, Demand { disk: 3, graphics: 8 })
  expect run(edit scheduler, 14) == "pdgdpddpdgdpdd"
}

test "twice the weight gets twice the turns" {
  var scheduler = Scheduler<Text>.new(1)
  scheduler.submit_many(scheduler.add_client(Weights.all(2)), "a", 9, Demand { disk: 5 })
  scheduler.submit_many(scheduler.add_client(), "b", 9, Demand { disk: 5 })
  expect run(edit scheduler, 9) == "abaabaaba"
}

test "a client's small item doesn't pass its large one" {
  var scheduler = Scheduler<Text>.new(1)
  ann = scheduler.add_client()
  scheduler.submit(ann, "1", Demand { disk: 900 })
  scheduler.submit(ann, "2", Demand { disk: 1 })
  scheduler.submit(ann, "3", Demand {})
  expect run(edit scheduler, 9) == "123"
}

test "no more than the depth is in flight" {
  var scheduler = Scheduler<Text>.new(2)
  expect scheduler.admit() is none
  scheduler.submit_many(scheduler.add_client(), "a", 3, Demand { disk: 1 })
  (_, ticket) = scheduler.admit() else panic("there's room")
  expect scheduler.admit() is not none
  expect scheduler.admit() is none
  scheduler.complete(ticket, Demand {})
  expect scheduler.admit() is not none
}

test "a client that was idle only takes turns when it comes back" {
  var scheduler = Scheduler<Text>.new(1)
  sleeper = scheduler.add_client()
  scheduler.submit_many(scheduler.add_client(), "a", 2000, Demand { processor: 5 })
  _ = run(edit scheduler, each(1, 10, 1000))
  scheduler.submit_many(sleeper, "s", 50, Demand { graphics: 5 })
  expect run(edit scheduler, 8) == "sasasasa"
}

test "a debt is forgotten once all work is done" {
  var scheduler = Scheduler<Text>.new(1)
  (ann, bo) = (scheduler.add_client(), scheduler.add_client())
  scheduler.submit(ann, "a", Demand { disk: 1000 })
  _ = run(edit scheduler, 1)
  scheduler.submit_many(ann, "a", 3, Demand { disk: 1 })
  scheduler.submit_many(bo, "b", 3, Demand { disk: 1 })
  expect run(edit scheduler, 6) == "ababab"
}

test "an underestimate is paid for, and an overestimate is refunded" {
  (estimate, actual, order) = each((1, 4, "bbbbab"), (100, 1, "bababa"))
  var scheduler = Scheduler<Text>.new(1)
  (ann, bo) = (scheduler.add_client(), scheduler.add_client())
  scheduler.submit(ann, "a", Demand { disk: estimate })
  scheduler.submit_many(ann, "a", 9, Demand { disk: 1 })
  scheduler.submit_many(bo, "b", 9, Demand { disk: 1 })
  (_, ticket) = scheduler.admit() else panic("there's room")
  scheduler.complete(ticket, Demand { graphics: actual })
  expect run(edit scheduler, 6) == order
}
