// What must never happen to a client, tested by what it gets and not by the virtual clocks.
import drfq { ClientId, Demand, Scheduler, Ticket, Ticks, Weights }
import random

// Keeps the scheduler full, and completes items in the order of their admission. Each item holds
// the demand that it will really have.
type Server { scheduler: Scheduler<Demand>, flying: Deque<(Demand, Ticket)> }

fn Server.new(depth: Int) -> Server { Server { scheduler: Scheduler(depth), flying: Deque() } }

fn Server.submit(edit self, id: ClientId, count: Size, estimate: Ticks, actual: Ticks) {
  for _ in 0..count {
    @scheduler.submit(id, Demand { disk: actual }, Demand { disk: estimate }, 0)
  }
}

// Returns the client of each item that completed.
fn Server.run(edit self, count: Size) -> List<ClientId> {
  var served = List<ClientId>()
  for _ in 0..count {
    while @scheduler.admit(0) is some(admitted) { @flying.push_back(admitted) }
    (actual, ticket) = @flying.pop_front() else panic("the test ran out of work")
    served.push(ticket.client)
    @scheduler.complete(ticket, actual)
  }

  served
}

// Returns the most items that completed in a row without one of this client's.
fn longest_gap(served: [ClientId], id: ClientId) -> Int {
  var longest = 0, gap = 0
  for client in served {
    gap = if client == id { 0 } else { gap + 1 }
    longest = max(longest, gap)
  }

  longest
}

test "busy clients' weighted shares never drift apart by more than one item" {
  var rng = random.new(each(1, 2, 3)), server = Server(each(1, 3, 8))
  ann = server.scheduler.add_client(Weights.all(3))
  bo = server.scheduler.add_client()
  for _ in 0..500 {
    shading = Demand { processor: rng.below(10), graphics: rng.between(10, 60) }
    packing = Demand { processor: rng.below(10), disk: rng.between(10, 20) }
    server.scheduler.submit(ann, shading, shading, 0)
    server.scheduler.submit(bo, packing, packing, 0)
  }

  for _ in 0..600 {
    _ = server.run(1)
    lead = server.scheduler.report(ann).used.graphics - 3 * server.scheduler.report(bo).used.disk
    expect -60 <= lead <= 60
  }
}

// Returns how many of 1,000 equal items go to a client with this estimate, against an honest one.
fn turns_with_estimate(estimate: Ticks, depth: Int) -> Int {
  var server = Server(depth)
  (guesser, honest) = (server.scheduler.add_client(), server.scheduler.add_client())
  server.submit(guesser, 1000, estimate, actual: 100)
  server.submit(honest, 1000, estimate: 100, actual: 100)
  server.run(1000).count(client => client == guesser)
}

test "no estimate wins more than the items that are in flight" {
  depth = each(1, 3, 8)
  expect turns_with_estimate(each(0, 1, 50, 99, 101, 200, 1000, 1 << 56), depth) <= 500 + depth
}

test "an estimate that's too low, or up to twice too high, loses nothing" {
  depth = each(1, 3, 8)
  expect turns_with_estimate(each(0, 1, 50, 99, 101, 150, 200), depth) >= 500 - depth
}

test "a client that overestimates while it's alone can't shut out a newcomer" {
  depth = each(1, 3, 8)
  var server = Server(depth)
  (ann, newcomer) = (server.scheduler.add_client(), server.scheduler.add_client())
  server.submit(ann, 5, estimate: 1 << 40, actual: 10)
  server.submit(ann, 500, estimate: 10, actual: 10)
  _ = server.run(each(1, 2, 4, 20))
  server.submit(newcomer, 500, estimate: 10, actual: 10)
  expect longest_gap(server.run(200), newcomer) <= 2 * depth
}

test "a client can't save up turns by overestimating" {
  depth = each(3, 8)
  var server = Server(depth)
  (saver, honest) = (server.scheduler.add_client(), server.scheduler.add_client())
  server.submit(saver, 100, estimate: 1 << 40, actual: 0)
  server.submit(saver, 1000, estimate: 10, actual: 10)
  server.submit(honest, 2000, estimate: 10, actual: 10)
  expect longest_gap(server.run(1200), honest) <= 2 * depth
}

test "a client that trickles in small items doesn't save up turns" {
  depth = each(1, 3, 8)
  var server = Server(depth)
  (light, busy) = (server.scheduler.add_client(), server.scheduler.add_client())
  server.submit(busy, 2000, estimate: 10, actual: 10)
  estimate = each(0, 1, 5000)
  for _ in 0..100 {
    server.submit(light, 1, estimate, actual: 1)
    _ = server.run(10)
  }

  server.submit(light, 500, estimate: 10, actual: 10)
  expect longest_gap(server.run(200), busy) <= 2 * depth
}

test "being idle with an item in flight earns nothing when that item is refunded" {
  var server = Server(2)
  (sleeper, busy) = (server.scheduler.add_client(), server.scheduler.add_client())
  server.submit(sleeper, 1, estimate: 100_000, actual: 1)
  (actual, slow) = server.scheduler.admit(0) else panic("there's room")
  server.submit(busy, 1000, estimate: 10, actual: 10)
  _ = server.run(500)
  server.submit(sleeper, 500, estimate: 10, actual: 10)
  server.scheduler.complete(slow, actual)
  expect longest_gap(server.run(100), busy) == 1
}

test "a slow item with an inflated start doesn't keep a newcomer waiting" {
  depth = each(2, 3, 8)
  var server = Server(depth)
  (ann, newcomer) = (server.scheduler.add_client(), server.scheduler.add_client())
  server.submit(ann, 1, estimate: 1 << 40, actual: 10)
  server.submit(ann, 500, estimate: 10, actual: 10)
  (actual, overestimated) = server.scheduler.admit(0) else panic("there's room")
  (_, _never_completed) = server.scheduler.admit(0) else panic("there's room")
  server.submit(newcomer, 500, estimate: 10, actual: 10)
  server.scheduler.complete(overestimated, actual)
  expect longest_gap(server.run(200), newcomer) <= 2 * depth
}

// Each refund pays for the next estimate, so the clock that includes the estimates never moves on.
test "huge estimates that slowly fall can't shut out a newcomer, or take its share" {
  depth = each(2, 3, 8)
  var server = Server(depth)
  (ann, newcomer) = (server.scheduler.add_client(), server.scheduler.add_client())
  for at in 0..2000 {
    server.submit(ann, 1, estimate: (1 << 40) - 200 * at, actual: 100)
  }

  _ = server.run(1)
  server.submit(newcomer, 1000, estimate: 100, actual: 100)
  served = server.run(1000)
  expect longest_gap(served, newcomer) <= 3 * depth
  expect served.count(client => client == newcomer) >= 500 - 2 * depth
}
