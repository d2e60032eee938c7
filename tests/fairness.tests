// What one client must never be able to do to another, tested by what each gets and not by the
// virtual clocks.
import drfq { ClientId, Demand, Ticket, Ticks, Weights }
import random
import ./busy_server { Server, longest_gap, turns_of_short_queue }
import ./helpers { Small }

test "busy clients' weighted shares never drift apart by more than one item" {
  var rng = random.new(each(1, 2, 3)), server = Server(each(1, 3, 8))
  ann = server.scheduler.add_client(Weights.all(3))
  bo = server.scheduler.add_client()
  for _ in 0..500 {
    shading = Demand { processor: rng.below(10), graphics: rng.between(10, 60) }
    packing = Demand { processor: rng.below(10), disk: rng.between(10, 20) }
    server.scheduler.submit(ann, shading, shading, 0)
    server.scheduler.submit(bo, packing, packing, 0)
  }

  for _ in 0..600 {
    _ = server.run(1)
    lead = server.scheduler.report(ann).used.graphics - 3 * server.scheduler.report(bo).used.disk
    expect -60 <= lead <= 60
  }
}

test "a client that overestimates while it's alone can't shut out a newcomer" {
  depth = each(1, 3, 8)
  var server = Server(depth)
  (ann, newcomer) = (server.scheduler.add_client(), server.scheduler.add_client())
  server.submit(ann, 5, estimate: 1 << 40, actual: 10)
  server.submit(ann, 500, estimate: 10, actual: 10)
  _ = server.run(each(1, 2, 4, 20))
  server.submit(newcomer, 500, estimate: 10, actual: 10)
  expect longest_gap(server.run(200), newcomer) <= 2 * depth
}

test "a client can't save up turns by overestimating" {
  depth = each(3, 8)
  var server = Server(depth)
  (saver, honest) = (server.scheduler.add_client(), server.scheduler.add_client())
  server.submit(saver, 100, estimate: 1 << 40, actual: 0)
  server.submit(saver, 1000, estimate: 10, actual: 10)
  server.submit(honest, 2000, estimate: 10, actual: 10)
  expect longest_gap(server.run(1200), honest) <= 2 * depth
}

test "a huge estimate that stays in flight doesn't save up the turns that it missed" {
  var server = Server(8)
  (ann, bo) = (server.scheduler.add_client(), server.scheduler.add_client())
  server.submit(ann, 1, estimate: 1 << 40, actual: 100)
  server.submit(ann, 20_000, estimate: 100, actual: 100)
  server.submit(bo, 20_000, estimate: 100, actual: 100)
  (actual, slow) = server.scheduler.admit(0) else panic("there's room")
  expect not server.run(10_000).has(ann)
  server.scheduler.complete(slow, actual)
  expect longest_gap(server.run(2000), bo) < 24
}

test "a client that trickles in small items doesn't save up turns" {
  depth = each(1, 3, 8)
  var server = Server(depth)
  (light, busy) = (server.scheduler.add_client(), server.scheduler.add_client())
  server.submit(busy, 2000, estimate: 10, actual: 10)
  estimate = each(0, 1, 5000)
  for _ in 0..100 {
    server.submit(light, 1, estimate, actual: 1)
    _ = server.run(10)
  }

  server.submit(light, 500, estimate: 10, actual: 10)
  expect longest_gap(server.run(200), busy) <= 2 * depth
}

test "a client can't shut another out by pausing and resuming" {
  depth = each(1, 3, 8)
  var server = Server(depth), served = List<ClientId>()
  (fidget, steady) = (server.scheduler.add_client(), server.scheduler.add_client())
  server.submit(fidget, 1000, estimate: each(0, 10, 5000), actual: 10)
  server.submit(steady, 1000, estimate: 10, actual: 10)
  (turns_paused, turns_resumed) = each((0, 1), (1, 1), (100, 100))
  while served.size < 600 {
    server.scheduler.pause(fidget)
    served += server.run(turns_paused)
    server.scheduler.resume(fidget)
    served += server.run(turns_resumed)
  }

  expect longest_gap(served, steady) <= 2 * depth
  expect served.count(client => client == fidget) <= served.size / 2 + depth
}

test "being idle with an item in flight earns nothing when that item is refunded" {
  var server = Server(2)
  (sleeper, busy) = (server.scheduler.add_client(), server.scheduler.add_client())
  server.submit(sleeper, 1, estimate: 100_000, actual: 1)
  (actual, slow) = server.scheduler.admit(0) else panic("there's room")
  server.submit(busy, 1000, estimate: 10, actual: 10)
  _ = server.run(500)
  server.submit(sleeper, 500, estimate: 10, actual: 10)
  server.scheduler.complete(slow, actual)
  expect longest_gap(server.run(100), busy) == 1
}

// Ann's first item consumes one tick, and she's then idle while six of Bo's are admitted. Returns
// the ticks that she has had by the time that Bo has had 20,000.
fn ticks_after_idling(first_estimate: Ticks) -> Int {
  var server = Server(8), turns = 0
  (ann, bo) = (server.scheduler.add_client(), server.scheduler.add_client())
  server.submit(ann, 1, first_estimate, actual: 1)
  server.submit(bo, 50, estimate: 1000, actual: 1000)
  for _ in 0..7 {
    server.flying.push_back(server.scheduler.admit(0) else panic("there's room"))
  }

  server.submit(ann, 9, estimate: 5000, actual: 5000)
  while server.scheduler.report(bo).completed < 20 {
    if server.run(1) == [ann] { turns += 1 }
  }

  1 + 5000 * (turns - 1)
}

test "an overestimate doesn't turn the time that a client was idle into credit" {
  expect ticks_after_idling(each(1, 1000, 5000, 6000)) == 15_001
}

test "a slow item with an inflated start doesn't keep a newcomer waiting" {
  depth = each(2, 3, 8)
  var server = Server(depth)
  (ann, newcomer) = (server.scheduler.add_client(), server.scheduler.add_client())
  server.submit(ann, 1, estimate: 1 << 40, actual: 10)
  server.submit(ann, 500, estimate: 10, actual: 10)
  (actual, overestimated) = server.scheduler.admit(0) else panic("there's room")
  (_, _never_completed) = server.scheduler.admit(0) else panic("there's room")
  server.submit(newcomer, 500, estimate: 10, actual: 10)
  server.scheduler.complete(overestimated, actual)
  expect longest_gap(server.run(200), newcomer) <= 2 * depth
}

// Each refund pays for the next estimate, so the clock that includes the estimates never moves on.
test "huge estimates that slowly fall can't shut out a newcomer, or take its share" {
  depth = each(2, 3, 8)
  var server = Server(depth)
  (ann, newcomer) = (server.scheduler.add_client(), server.scheduler.add_client())
  for at in 0..2000 {
    server.submit(ann, 1, estimate: (1 << 40) - 200 * at, actual: 100)
  }

  _ = server.run(1)
  server.submit(newcomer, 1000, estimate: 100, actual: 100)
  served = server.run(1000)
  expect longest_gap(served, newcomer) <= 3 * depth
  expect served.count(client => client == newcomer) >= 500 - 2 * depth
}

// Each of Ann's huge estimates is less than the one before by what a long item consumes.
test "long items that short ones overtake are paid for, whatever their estimates" {
  depth = each(3, 4, 8)
  var server = Server(depth)
  (ann, bo) = (server.scheduler.add_client(), server.scheduler.add_client())
  server.submit(ann, 1, estimate: 1 << 40, actual: 1)
  for at in 0..500 {
    server.submit(ann, 1, (1 << 40) - 10_000 * at, actual: if at == 0 { 5000 } else { 10_000 })
    server.submit(ann, 2, estimate: 100, actual: 100)
  }

  while server.scheduler.admit(0) is some(admitted) { server.flying.push_back(admitted) }
  server.submit(bo, 50_000, estimate: 100, actual: 100)
  server.run_side_by_side(until: 500_000)
  lead = server.scheduler.report(ann).used.disk - server.scheduler.report(bo).used.disk
  expect lead <= 10_000 * depth
}

test "a broken job that's retried forever doesn't stop another client's work" {
  (estimate, depth) = (each(0, 100), each(1, 3, 8))
  var server = Server(depth), bos_turns = 0
  (bo, ann) = (server.scheduler.add_client(), server.scheduler.add_client())
  server.submit(bo, 5050, estimate: 100, actual: 100)
  server.submit(ann, depth + 1, estimate, actual: 0)
  for _ in 0..5050 {
    if server.run(1) == [bo] { bos_turns += 1 } else { server.submit(ann, 1, estimate, actual: 0) }
  }

  // Each of Bo's items is worth 100 of Ann's.
  expect bos_turns >= 50
}

// A low estimate hardly moves Ann's clock, so she can take every place before Bo's next item.
test "a steady estimate leaves a rival its outstanding items for each depth of the other's" {
  (depth, outstanding) = each((2, 1), (3, 1), (3, 2), (8, 1), (8, 2), (8, 4), (8, 7))
  due = 600 * outstanding / (outstanding + depth)
  turns = turns_of_short_queue([each(0, 1, 50, 100, 200, 1 << 56)], outstanding, depth, 600)
  expect turns.count(is_bos => is_bos) >= due - outstanding
}

// There are few sizes, so that zeros, ties and huge refunds often follow one another.
table Guess | ticks: Ticks {
  nothing   | 0
  tiny      | 1
  half      | 50
  exact     | 100
  double    | 200
  tenfold   | 1000
  huge      | 1 << 40
}

type Guesses = List<Guess> where 1 <= it.size <= 16
type Few = Int where 1 <= it <= 8

// Repeats the guesses, with the huge ones falling by `fall` ticks for each item.
fn estimates_of(guesses: [Guess], fall: u16) -> List<Ticks> {
  List.filled_by(500, at => {
    guess = guesses[at % guesses.size]
    Ticks(if guess == :huge { guess.ticks - Int(fall) * at } else { guess.ticks })
  })
}

test "no run of estimates takes the share of a rival who keeps the depth outstanding" (
  guesses: Guesses,
  fall: u16,
  depth: Few,
  head_start: Few,
) {
  turns = turns_of_short_queue(estimates_of(guesses, fall), depth, depth, 400, head_start - 1)
  expect turns.count(is_bos => is_bos) >= 200 - 2 * depth
}

// Ahead of Bo's item can be those in flight, those admitted before the horizon reaches it, and
// those admitted before one of the next has completed.
test "no run of estimates shuts out a rival, however few items it keeps outstanding" (
  guesses: Guesses,
  fall: u16,
  outstanding: Few,
  depth: Few,
  head_start: Few,
) {
  turns = turns_of_short_queue(estimates_of(guesses, fall), outstanding, depth, 400, head_start - 1)
  expect longest_gap(turns, true) < 3 * depth
}

// The generated test above seldom finds this run of estimates.
test "a refund that pays for the next estimate doesn't prolong a rival's wait" {
  estimates: List<Ticks> = [1 << 56, 100, 1000, 1000, 200, 200, 100, 0, 0]
  expect longest_gap(turns_of_short_queue(estimates, 1, depth: 3, count: 400), true) < 9
}

// Each pick, in rotation, completes one of the items in flight.
type Picks = List<Small> where 1 <= it.size <= 4

// Ann's first estimates are huge, so her refunds leave her far behind Bo, who joins after them.
// The depth is no limit, and the caller keeps to its own.
test "a refund saves up no more turns than twice its client's items in flight" (
  guesses: Guesses,
  places: Few,
  head_start: Few,
  picks: Picks,
) {
  var server = Server(1_000_000), flying = List<(Demand, Ticket)>(), admitted = List<ClientId>()
  (ann, bo) = (server.scheduler.add_client(), server.scheduler.add_client())
  server.submit(ann, places, estimate: 1 << 40, actual: 100)
  for estimate in estimates_of(guesses, fall: 0) { server.submit(ann, 1, estimate, actual: 100) }
  for at in 0..100 {
    if at == head_start { server.submit(bo, 1, estimate: 100, actual: 100) }
    while flying.size < places and server.scheduler.admit(0) is some((actual, ticket)) {
      if at >= head_start { admitted.push(ticket.client) }
      flying.push((actual, ticket))
    }

    (actual, ticket) = flying.remove(picks[at % picks.size] % flying.size)
    server.scheduler.complete(ticket, actual)
  }

  expect admitted.find(bo) is some(passes) and passes <= 2 * places
}

// Ann's items consume these ticks in rotation, which are often none.
type Crumbs = List<Small> where 1 <= it.size <= 4

// Bo's last item leaves him in debt, which Ann works off by no less than her cheapest tick a time.
test "however little its items consume, a client can't shut out a rival in debt" (
  guesses: Guesses,
  crumbs: Crumbs,
  weights: [Few; 3],
  bos_ticks: Few,
  outstanding: Few,
  depth: Few,
) {
  var server = Server(depth), served = List<ClientId>()
  [processor, disk, graphics] = weights
  ann = server.scheduler.add_client(Weights { processor, disk, graphics })
  bo = server.scheduler.add_client()
  for at, estimate in estimates_of(guesses, fall: 0) {
    server.submit(ann, 1, estimate, actual: crumbs[at % crumbs.size])
  }

  server.submit(bo, outstanding, estimate: bos_ticks, actual: bos_ticks)
  for _ in 0..400 {
    served += server.run(1)
    if served.last() == bo { server.submit(bo, 1, estimate: bos_ticks, actual: bos_ticks) }
  }

  expect longest_gap(served, bo) <= 3 * depth + bos_ticks * max(processor, max(disk, graphics))
}
