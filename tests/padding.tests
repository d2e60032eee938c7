// What a wrong estimate wins or costs its own client, when both queues are long.
import drfq { Demand, Scheduler, Ticket, Ticks, Units, Weights }
import ./busy_server { Server }
import ./helpers { anns_share }

// Returns how many of 1,000 equal items go to a client with this estimate, against an honest one.
fn turns_with_estimate(estimate: Ticks, depth: Int) -> Int {
  var server = Server(depth)
  (guesser, honest) = (server.scheduler.add_client(), server.scheduler.add_client())
  server.submit(guesser, 1000, estimate, actual: 100)
  server.submit(honest, 1000, estimate: 100, actual: 100)
  server.run(1000).count(client => client == guesser)
}

test "no estimate wins more than the items that are in flight" {
  depth = each(1, 3, 8)
  expect turns_with_estimate(each(0, 1, 50, 99, 101, 200, 1000, 1 << 56), depth) <= 500 + depth
}

test "an estimate that's too low, or up to twice too high, loses nothing" {
  depth = each(1, 3, 8)
  expect turns_with_estimate(each(0, 1, 50, 99, 101, 150, 200), depth) >= 500 - depth
}

test "an estimate up to twice too high loses nothing when items complete in batches" {
  (estimate, is_newest_first) = (each(150, 200), each(false, true))
  var scheduler = Scheduler<Int>.new(8), flying = Deque<Ticket>()
  ids = [scheduler.add_client(), scheduler.add_client()]
  for (id, ticks) in [(ids[0], estimate), (ids[1], 100)] {
    for item in 0..120_000 { scheduler.submit(id, item, Demand { processor: ticks }, 0) }
  }

  for _ in 0..15_000 {
    while scheduler.admit(0) is some((_, ticket)) { flying.push_back(ticket) }
    while (if is_newest_first { flying.pop_back() } else { flying.pop_front() }) is some(ticket) {
      scheduler.complete(ticket, Demand { processor: 100 })
    }
  }

  for id in ids { expect scheduler.report(id).completed >= 59_992 }
}

test "an estimate up to twice too high loses nothing on 16 processors" {
  (hers, his) = each((1000, 1000), (10_000, 100), (100, 10_000))
  expect 49.0 <= anns_share(each(120, 200), [hers], [his]) <= 51.0
}

// A step that completes picks one of the items in flight.
type Step = admit | fill | complete(u8) | complete_all
type Steps = List<Step> where 1 <= it.size <= 12
type Few = Int where 1 <= it <= 4
type Length = Int where 1 <= it <= 300
type Lengths = List<Length> where 1 <= it.size <= 4
type Percent = Int where 100 <= it <= 200

// Ann's items use the processors, and Bo's the disks. The steps are repeated, so that a loss adds
// up. Bo may lead only by the padding that's in flight, and one item of his.
test "however items complete, a steady estimate up to twice too high costs no lasting share" (
  steps: Steps,
  depth: u8,
  units: (Few, Few),
  weights: (Few, Few),
  hers: Length,
  percent: Percent,
  his: Lengths,
) {
  places = Int(depth) % 16 + 1
  var scheduler = Scheduler<Demand>.new(places, Units { processor: units.0, disk: units.1 })
  ann = scheduler.add_client(Weights.all(weights.0))
  bo = scheduler.add_client(Weights.all(weights.1))
  estimate = Demand { processor: hers * percent / 100 }
  for at in 0..1000 {
    scheduler.submit(ann, Demand { processor: hers }, estimate, 0)
    exact = Demand { disk: his[at % his.size] }
    scheduler.submit(bo, exact, exact, 0)
  }

  // A tick costs each of them in proportion to the other's weight and units.
  (her_price, his_price) = (units.1 * weights.1, units.0 * weights.0)
  allowed = places * hers * her_price + (his.max() else 0) * his_price
  var flying = List<(Demand, Ticket)>(), lead = 0
  for at in 0..1000 / places {
    (admissions, completions, pick) = match steps[at % steps.size] {
      :admit => (1, 0, 0)
      :fill => (places, 0, 0)
      :complete(choice) => (0, 1, Int(choice))
      :complete_all => (0, places, 0)
    }

    for _ in 0..admissions {
      (actual, ticket) = scheduler.admit(0) else break
      lead += actual.disk * his_price - actual.processor * her_price
      expect lead <= allowed
      flying.push((actual, ticket))
    }

    for _ in 0..min(completions, flying.size) {
      (actual, ticket) = flying.remove(pick % flying.size)
      scheduler.complete(ticket, actual)
    }
  }
}
