// What padding an estimate costs its own client, when both queues are long.
import drfq { ClientId, Demand, Scheduler, Ticket, Ticks, Units, Weights }
import drfq/replay { Job, ServerJob, run_server }
import ./helpers { only_processor, studio_units }

test "an estimate up to twice too high loses nothing when items complete in batches" {
  (estimate, is_newest_first) = (each(150, 200), each(false, true))
  var scheduler = Scheduler<Int>.new(8), flying = Deque<Ticket>()
  ids = [scheduler.add_client(), scheduler.add_client()]
  for (id, ticks) in [(ids[0], estimate), (ids[1], 100)] {
    for item in 0..120_000 { scheduler.submit(id, item, Demand { processor: ticks }, 0) }
  }

  for _ in 0..15_000 {
    while scheduler.admit(0) is some((_, ticket)) { flying.push_back(ticket) }
    while (if is_newest_first { flying.pop_back() } else { flying.pop_front() }) is some(ticket) {
      scheduler.complete(ticket, Demand { processor: 100 })
    }
  }

  for id in ids { expect scheduler.report(id).completed >= 59_992 }
}

// Each client has 20,000,000 ticks of jobs, whose sizes go in rotation. Ann estimates `percent` of
// what she consumes. Returns her percentage of the completed ticks on README.md's server.
fn anns_share(percent: Int, anns: [Ticks], bos: [Ticks]) -> F64 {
  var jobs = List<ServerJob>(), ticks = [0, 0]
  for client, sizes in [anns, bos] {
    for at in 0..20_000_000 / sizes.sum() * sizes.size {
      actual = Demand { processor: sizes[at % sizes.size] }
      estimate = if client == 0 {
        Demand { processor: actual.processor * percent / 100 }
      } else {
        actual
      }

      jobs.push(ServerJob { job: Job { client, estimate, actual }, skips: only_processor })
    }
  }

  outcome = run_server([Weights {}, Weights {}], jobs, 40, studio_units, until: 1_000_000)
  for at, ServerJob { job, .. } in jobs {
    if outcome.completed_at[at] is not none { ticks[job.client] += job.actual.processor }
  }

  100.0 * F64(ticks[0]) / F64(ticks.sum())
}

test "an estimate up to twice too high loses nothing on 16 processors" {
  (hers, his) = each((1000, 1000), (10_000, 100), (100, 10_000))
  expect 49.0 <= anns_share(each(120, 200), [hers], [his]) <= 51.0
}

fn anns_shares(anns: [Ticks], bos: [Ticks]) -> Text {
  [120, 200, 300, 1000].map(percent => anns_share(percent, anns, bos).to_fixed(0)).join(" ")
}

// README.md quotes these.
test "greater overestimates, and items of mixed sizes, lose some share" {
  expect anns_shares([1000], [1000]) == "50 50 44 19"
  expect anns_shares([10_000], [100]) == "50 50 42 19"
  expect anns_shares([10_000, 100], [1000]) == "50 44 36 17"

  rare_long: List<Ticks> = List.filled_by(101, at => if at == 0 { 10_000 } else { 100 })
  expect anns_shares(rare_long, [1000]) == "48 40 33 13"
}

// A step that completes picks one of the items in flight.
type Step = admit | fill | complete(u8) | complete_all
type Steps = List<Step> where 1 <= it.size <= 12
type Few = Int where 1 <= it <= 4
type Length = Int where 1 <= it <= 300
type Lengths = List<Length> where 1 <= it.size <= 4
type Percent = Int where 100 <= it <= 200

// Ann's items use the processors, and Bo's the disks. The steps are repeated, so that a loss adds
// up. Bo may lead only by the padding that's in flight, and one item of his.
test "however items complete, a steady estimate up to twice too high costs no lasting share" (
  steps: Steps,
  depth: u8,
  units: (Few, Few),
  weights: (Few, Few),
  hers: Length,
  percent: Percent,
  his: Lengths,
) {
  places = Int(depth) % 16 + 1
  var scheduler = Scheduler<Demand>.new(places, Units { processor: units.0, disk: units.1 })
  ann = scheduler.add_client(Weights.all(weights.0))
  bo = scheduler.add_client(Weights.all(weights.1))
  estimate = Demand { processor: hers * percent / 100 }
  for at in 0..1000 {
    scheduler.submit(ann, Demand { processor: hers }, estimate, 0)
    exact = Demand { disk: his[at % his.size] }
    scheduler.submit(bo, exact, exact, 0)
  }

  // A tick costs each of them in proportion to the other's weight and units.
  (her_price, his_price) = (units.1 * weights.1, units.0 * weights.0)
  allowed = places * hers * her_price + (his.max() else 0) * his_price
  var flying = List<(Demand, Ticket)>(), lead = 0
  for at in 0..1000 / places {
    (admissions, completions, pick) = match steps[at % steps.size] {
      :admit => (1, 0, 0)
      :fill => (places, 0, 0)
      :complete(choice) => (0, 1, Int(choice))
      :complete_all => (0, places, 0)
    }

    for _ in 0..admissions {
      (actual, ticket) = scheduler.admit(0) else break
      lead += actual.disk * his_price - actual.processor * her_price
      expect lead <= allowed
      flying.push((actual, ticket))
    }

    for _ in 0..min(completions, flying.size) {
      (actual, ticket) = flying.remove(pick % flying.size)
      scheduler.complete(ticket, actual)
    }
  }
}
