// Replays a million jobs of varied sizes and skips on a large server, and checks the outcome.
import drfq { Demand, Units, Usage, Weights }
import random
import drfq/pipeline { Skips }
import drfq/replay { Job, ServerJob }

const clients = 100
const job_count = 1_000_000
const time_limit = 10s

fn random_demand(edit rng: random.Rng, skips: Skips) -> Demand {
  longest = 1 << rng.between(2, 12)
  Demand {
    processor: rng.below(64 * longest),
    disk: if skips.disk { 0 } else { rng.below(longest) },
    graphics: if skips.graphics { 0 } else { rng.below(longest) },
  }
}

// In batches, a client's jobs all arrive before the next one's, so it has most of the places.
fn time_replay(is_batched: Bool) {
  var rng = random.new(1), jobs = List<ServerJob>(), used = List.filled(clients, Usage {})
  for at in 0..job_count {
    client = if is_batched { at / (job_count / clients) } else { rng.below(clients) }
    skips = Skips { disk: rng.below(3) == 0, graphics: rng.below(3) == 0 }
    (estimate, actual) = (random_demand(edit rng, Skips {}), random_demand(edit rng, skips))
    arrives_at = if is_batched { client * 200_000 } else { at }
    jobs.push(ServerJob { job: Job { client, arrives_at, estimate, actual }, skips })
    used[client].processor += actual.processor
    used[client].disk += actual.disk
    used[client].graphics += actual.graphics
  }

  began = Clock.monotonic()
  units = Units { processor: 1024, disk: 16, graphics: 16 }
  outcome = replay.run_server(List.filled(clients, Weights {}), jobs, depth: 2000, units: units)
  took = Clock.monotonic() - began
  Console.print("{if is_batched { "in batches" } else { "mixed" }}: {took}")
  if outcome.completed_at.has(none) { panic("a job didn't complete") }
  if outcome.reports.map(report => report.used) != used { panic("use isn't what was consumed") }
  if took >= time_limit { panic("it was too slow") }
}

fn main() {
  for is_batched in [false, true] { time_replay(is_batched) }
}
