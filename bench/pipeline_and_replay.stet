// Times an item's whole trip through a pipeline and through a replay, on one unit of each resource.
import drfq { ClientId, Demand, Depth, Resource, Weights }
import random
import drfq/pipeline { Pipeline }
import drfq/replay { Job }

const clients = 100
const items = 2_000_000

fn random_demand(edit rng: random.Rng) -> Demand {
  Demand { processor: rng.below(500), disk: rng.below(1000), graphics: rng.below(1000) }
}

fn time_pipeline(depth: Depth) -> Duration {
  var rng = random.new(1), pipeline = Pipeline<ClientId>.new(depth)
  for _ in 0..clients {
    id = pipeline.add_client()
    for _ in 0..depth / clients + 2 { pipeline.submit(id, id, random_demand(edit rng), 0) }
  }

  // All but one of the places are taken by items that are queued for the disk.
  for _ in 1..depth {
    _ = pipeline.start(:processor, 0)
    _ = pipeline.finish(:processor, 1)
  }

  began = Clock.monotonic()
  for now in 0..items {
    for resource in Resource.all {
      if pipeline.start(resource, now) is none { panic("there's work and room") }
      if pipeline.finish(resource, now % 1000) is some(completed) {
        pipeline.submit(completed.client, completed.item, random_demand(edit rng), now)
      }
    }
  }

  Clock.monotonic() - began
}

fn time_replay(depth: Depth) -> Duration {
  var rng = random.new(1), jobs = List<Job>()
  for at in 0..items {
    (estimate, actual) = (random_demand(edit rng), random_demand(edit rng))
    jobs.push(Job { client: at % clients, arrives_at: at * 400, estimate, actual })
  }

  began = Clock.monotonic()
  outcome = replay.run(List.filled(clients, Weights {}), jobs, depth)
  if outcome.completed_at.has(none) { panic("a job went missing") }
  Clock.monotonic() - began
}

fn main() {
  for depth in [8, 2000, 200_000] {
    pipeline_ns = time_pipeline(depth).micros() * 1000 / items
    replay_ns = time_replay(depth).micros() * 1000 / items
    Console.print("depth {depth}: {pipeline_ns} ns in a pipeline, and {replay_ns} ns in a replay")
  }
}
