// Runs a large batch for each of many clients in turn, and checks the program's peak memory.
import drfq { Demand, Depth, Resource, Scheduler, Ticket }
import random
import unix { Process }
import drfq/pipeline { Pipeline }

const clients = 100
const batch = 100_000
const memory_limit = 200 << 20
const bake = Demand { processor: 100 }

fn check_memory(name: Str) {
  :ok(_, _, peak) = Process.resource_usage() else panic("the peak can't be read")
  Console.print("{name}: a peak of {peak >> 20} MiB so far")
  if peak >= memory_limit { panic("it kept too much memory") }
}

fn run_scheduler(depth: Depth) {
  var scheduler = Scheduler<Int>.new(depth), flying = List<Ticket>()
  for _ in 0..clients {
    id = scheduler.add_client()
    for item in 0..batch { scheduler.submit(id, item, bake, 0) }
    while scheduler.waiting > 0 {
      while scheduler.admit(0) is some((_, ticket)) { flying.push(ticket) }
      while flying.pop() is some(ticket) { scheduler.complete(ticket, bake) }
    }
  }

  check_memory("a scheduler at a depth of {depth}")
}

fn run_pipeline(depth: Depth) {
  var pipeline = Pipeline<Int>.new(depth)
  for _ in 0..clients {
    id = pipeline.add_client()
    for item in 0..batch { pipeline.submit(id, item, bake, 0) }
    while pipeline.report(id).completed < batch {
      for resource in Resource.all {
        while pipeline.start(resource, 0) is not none { _ = pipeline.finish(resource, 100) }
      }
    }
  }

  check_memory("a pipeline at a depth of {depth}")
}

// Each client draws how it works, and the server is never idle. A client may have a short queue
// however many items it has in flight, and may be paused while they complete.
fn run_drawn() {
  var rng = random.new(1), scheduler = Scheduler<Int>.new(Int.max_value()), flying = Deque<Ticket>()
  scheduler.submit(scheduler.add_client(), 0, bake, 0)
  _ = scheduler.admit(0)
  for _ in 0..3 * clients {
    id = scheduler.add_client()
    (most_waiting, most_flying) = (1 + rng.below(2) * batch, 1 + rng.below(2) * batch)
    (estimate, is_in_order) = (Demand { processor: 100 * rng.below(3) }, rng.below(2) == 0)
    var submitted = 0
    while submitted < batch or scheduler.waiting > 0 {
      while submitted < batch and scheduler.waiting < most_waiting {
        scheduler.submit(id, submitted, estimate, 0)
        submitted += 1
      }

      if flying.size == most_flying and flying.pop_front() is some(ticket) {
        scheduler.complete(ticket, bake)
      }

      if scheduler.admit(0) is some((_, ticket)) { flying.push_back(ticket) }
    }

    if rng.below(2) == 0 { scheduler.pause(id) }
    while (if is_in_order { flying.pop_front() } else { flying.pop_back() }) is some(ticket) {
      scheduler.complete(ticket, bake)
    }
  }

  check_memory("clients that work in drawn ways")
}

fn main() {
  run_drawn()
  for depth in [8, batch] {
    run_scheduler(depth)
    run_pipeline(depth)
  }
}
