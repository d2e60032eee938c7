// Runs a large batch for each of many clients in turn, and checks the program's peak memory.
import drfq { Demand, Depth, Resource, Scheduler, Ticket }
import unix { Process }
import drfq/pipeline { Pipeline }

const clients = 100
const batch = 100_000
const memory_limit = 200 << 20
const bake = Demand { processor: 100 }

fn check_memory(name: Str) {
  :ok(_, _, peak) = Process.resource_usage() else panic("the peak can't be read")
  Console.print("{name}: a peak of {peak >> 20} MiB so far")
  if peak >= memory_limit { panic("it kept too much memory") }
}

fn run_scheduler(depth: Depth) {
  var scheduler = Scheduler<Int>.new(depth), flying = List<Ticket>()
  for _ in 0..clients {
    id = scheduler.add_client()
    for item in 0..batch { scheduler.submit(id, item, bake, 0) }
    while scheduler.waiting > 0 {
      while scheduler.admit(0) is some((_, ticket)) { flying.push(ticket) }
      while flying.pop() is some(ticket) { scheduler.complete(ticket, bake) }
    }
  }

  check_memory("a scheduler at a depth of {depth}")
}

fn run_pipeline(depth: Depth) {
  var pipeline = Pipeline<Int>.new(depth)
  for _ in 0..clients {
    id = pipeline.add_client()
    for item in 0..batch { pipeline.submit(id, item, bake, 0) }
    while pipeline.report(id).completed < batch {
      for resource in Resource.all {
        while pipeline.start(resource, 0) is not none { _ = pipeline.finish(resource, 100) }
      }
    }
  }

  check_memory("a pipeline at a depth of {depth}")
}

fn main() {
  for depth in [8, batch] {
    run_scheduler(depth)
    run_pipeline(depth)
  }
}
