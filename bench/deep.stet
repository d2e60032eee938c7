// Times a million items of one client's that overtake each other, at a depth of a million.
import drfq { Demand, Units, Usage, Weights }
import drfq/pipeline { Skips }
import drfq/replay { Job, ServerJob }

const items = 1_000_000
const time_limit = 10s

fn job_of(actual: Demand, factor: Size, skips: Skips) -> ServerJob {
  estimate = Demand {
    processor: actual.processor * factor,
    disk: actual.disk * factor,
    graphics: actual.graphics * factor,
  }

  ServerJob { job: Job { client: 0, estimate, actual }, skips }
}

// Each preview overtakes all the bakes that are queued for graphics.
fn time_replay(factor: Size) {
  bake = job_of(Demand { processor: 10, disk: 1, graphics: 1000 }, factor, Skips {})
  preview = job_of(Demand { processor: 5 }, factor, Skips { disk: true, graphics: true })
  jobs = List.filled_by(items, at => if at % 2 == 0 { bake } else { preview })

  began = Clock.monotonic()
  units = Units { processor: 16, disk: 2, graphics: 2 }
  outcome = replay.run_server([Weights {}], jobs, depth: items, units: units)
  took = Clock.monotonic() - began
  Console.print("a replay with estimates of {factor} times: {took}")

  used = Usage { processor: 7_500_000, disk: 500_000, graphics: 500_000_000 }
  if outcome.reports[0].used != used { panic("use isn't what was consumed") }
  if outcome.completed_at.filter_map(time => time).max() != 250_000_011 {
    panic("the last job completed at the wrong time")
  }

  if took >= time_limit { panic("it was too slow") }
}

fn main() {
  for factor in [1, 2, 0] { time_replay(factor) }
}
