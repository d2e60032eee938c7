// What a depth does on a server with several units. README.md quotes these results.
import drfq { Demand, Weights }
import random
import drfq/pipeline { Skips }
import drfq/replay { ServerJob, run_server }
import ./helpers { exact, only_processor, studio_units }

test "a depth of all the units together nearly fills the server, and a greater one fills it" {
  (depth, processors, engines, wait) =
    each((3, 16, 15, 0), (8, 42, 41, 0), (20, 97, 94, 70), (40, 100, 97, 121))
  var rng = random.new(1), jobs = List<ServerJob>()
  for _ in 0..5000 {
    lighting = Demand { processor: rng.between(400, 1200), disk: rng.between(10, 30) }
    shading = Demand {
      processor: rng.between(10, 30),
      disk: rng.between(10, 30),
      graphics: rng.between(50, 150),
    }

    jobs.push(exact(0, lighting, Skips { graphics: true }))
    jobs.push(exact(1, shading))
  }

  outcome = run_server([Weights {}, Weights {}], jobs, depth, studio_units, until: 100_000)
  expect outcome.reports.sum(report => report.used.processor) / 16_000 == processors
  expect outcome.reports[1].used.graphics / 2000 == engines
  expect outcome.waits[1].graphics / outcome.reports[1].completed == wait
}

test "a preview waits for a bake only if the bakes have taken every place" {
  (depth, done) = each((21, 1005), (20, 10_025))
  bakes = List.filled(20, exact(0, Demand { processor: 10, disk: 10, graphics: 10_000 }))
  preview = exact(1, Demand { processor: 5 }, only_processor, arrives_at: 1000)
  outcome = run_server([Weights {}, Weights {}], bakes + [preview], depth, studio_units)
  expect outcome.completed_at[20] == done
}
