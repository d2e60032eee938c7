// The depth limits every item in flight, wherever that item is.
import drfq { Demand, Scheduler, Usage, Weights }
import drfq/replay { run_server }
import ./helpers { exact, only_processor, studio_units }

test "a preview waits for a bake only if the bakes have taken every place" {
  (depth, done) = each((21, 1005), (20, 10_025))
  bakes = List.filled(20, exact(0, Demand { processor: 10, disk: 10, graphics: 10_000 }))
  preview = exact(1, Demand { processor: 5 }, only_processor, arrives_at: 1000)
  outcome = run_server([Weights {}, Weights {}], bakes + [preview], depth, studio_units)
  expect outcome.completed_at[20] == done
}

test "a depth of dropped tickets stops the server for everyone" {
  var scheduler = Scheduler<Int>.new(3)
  (ann, bo) = (scheduler.add_client(), scheduler.add_client())
  for item in 0..3 { scheduler.submit(ann, item, Demand { processor: 100 }, 0) }
  for _ in 0..3 { expect scheduler.admit(0) is not none }

  scheduler.submit(bo, 3, Demand { processor: 100 }, 0)
  expect scheduler.admit(0) is none
  scheduler.pause(ann)
  expect scheduler.admit(0) is none

  report = scheduler.report(ann)
  expect report.in_flight == 3 and report.completed == 0 and report.used == Usage { processor: 300 }
}
