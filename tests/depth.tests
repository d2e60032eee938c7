// The depth limits every item in flight, wherever that item is.
import drfq { Demand, Weights }
import drfq/replay { run_server }
import ./helpers { exact, only_processor, studio_units }

test "a preview waits for a bake only if the bakes have taken every place" {
  (depth, done) = each((21, 1005), (20, 10_025))
  bakes = List.filled(20, exact(0, Demand { processor: 10, disk: 10, graphics: 10_000 }))
  preview = exact(1, Demand { processor: 5 }, only_processor, arrives_at: 1000)
  outcome = run_server([Weights {}, Weights {}], bakes + [preview], depth, studio_units)
  expect outcome.completed_at[20] == done
}
