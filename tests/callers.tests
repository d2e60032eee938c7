// A caller that names no units and no skips may list each call's failures and each record's fields.
// This stops building if one of them gains another.
import drfq { ClockWentBack, Demand, Weights }
import drfq/pipeline { NotRunning, Pipeline }
import drfq/replay { Job, Outcome, UnknownClient }

fn start(edit line: Pipeline<Int>) -> Int? fails ClockWentBack { line.start(:processor, 0) }

fn finish(edit line: Pipeline<Int>) fails NotRunning { _ = line.finish(:disk, 1) }

fn play(job: Job) -> Outcome fails UnknownClient {
  Job { client, arrives_at, estimate, actual } = job
  replay.run([Weights {}], [Job { client, arrives_at, estimate, actual }], 1)
}

test "a caller can list each call's failures and each record's fields" {
  var line = Pipeline<Int>.new(1)
  expect start(edit line) is none
  expect finish(edit line) fails NotRunning { resource: :disk }

  job = Job { client: 0, estimate: Demand {}, actual: Demand { disk: 3 } }
  Outcome { reports, completed_at } = play(job)
  expect reports.size == 1 and completed_at == [3]
}
