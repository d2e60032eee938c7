// What padding an estimate costs its own client, when both queues are long.
import drfq { ClientId, Demand, Scheduler, Ticket, Ticks, Units, Weights }
import drfq/pipeline { Skips }
import drfq/replay { Job, ServerJob, run_server }

test "an estimate up to twice too high loses nothing when items complete in batches" {
  (estimate, is_newest_first) = (each(150, 200), each(false, true))
  var scheduler = Scheduler<Int>.new(8), flying = Deque<Ticket>()
  ids = [scheduler.add_client(), scheduler.add_client()]
  for (id, ticks) in [(ids[0], estimate), (ids[1], 100)] {
    for item in 0..120_000 { scheduler.submit(id, item, Demand { processor: ticks }, 0) }
  }

  for _ in 0..15_000 {
    while scheduler.admit(0) is some((_, ticket)) { flying.push_back(ticket) }
    while (if is_newest_first { flying.pop_back() } else { flying.pop_front() }) is some(ticket) {
      scheduler.complete(ticket, Demand { processor: 100 })
    }
  }

  for id in ids { expect scheduler.report(id).completed >= 59_992 }
}

// Each client has 20,000,000 ticks of jobs, whose sizes go in rotation. Ann estimates `percent` of
// what she consumes. Returns her percentage of the completed ticks on README.md's server.
fn anns_share(percent: Int, anns: [Ticks], bos: [Ticks]) -> F64 {
  var jobs = List<ServerJob>(), ticks = [0, 0]
  for client, sizes in [anns, bos] {
    for at in 0..20_000_000 / sizes.sum() * sizes.size {
      actual = Demand { processor: sizes[at % sizes.size] }
      estimate = if client == 0 {
        Demand { processor: actual.processor * percent / 100 }
      } else {
        actual
      }

      skips = Skips { disk: true, graphics: true }
      jobs.push(ServerJob { job: Job { client, estimate, actual }, skips })
    }
  }

  units = Units { processor: 16, disk: 2, graphics: 2 }
  outcome = run_server([Weights {}, Weights {}], jobs, 40, units, until: 1_000_000)
  for at, ServerJob { job, .. } in jobs {
    if outcome.completed_at[at] is not none { ticks[job.client] += job.actual.processor }
  }

  100.0 * F64(ticks[0]) / F64(ticks.sum())
}

test "an estimate up to twice too high loses nothing on 16 processors" {
  (hers, his) = each((1000, 1000), (10_000, 100), (100, 10_000))
  expect 49.0 <= anns_share(each(120, 200), [hers], [his]) <= 51.0
}
