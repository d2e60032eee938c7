// What the tests of several subjects share.
import drfq { Demand, Scheduler, Ticks, Time, Units, Weights }
import drfq/pipeline { Skips }
import drfq/replay { Job, ServerJob, run_server }

// The server that README.md gives its figures for.
pub const studio_units = Units { processor: 16, disk: 2, graphics: 2 }

pub const only_processor = Skips { disk: true, graphics: true }

// Generated numbers are kept small, so that events often coincide and many stages take no time.
pub type Small = Int where 0 <= it <= 2

// The ticks are for the processor, the disk and graphics.
pub fn demand_of(ticks: (Ticks, Ticks, Ticks)) -> Demand {
  Demand { processor: ticks.0, disk: ticks.1, graphics: ticks.2 }
}

// A job whose estimate is right. `replay.run` takes just its `job`.
pub fn exact(
  client: Size,
  demand: Demand,
  skips: Skips = Skips {},
  arrives_at: Time = 0,
) -> ServerJob {
  ServerJob { job: Job { client, arrives_at, estimate: demand, actual: demand }, skips }
}

// Admits and completes items one at a time, until there are none or it has served `most`. Each
// consumes its estimate, unless `actual` is given. Returns their names, with spaces between them.
pub fn serve(
  edit scheduler: Scheduler<Text>,
  most: Size = 9999,
  now: Time = 0,
  actual: Demand? = none,
) -> Text {
  var names = List<Text>()
  for _ in 0..most {
    (name, ticket) = scheduler.admit(now) else break
    names.push(name)
    consumed = actual else ticket.estimate
    scheduler.complete(ticket, consumed)
  }

  names.join(" ")
}

// Each client has 20,000,000 ticks of jobs, whose sizes go in rotation. Ann estimates `percent` of
// what she consumes. Returns her percentage of the completed ticks on README.md's server.
pub fn anns_share(percent: Int, anns: [Ticks], bos: [Ticks]) -> F64 {
  var jobs = List<ServerJob>(), ticks = [0, 0]
  for client, sizes in [anns, bos] {
    for at in 0..20_000_000 / sizes.sum() * sizes.size {
      actual = Demand { processor: sizes[at % sizes.size] }
      estimate = if client == 0 {
        Demand { processor: actual.processor * percent / 100 }
      } else {
        actual
      }

      jobs.push(ServerJob { job: Job { client, estimate, actual }, skips: only_processor })
    }
  }

  outcome = run_server([Weights {}, Weights {}], jobs, 40, studio_units, until: 1_000_000)
  for at, ServerJob { job, .. } in jobs {
    if outcome.completed_at[at] is not none { ticks[job.client] += job.actual.processor }
  }

  100.0 * F64(ticks[0]) / F64(ticks.sum())
}
