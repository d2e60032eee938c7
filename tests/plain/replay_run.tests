// Compares `run` with a plain version, which works out when each job will complete as soon as it's
// admitted. That's possible only on single units with no skips, where no job overtakes another.
import drfq { ClientId, Depth, Resource, Scheduler, Ticket, Time, Weights }
import drfq/replay { Job, Outcome, run }
import ../helpers { Small, demand_of }

// At each tick it completes all that's due, submits what arrives, and only then admits.
fn plain_run(clients: [Weights], jobs: [Job], depth: Depth) -> Outcome {
  var scheduler = Scheduler<Size>.new(depth), ids = List<ClientId>()
  for weights in clients { ids.push(scheduler.add_client(weights)) }
  var completed_at: List<Time?> = List.filled(jobs.size, none)
  var flying = Deque<(Size, Int, Ticket)>(), free_at = [0, 0, 0], now = 0, has_submitted = false
  while completed_at.any(time => time is none) {
    if flying.first()?.1 == now and flying.pop_front() is some((at, _, ticket)) {
      scheduler.complete(ticket, jobs[at].actual)
      completed_at[at] = now
    } else if not has_submitted {
      for at, job in jobs {
        if job.arrives_at == now { scheduler.submit(ids[job.client], at, job.estimate, now) }
      }

      has_submitted = true
    } else if free_at[0] <= now and scheduler.admit(now) is some((at, ticket)) {
      var time = now
      for stage, resource in Resource.all {
        time = max(time, free_at[stage]) + jobs[at].actual.of(resource)
        free_at[stage] = time
      }

      flying.push_back((at, time, ticket))
    } else {
      now += 1
      has_submitted = false
    }
  }

  Outcome { reports: ids.map(id => scheduler.report(id)), completed_at }
}

test "it agrees with the plain version" (
  drawn: List<(Small, u8, (Small, Small, Small), (Small, Small, Small))>,
  extra_depth: Small,
) {
  jobs = drawn.map(((client, arrival, estimate, actual)) => Job {
    client,
    arrives_at: arrival % 8,
    estimate: demand_of(estimate),
    actual: demand_of(actual),
  })

  clients = [Weights {}, Weights {}, Weights.all(2)]
  expect run(clients, jobs, 1 + extra_depth) == plain_run(clients, jobs, 1 + extra_depth)
}
