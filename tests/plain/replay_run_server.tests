// Compares `run_server` with a plain version, which goes through every tick, counts the busy units
// and has no pipeline.
import drfq { ClientId, Demand, Resource, Scheduler, Ticket, Units, Weights }
import random
import drfq/pipeline { Skips }
import drfq/replay { Job, ServerJob, ServerOutcome, Waits, run, run_server }
import ../helpers { Small, demand_of }

// It's at the first resource of its `route`, and has no `ends_at` until it begins there.
type Trip { job: Size, ticket: Ticket, route: List<Resource>, ends_at: Int? }

type Plain {
  jobs: [ServerJob],
  scheduler: Scheduler<Size>,
  counts: [Int; 3],
  completed_at: List<drfq.Time?>,
  waits: List<Waits>,
  now: Int = 0,

  // In the order of admission.
  trips: List<Trip> = [],
}

fn Plain.has_free(self, resource: Resource) -> Bool {
  @trips.count(trip => trip.route[0] == resource and trip.ends_at is not none)
    < @counts[Int(resource)]
}

fn Plain.finish(edit self, resource: Resource) {
  while @trips.find_where(trip => trip.route[0] == resource and trip.ends_at == @now) is some(at) {
    edit trip = @trips[at]
    trip.ends_at = none
    _ = trip.route.remove(0)
    if trip.route.is_empty() {
      Trip { job, ticket, .. } = @trips.remove(at)
      @scheduler.complete(ticket, @jobs[job].job.actual)
      @completed_at[job] = @now
    }
  }
}

fn Plain.move_on(edit self) {
  @finish(:processor)
  for resource in [Resource.disk, Resource.graphics] {
    @finish(resource)
    while @has_free(resource)
        and @trips.find_where(trip => trip.route[0] == resource and trip.ends_at is none)
          is some(at) {
      @trips[at].ends_at = @now + @jobs[@trips[at].job].job.actual.of(resource)
      @finish(resource)
    }
  }
}

fn Plain.tick(edit self, ids: [ClientId]) {
  // Each tick that has passed with a job in a queue is a tick of waiting, whatever comes next.
  for trip in @trips {
    if trip.ends_at is none {
      edit waits = @waits[@jobs[trip.job].job.client]
      if trip.route[0] == :disk { waits.disk += 1 } else { waits.graphics += 1 }
    }
  }

  @move_on()
  for at, ServerJob { job, .. } in @jobs {
    if job.arrives_at == @now { @scheduler.submit(ids[job.client], at, job.estimate, @now) }
  }

  while @has_free(:processor) and @scheduler.admit(@now) is some((at, ticket)) {
    ServerJob { job, skips } = @jobs[at]
    var route: List<Resource> = [:processor]
    if not skips.disk { route.push(:disk) }
    if not skips.graphics { route.push(:graphics) }
    @trips.push(Trip { job: at, ticket, route, ends_at: @now + job.actual.processor })
    @move_on()
  }

  @now += 1
}

const clients = [Weights {}, Weights {}, Weights.all(2)]

fn compare(jobs: [ServerJob], depth: Int, counts: [Int; 3], until: Int) {
  units = Units { processor: counts[0], disk: counts[1], graphics: counts[2] }
  var plain = Plain {
    jobs,
    scheduler: Scheduler(depth, units),
    counts,
    completed_at: List.filled(jobs.size, none),
    waits: List.filled(clients.size, Waits {}),
  }

  var ids = List<ClientId>()
  for weights in clients { ids.push(plain.scheduler.add_client(weights)) }
  while plain.now <= until and plain.completed_at.has(none) { plain.tick(ids) }
  reports = ids.map(id => plain.scheduler.report(id))
  expect run_server(clients, jobs, depth, units, until)
    == ServerOutcome { reports, completed_at: plain.completed_at, waits: plain.waits }
}

// It consumes `ticks`, apart from those of the resources that it skips.
fn job_of(
  client: Size,
  arrives_at: Int,
  estimate: Demand,
  ticks: Demand,
  skips: Skips,
) -> ServerJob {
  actual = Demand {
    processor: ticks.processor,
    disk: if skips.disk { 0 } else { ticks.disk },
    graphics: if skips.graphics { 0 } else { ticks.graphics },
  }

  ServerJob { job: Job { client, arrives_at, estimate, actual }, skips }
}

test "it agrees with the plain version" (
  drawn: List<(Small, u8, (Small, Small, Small), (Small, Small, Small), Skips)>,
  depth: u8,
  extra: [Small; 3],
  until: u8?,
) {
  jobs = drawn.map(((client, arrival, guess, ticks, skips)) => {
    job_of(client, arrival % 8, demand_of(guess), demand_of(ticks), skips)
  })

  compare(
    jobs,
    depth % 8 + 1,
    [1 + extra[0], 1 + extra[1], 1 + extra[2]],
    until.map(tick => Int(tick % 16)) else Int.max_value(),
  )
}

fn random_jobs(seed: Int, ticks_below: Int, may_skip: Bool) -> List<ServerJob> {
  var rng = random.new(seed)
  List.filled_by(120, _ => {
    estimate = demand_of((rng.below(ticks_below), rng.below(ticks_below), rng.below(ticks_below)))
    ticks = demand_of((rng.below(ticks_below), rng.below(ticks_below), rng.below(ticks_below)))
    skips = Skips { disk: may_skip and rng.below(3) == 0, graphics: may_skip and rng.below(3) == 0 }
    job_of(rng.below(3), rng.below(40), estimate, ticks, skips)
  })
}

test "it agrees with the plain version over long runs" {
  jobs = random_jobs(each(1, 2), ticks_below: each(3, 12), may_skip: true)
  compare(jobs, each(3, 20), each([1, 1, 1], [4, 1, 2], [5, 3, 2]), until: each(30, 9999))
}

test "with single units and no skips, it gives the answers of `run`" {
  (jobs, depth) =
    (random_jobs(each(1, 2), ticks_below: each(3, 12), may_skip: false), each(1, 3, 20))
  (server, single) =
    (run_server(clients, jobs, depth), run(clients, jobs.map(each => each.job), depth))
  expect server.reports == single.reports and server.completed_at == single.completed_at
}
