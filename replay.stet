// Runs a list of jobs through a Pipeline in simulated time, to see what weights, a depth and more
// units would do.

pub module

import ./drfq { ClientId, Demand, Depth, Report, Resource, Time, Units, Weights }
import ./pipeline { Pipeline, Skips }

// `client` is a position in the list of clients.
pub data Job { client: Size, arrives_at: Time = 0, estimate: Demand, actual: Demand }

pub data ServerJob { job: Job, skips: Skips = Skips {} }

pub data Outcome {
  // One for each client.
  reports: List<Report>,

  // One for each job. It's none if the job hadn't completed by `until`.
  completed_at: List<Time?>,
}

// An Outcome, with each client's waits between the resources.
pub data ServerOutcome { reports: List<Report>, completed_at: List<Time?>, waits: List<Waits> }

// A client's total time from when its jobs were ready for a resource until they began there. A job
// that's still queued when the replay stops has waited up to `until`.
pub data Waits { disk: i128 = 0, graphics: i128 = 0 }

pub data UnknownClient { job: Size, client: Size }

UnknownClient is Shown {
  fn text(self) -> Text {
    "job {@job} is for client {@client}, which isn't in the list"
  }
}

// A job consumes ticks of a resource that it skips. `job` is its position in the list.
pub data SkippedButConsumed { job: Size, resource: Resource }

SkippedButConsumed is Shown {
  fn text(self) -> Text {
    "job {@job} consumes ticks of the {@resource.name} resource, which it skips"
  }
}

// The jobs can be in any order. Those that arrive together are submitted in the order of the list.
pub fn run(clients: [Weights], jobs: [Job], depth: Depth, until: Time = Int.max_value()) -> Outcome
    fails UnknownClient {
  ServerOutcome { reports, completed_at, .. } = play(clients, jobs, depth, Units {}, until)
  Outcome { reports, completed_at }
}

// The same, for a server with several units and jobs that may skip resources.
pub fn run_server(
  clients: [Weights],
  jobs: [ServerJob],
  depth: Depth,
  units: Units = Units {},
  until: Time = Int.max_value(),
) -> ServerOutcome fails UnknownClient | SkippedButConsumed {
  for at, ServerJob { job, skips } in jobs {
    for resource in Resource.all {
      if skips.has(resource) and job.actual.of(resource) > 0 {
        fail SkippedButConsumed { job: at, resource }
      }
    }
  }

  play(clients, jobs, depth, units, until)
}

// This lets a replay read either kind of job where it lies, without copying the list.
trait Playable {
  base(self) -> Job
  skipped(self) -> Skips
}

Job is Playable {
  fn base(self) -> Job { self }
  fn skipped(self) -> Skips { Skips {} }
}

ServerJob is Playable {
  fn base(self) -> Job { @job }
  fn skipped(self) -> Skips { @skips }
}

fn play<J: Playable>(
  clients: [Weights],
  jobs: [J],
  depth: Depth,
  units: Units,
  until: Time,
) -> ServerOutcome fails UnknownClient {
  if jobs.find_where(job => job.base().client >= clients.size) is some(at) {
    fail UnknownClient { job: at, client: jobs[at].base().client }
  }

  var replay = Replay(clients, jobs, depth, units)
  while replay.next_event() is some(now) and now <= until {
    replay.step(Int(now)) catch _ { panic("events come in order, and only running jobs end") }
  }

  for resource in Resource.all {
    for job in replay.pipeline.queued_for(resource) { replay.end_wait(job, resource, until) }
  }

  reports = replay.ids.map(id => replay.pipeline.report(id))
  ServerOutcome { reports, completed_at: take replay.completed_at, waits: take replay.waits }
}

// A job is known by its position in `jobs`.
type Replay<J: Playable> {
  jobs: [J],
  pipeline: Pipeline<Size>,
  ids: List<ClientId>,
  completed_at: List<Time?>,
  waits: List<Waits>,

  // For each job, when a unit last finished it, which is when any wait for the next one began.
  ready_at: List<Time>,

  // The jobs that are still to arrive, with the next one last.
  to_arrive: List<Size>,

  // One for each resource.
  pools: [Pool; 3],
}

// A resource's units. Each is either free or running a job.
type Pool { free: List<Size>, running: Heap<Running> = Heap() }

fn Pool.new(units: Size) -> Pool { Pool { free: List.filled_by(units, unit => unit) } }

// A job may end after the last time that an Int can hold.
type Running { job: Size, unit: Size, ends_at: i128 }

// Jobs that end together may finish in any order, since the pipeline orders those that are ready.
fn ends_sooner(a: Running, b: Running) -> Bool { a.ends_at < b.ends_at }

fn Replay.new(clients: [Weights], jobs: [J], depth: Depth, units: Units) -> Replay<J> {
  var pipeline = Pipeline<Size>.new(depth, units), ids = List<ClientId>()
  for weights in clients { ids.push(pipeline.add_client(weights)) }

  var to_arrive: List<Size> = List.filled_by(jobs.size, at => at)
  to_arrive.sort_by_int(at => jobs[at].base().arrives_at)
  to_arrive.reverse()
  Replay {
    jobs,
    pipeline,
    ids,
    completed_at: List.filled(jobs.size, none),
    waits: List.filled(clients.size, Waits {}),
    ready_at: List.filled(jobs.size, 0),
    to_arrive,
    pools: [Pool(units.processor), Pool(units.disk), Pool(units.graphics)],
  }
}

fn Replay.next_event(self) -> i128? {
  var next = @to_arrive.last().map(at => i128(@jobs[at].base().arrives_at))
  for pool in @pools {
    if pool.running.peek() is some(running) {
      next = min(next else running.ends_at, running.ends_at)
    }
  }

  next
}

// Completions and arrivals come first, so that an admission at the same time takes them into
// account.
fn Replay.step(edit self, now: Time) {
  @move_on(now)
  while @to_arrive.last() is some(at) and @jobs[at].base().arrives_at == now {
    job = @jobs[at].base()
    @pipeline.submit(@ids[job.client], at, job.estimate, now, @jobs[at].skipped())
    _ = @to_arrive.pop()
  }

  // A job that needs no ticks of the processor goes as far as it can before the next is admitted.
  while @start_free_unit(:processor, now) {
    if @is_due(:processor, now) { @move_on(now) }
  }
}

// Takes the jobs that are in flight as far as they can go in this tick.
//
// The steps below are inline so that each resource gets its own copy, with its tests of `resource`
// worked out. That's also why this isn't a loop over the resources.
fn Replay.move_on(edit self, now: Time) {
  @finish_due_units(:processor, now)
  @finish_and_start_units(:disk, now)
  @finish_and_start_units(:graphics, now)
}

// A job that needs no ticks here goes straight on, and may complete now too.
inline fn Replay.finish_and_start_units(edit self, resource: Resource, now: Time) {
  loop {
    @finish_due_units(resource, now)
    if not @start_free_unit(resource, now) { return }
  }
}

// Returns whether one of the resource's units began a job.
inline fn Replay.start_free_unit(edit self, resource: Resource, now: Time) -> Bool {
  edit pool = @pools[Int(resource)]
  unit = pool.free.last() else return false
  job = @pipeline.start_unit(resource, unit, now) else return false
  ends_at = i128(now) + @jobs[job].base().actual.of(resource)
  pool.running.push(Running { job, unit, ends_at }, ends_sooner)
  _ = pool.free.pop()
  @end_wait(job, resource, now)
  true
}

// Adds the time that a job has been queued for a resource to its client's waits.
inline fn Replay.end_wait(edit self, job: Size, resource: Resource, now: Time) {
  // The scheduler reports the wait for a processor.
  if resource == :processor { return }
  edit waits = @waits[@jobs[job].base().client]
  wait = now - @ready_at[job]
  if resource == :disk { waits.disk += wait } else { waits.graphics += wait }
}

fn Replay.is_due(self, resource: Resource, now: Time) -> Bool {
  @pools[Int(resource)].running.peek()?.ends_at == i128(now)
}

inline fn Replay.finish_due_units(edit self, resource: Resource, now: Time) {
  while @is_due(resource, now) {
    edit pool = @pools[Int(resource)]
    Running { job, unit, .. } = pool.running.pop(ends_sooner) else panic("a job is due")
    pool.free.push(unit)
    ticks = @jobs[job].base().actual.of(resource)
    if @pipeline.finish_unit(resource, unit, ticks) is some(completed) {
      @completed_at[completed.item] = now
    } else {
      @ready_at[job] = now
    }
  }
}
