// Runs a list of jobs through a Pipeline in simulated time, to see what weights and a depth would
// do.

pub module

import ./drfq { ClientId, Demand, Depth, Report, Resource, Time, Weights }
import ./pipeline { Pipeline }

// `client` is a position in the list of clients.
pub data Job { client: Size, arrives_at: Time = 0, estimate: Demand, actual: Demand }

pub data Outcome {
  // One for each client.
  reports: List<Report>,

  // One for each job. It's none if the job hadn't completed by `until`.
  completed_at: List<Time?>,
}

pub data UnknownClient { job: Size, client: Size }

UnknownClient is Shown {
  fn text(self) -> Text {
    "job {@job} is for client {@client}, which isn't in the list"
  }
}

// The jobs can be in any order. Those that arrive together are submitted in the order of the list.
pub fn run(clients: [Weights], jobs: [Job], depth: Depth, until: Time = Int.max_value()) -> Outcome
    fails UnknownClient {
  if jobs.find_where(job => job.client >= clients.size) is some(at) {
    fail UnknownClient { job: at, client: jobs[at].client }
  }

  var replay = Replay(clients, jobs, depth)
  while replay.next_event() is some(now) and now <= until {
    replay.step(Int(now)) catch _ { panic("events come in order, and only running jobs end") }
  }

  reports = replay.ids.map(id => replay.pipeline.report(id))
  Outcome { reports, completed_at: take replay.completed_at }
}

// A job is known by its position in `jobs`.
type Replay {
  jobs: [Job],
  pipeline: Pipeline<Size>,
  ids: List<ClientId>,
  completed_at: List<Time?>,

  // The jobs that are still to arrive, with the next one last.
  to_arrive: List<Size>,

  // What each resource is working on.
  running: [Running?; 3] = [none; 3],
}

// A job may end after the last time that an Int can hold.
type Running { job: Size, ends_at: i128 }

fn Replay.new(clients: [Weights], jobs: [Job], depth: Depth) -> Replay {
  var pipeline = Pipeline<Size>.new(depth), ids = List<ClientId>()
  for weights in clients { ids.push(pipeline.add_client(weights)) }

  var to_arrive: List<Size> = List.filled_by(jobs.size, at => at)
  to_arrive.sort_by_int(at => jobs[at].arrives_at)
  to_arrive.reverse()
  Replay { jobs, pipeline, ids, completed_at: List.filled(jobs.size, none), to_arrive }
}

fn Replay.next_event(self) -> i128? {
  var next = @to_arrive.last().map(at => i128(@jobs[at].arrives_at))
  for slot in @running {
    if slot is some(running) { next = min(next else running.ends_at, running.ends_at) }
  }

  next
}

// Completions and arrivals come first, so that an admission at the same time takes them into
// account.
fn Replay.step(edit self, now: Time) {
  @finish_if_due(:processor, now)
  for resource in [Resource.disk, Resource.graphics] {
    @finish_if_due(resource, now)

    // A job that needs no ticks here goes straight on, and may complete now too.
    while @start(resource, now) { @finish_if_due(resource, now) }
  }

  while @to_arrive.last() is some(at) and @jobs[at].arrives_at == now {
    @pipeline.submit(@ids[@jobs[at].client], at, @jobs[at].estimate, now)
    _ = @to_arrive.pop()
  }

  _ = @start(:processor, now)
}

// Returns whether the resource began a job.
fn Replay.start(edit self, resource: Resource, now: Time) -> Bool {
  job = @pipeline.start(resource, now) else return false
  @running[Int(resource)] = Running { job, ends_at: i128(now) + @jobs[job].actual.of(resource) }
  true
}

fn Replay.finish_if_due(edit self, resource: Resource, now: Time) {
  running = @running[Int(resource)] else return
  if running.ends_at != now { return }
  @running[Int(resource)] = none
  if @pipeline.finish(resource, @jobs[running.job].actual.of(resource)) is some(completed) {
    @completed_at[completed.item] = now
  }
}
