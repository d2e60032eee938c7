// Takes a scheduler's items through the processor, the disk and the graphics engine in turn.
//
// Each resource works on one item at a time, in the order of admission. Call `start` when a
// resource may have something to do, and `finish` when it's done. If your resources work on several
// items at once, use the Scheduler directly.

pub module

import ./drfq {
  ClientId, ClockWentBack, Demand, Depth, Report, Resource, Scheduler, Ticket, Ticks, Time, Weights,
}

// An item that has been through all three resources.
pub data Completed<T: Owned> { client: ClientId, item: T, actual: Demand, waited: Time }

// `finish` was called for a resource that had no item, and changed nothing.
pub data NotRunning { resource: Resource }

NotRunning is Shown {
  fn text(self) -> Text { "nothing is running on the {@resource.name} resource" }
}

type Flight<T: Owned> { item: T, ticket: Ticket, actual: Demand = Demand {} }

// A stage is done with the first `passed` flights, and is working on the next if it's busy.
type Stage { passed: Size = 0, is_busy: Bool = false }

// Items stay where they are in `flights`, oldest first, and only the stages' counts move.
pub type Pipeline<T: Owned> {
  pub readonly scheduler: Scheduler<T>,
  flights: Deque<Flight<T>>,
  stages: [Stage; 3],
}

// `depth` is the most items that may be at the resources or between them.
pub fn Pipeline.new(depth: Depth) -> Pipeline<T> {
  Pipeline { scheduler: Scheduler(depth), flights: Deque(), stages: [Stage {}; 3] }
}

pub fn Pipeline.add_client(edit self, weights: Weights = Weights {}) -> ClientId {
  @scheduler.add_client(weights)
}

pub fn Pipeline.submit(edit self, id: ClientId, take item: T, estimate: Demand, now: Time)
    fails ClockWentBack {
  @scheduler.submit(id, item, estimate, now)
}

pub fn Pipeline.report(self, id: ClientId) -> Report { @scheduler.report(id) }

// Returns the item that a resource should begin, or none if it's busy or nothing is ready for it.
// An item is admitted only when the processor can begin it, so that the choice is made as late as
// possible. That's the only time that `now` is read.
pub fn Pipeline.start(edit self, resource: Resource, now: Time) -> edit T? fails ClockWentBack {
  at = Int(resource)
  if @stages[at].is_busy { return none }
  if resource == :processor {
    (item, ticket) = try @scheduler.admit(now)
    @flights.push_back(Flight { item, ticket })
  } else if @stages[at].passed == @stages[at - 1].passed {
    return none
  }

  @stages[at].is_busy = true
  @flights[@stages[at].passed].item
}

// Records the ticks that a resource's item consumed there, and passes the item on. After the
// graphics engine, it corrects the item's estimate and returns it.
pub fn Pipeline.finish(edit self, resource: Resource, ticks: Ticks) -> Completed<T>?
    fails NotRunning {
  edit stage = @stages[Int(resource)]
  if not stage.is_busy { fail NotRunning { resource } }
  edit actual = @flights[stage.passed].actual
  match resource {
    :processor => actual.processor = ticks
    :disk => actual.disk = ticks
    :graphics => actual.graphics = ticks
  }

  stage.is_busy = false
  stage.passed += 1
  if resource == :graphics { @complete_oldest() } else { none }
}

fn Pipeline.complete_oldest(edit self) -> Completed<T> {
  Flight { item, ticket, actual } = @flights.pop_front() else panic("a busy stage has an item")
  for edit stage in @stages { stage.passed -= 1 }
  completed = Completed { client: ticket.client, item, actual, waited: ticket.waited }
  @scheduler.complete(ticket, actual)
  completed
}
