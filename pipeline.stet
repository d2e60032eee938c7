// Takes a scheduler's items through the processor, the disk and the graphics engine in turn.
//
// Each resource works on one item at a time, in the order of admission. Call `start` when a
// resource may have something to do, and `finish` when it's done. If your resources work on several
// items at once, use the Scheduler directly.

pub module

import ./core/resources { Prices }
import ./drfq {
  ClientId, ClockWentBack, Demand, Depth, Report, Resource, Scheduler, Ticket, Ticks, Time, Weights,
}

// An item that has been through all three resources.
pub data Completed<T: Owned> { client: ClientId, item: T, actual: Demand, waited: Time }

// `finish` was called for a resource that had no item, and changed nothing.
pub data NotRunning { resource: Resource }

NotRunning is Shown {
  fn text(self) -> Text { "nothing is running on the {@resource.name} resource" }
}

internal data Flight<T: Owned> { item: T, ticket: Ticket, actual: Demand = Demand {} }

// A stage is done with the first `passed` flights, and is working on the next if it's busy.
internal data Stage { passed: Size = 0, is_busy: Bool = false }

// Items stay where they are in `flights`, oldest first, and only the stages' counts move.
pub type Pipeline<T: Owned> {
  pub readonly scheduler: Scheduler<T>,
  internal readonly flights: Deque<Flight<T>>,
  internal readonly stages: [Stage; 3],
}
  // An item reaches a resource only when the one before is done with it, and leaves after the last.
  claim @stages[0].begun() == @flights.size and @flights.size == @scheduler.in_flight
  claim @stages[1].begun() <= @stages[0].passed and @stages[2].begun() <= @stages[1].passed
  claim @stages[2].passed == 0
  // It has no ticks yet from the resources that are still to finish it.
  claim every at, flight in @flights.items() {
    (at < @stages[0].passed or flight.actual.processor == 0)
      and (at < @stages[1].passed or flight.actual.disk == 0)
      and flight.actual.graphics == 0
  }

// `depth` is the most items that may be at the resources or between them.
pub fn Pipeline.new(depth: Depth) -> Pipeline<T> {
  claim identical(result.scheduler, Scheduler<T>.new(depth)) and result.flights.size == 0

  Pipeline { scheduler: Scheduler(depth), flights: Deque(), stages: [Stage {}; 3] }
}

pub fn Pipeline.add_client(edit self, weights: Weights = Weights {}) -> ClientId {
  claim identical(self, Pipeline { ..old self, scheduler: @scheduler })
  claim not (old @scheduler).has(result) and @scheduler.account(result).prices == Prices(weights)

  @scheduler.add_client(weights)
}

pub fn Pipeline.submit(edit self, id: ClientId, take item: T, estimate: Demand, now: Time)
    fails ClockWentBack {
  claim identical(self, Pipeline { ..old self, scheduler: @scheduler })
  claim if succeeds {
    @scheduler.queue(id).last() is some(added)
      and identical(added.item, old item)
      and added.estimate == estimate
      and added.submitted_at == now
  }

  @scheduler.submit(id, item, estimate, now)
}

pub fn Pipeline.report(self, id: ClientId) -> Report { @scheduler.report(id) }

// Returns the item that a resource should begin, or none if it's busy or nothing is ready for it.
// An item is admitted only when the processor can begin it, so that the choice is made as late as
// possible. That's the only time that `now` is read.
pub fn Pipeline.start(edit self, resource: Resource, now: Time) -> edit T? fails ClockWentBack {
  at = try @begin(resource, now)
  @flights[at].item
}

// Returns the position in `flights` of the item that the resource begins.
fn Pipeline.begin(edit self, resource: Resource, now: Time) -> Size? fails ClockWentBack {
  // A free resource never stands idle beside an item that's ready for it.
  claim if succeeds { (result is not none) == (old self).can_start(resource) }
  claim if fails { resource == :processor and identical(self, old self) }

  // It begins the oldest item that it hasn't had, and no other resource is disturbed.
  claim if succeeds and result is some(position) {
    @stages[Int(resource)].is_busy and position == @stages[Int(resource)].passed
  } else {
    @stages == old @stages
  }

  claim every at, stage in @stages {
    stage.passed == (old @stages)[at].passed and (at == Int(resource) or stage == (old @stages)[at])
  }

  claim identical(@flights.items()[..old @flights.size], (old @flights).items())

  // What the processor begins is the oldest item of its client's, and its wait ends now.
  claim if succeeds and resource == :processor and result is some(position) {
    flight = @flights[position]
    oldest = (old @scheduler).queue(flight.ticket.client)[0]
    identical(flight.item, oldest.item) and flight.ticket.waited == now - oldest.submitted_at
  }

  at = Int(resource)
  if @stages[at].is_busy { return none }
  if resource == :processor {
    (item, ticket) = try @scheduler.admit(now)
    @flights.push_back(Flight { item, ticket })
  } else if @stages[at].passed == @stages[at - 1].passed {
    return none
  }

  @stages[at].is_busy = true
  @stages[at].passed
}

// Records the ticks that a resource's item consumed there, and passes the item on. After the
// graphics engine, it corrects the item's estimate and returns it.
pub fn Pipeline.finish(edit self, resource: Resource, ticks: Ticks) -> Completed<T>?
    fails NotRunning {
  spec before = (old @stages)[Int(resource)]

  claim fails == not before.is_busy
  claim if fails { identical(self, old self) }
  claim not @stages[Int(resource)].is_busy

  // The ticks go to the item that the resource was running, and to no other.
  claim if succeeds and resource != :graphics {
    flight = (old @flights)[before.passed]
    actual = if resource == :processor {
      Demand { ..flight.actual, processor: ticks }
    } else {
      Demand { ..flight.actual, disk: ticks }
    }

    identical(
      @flights.items(),
      (old @flights).items().with_item_at(before.passed, Flight { ..flight, actual }),
    ) and identical(@scheduler, old @scheduler)
  }

  // Each item comes out as it's finished by the graphics engine, with the ticks that it was given.
  claim if succeeds { (result is not none) == (resource == :graphics) }
  claim if succeeds and result is some(completed) {
    oldest = (old @flights)[0]
    identical(completed.item, oldest.item)
      and completed.client == oldest.ticket.client
      and completed.waited == oldest.ticket.waited
      and completed.actual == Demand { ..oldest.actual, graphics: ticks }
      and identical(@flights.items(), (old @flights).items()[1..])
  }

  edit stage = @stages[Int(resource)]
  if not stage.is_busy { fail NotRunning { resource } }
  edit actual = @flights[stage.passed].actual
  match resource {
    :processor => actual.processor = ticks
    :disk => actual.disk = ticks
    :graphics => actual.graphics = ticks
  }

  stage.is_busy = false
  stage.passed += 1
  if resource != :graphics { return none }

  oldest = @flights.pop_front() else panic("a busy stage has an item")
  for edit each_stage in @stages { each_stage.passed -= 1 }
  complete(edit @scheduler, oldest)
}

fn complete<T: Owned>(edit scheduler: Scheduler<T>, take flight: Flight<T>) -> Completed<T> {
  Flight { item, ticket, actual } = take flight
  completed = Completed { client: ticket.client, item, actual, waited: ticket.waited }
  scheduler.complete(ticket, actual)
  completed
}

internal spec fn Stage.begun(self) -> Int { @passed + Int(@is_busy) }

spec fn Pipeline.can_start(self, resource: Resource) -> Bool {
  stage = @stages[Int(resource)]
  not stage.is_busy
    and if resource == :processor {
      @scheduler.waiting > 0 and @flights.size < @scheduler.depth
    } else {
      stage.passed < @stages[Int(resource) - 1].passed
    }
}
