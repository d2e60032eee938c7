// Takes a scheduler's items through the processor, the disk and the graphics engine in turn.
//
// A resource has one or more units, and each works on one item at a time. Call `start_unit` when a
// unit may have something to do, and `finish_unit` when it's done. `start` and `finish` are the
// same for unit 0.
//
// Each layer has its own words. The scheduler admits an item and completes it, once. In between, a
// unit starts it and finishes it at each resource that it visits.

pub module

import ./core/ready { Ready, ReadyQueue }
import ./core/resources { Prices }
import ./drfq {
  ClientId, ClockWentBack, Demand, Depth, Report, Resource, Scheduler, Ticket, Ticks, Time, Units,
  Weights,
}

pub type Skips = resources.Skips

// An item that has been through all the resources that it visits.
pub data Completed<T: Owned> { client: ClientId, item: T, actual: Demand, waited: Time }

// `finish` was called when unit 0 had no item, and changed nothing. It's the same mistake as
// IdleUnit, without the unit. Callers name it in their lists of failures, so the two can't be
// merged.
pub data NotRunning { resource: Resource }

NotRunning is Shown {
  fn text(self) -> Text { "nothing is running on the {@resource.name} resource" }
}

// `finish_unit` was called for a unit that had no item, and changed nothing.
pub data IdleUnit { resource: Resource, unit: Int }

IdleUnit is Shown {
  fn text(self) -> Text { "nothing is running on {@resource.name} unit {@unit}" }
}

// A call named a unit that doesn't exist, and changed nothing.
pub data UnknownUnit { resource: Resource, unit: Int }

UnknownUnit is Shown {
  fn text(self) -> Text { "there's no {@resource.name} unit {@unit}" }
}

// An item is on a unit of a resource or, with no unit, is ready for that resource.
internal data Place { resource: Resource, unit: Size? = none }

// An item that's in flight. Admissions are numbered from 0.
internal data Flight<T: Owned> {
  item: T,
  ticket: Ticket,
  admission_number: Int,
  actual: Demand = Demand {},
  place: ProofOnly<Place>,
}

// `running` has the slot of each unit's item. The processor's items come from the scheduler, so its
// `ready` stays empty.
type Stage { running: List<Size?>, ready: ReadyQueue = ReadyQueue() }

// An item keeps one slot in `flights` until it completes, and the stages refer to it by that.
pub type Pipeline<T: Owned> {
  pub readonly scheduler: Scheduler<T>,
  internal readonly flights: List<Flight<T>?> = [],
  internal readonly admitted: Int = 0,
  vacant: List<Size> = [],
  stages: [Stage; 3],
}
  claim every resource: Resource { @running(resource).size == @scheduler.units.of(resource) }
  claim @flights.count(slot => slot is not none) == @scheduler.in_flight
  // Each item is in exactly one place, and the units and queues hold nothing else.
  claim every resource: Resource {
    every unit, held in @running(resource) {
      if held is some(slot) {
        @flight(slot) is some(flight) and flight.place == Place { resource, unit }
      }
    }
  }
  claim every slot, held in @flights {
    if held is some(flight) and flight.place.unit is some(unit) {
      unit < @running(flight.place.resource).size and @running(flight.place.resource)[unit] == slot
    }
  }
  claim every resource: Resource {
    every entry: Ready {
      @stages[Int(resource)].ready.count(entry) == Int(
        @flight(entry.slot) is some(flight)
          and flight.is_ready_for(resource)
          and flight.admission_number == entry.admission_number
      )
    }
  }
  claim every held in @flights {
    if held is some(flight) {
      flight.is_on_course() and flight.admission_number < @admitted
    }
  }
  // A new item never takes another's slot.
  claim every slot in @vacant { slot < @flights.size and @flights[slot] is none }
  claim every later in 0..@vacant.size {
    every earlier in 0..later { @vacant[earlier] != @vacant[later] }
  }

// `depth` is the most items that may be at the resources or between them, however many units are
// free.
pub fn Pipeline.new(depth: Depth, units: Units = Units {}) -> Pipeline<T> {
  claim identical(result.scheduler, Scheduler<T>.new(depth, units)) and result.flights.size == 0
  claim result.admitted == 0

  stages = [Stage(units.processor), Stage(units.disk), Stage(units.graphics)]
  Pipeline { scheduler: Scheduler(depth, units), stages }
}

fn Stage.new(units: Size) -> Stage { Stage { running: List.filled(units, none) } }

pub fn Pipeline.add_client(edit self, weights: Weights = Weights {}) -> ClientId {
  claim identical(self, Pipeline { ..old self, scheduler: @scheduler })
  claim not (old @scheduler).has(result)
  claim @scheduler.account(result).prices == Prices(weights, @scheduler.units)

  @scheduler.add_client(weights)
}

// The earliest time that `submit` and a free processor accept.
pub fn Pipeline.earliest_time(self) -> Time { @scheduler.earliest_time() }

// An item visits every resource that isn't in `skips`, even one that it's estimated not to need. A
// refused item is dropped, so check `now` against `earliest_time` first if you have no copy.
pub fn Pipeline.submit(
  edit self,
  id: ClientId,
  take item: T,
  estimate: Demand,
  now: Time,
  skips: Skips = Skips {},
) fails ClockWentBack {
  claim fails == (now < (old self).earliest_time())
  claim if fails { identical(self, old self) }
  claim identical(self, Pipeline { ..old self, scheduler: @scheduler })
  claim if succeeds {
    @scheduler.queue(id).last() is some(added)
      and identical(added.item, old item)
      and added.estimate == estimate
      and added.skips == skips
      and added.submitted_at == now
  }

  @scheduler.enqueue(id, item, estimate, skips, now)
}

// Holds the client's items that haven't been admitted. The rest go on through the resources.
pub fn Pipeline.pause(edit self, id: ClientId) {
  claim identical(self, Pipeline { ..old self, scheduler: @scheduler })
  claim @is_paused(id) and @scheduler.keeps_items(old @scheduler, id)

  @scheduler.pause(id)
}

// A free processor may have an item afterward, so start it again.
pub fn Pipeline.resume(edit self, id: ClientId) {
  claim identical(self, Pipeline { ..old self, scheduler: @scheduler })
  claim not @is_paused(id) and @scheduler.keeps_items(old @scheduler, id)

  @scheduler.resume(id)
}

pub fn Pipeline.is_paused(self, id: ClientId) -> Bool { @scheduler.is_paused(id) }

pub fn Pipeline.report(self, id: ClientId) -> Report { @scheduler.report(id) }

// Returns the item that a unit should begin, or none if it's busy or nothing is ready for it. An
// item is admitted only when a processor can begin it, so that the choice is made as late as
// possible. That's the only time that `now` is read.
pub fn Pipeline.start_unit(edit self, resource: Resource, unit: Int, now: Time) -> edit T?
    fails ClockWentBack | UnknownUnit {
  slot = try @start_known_unit(resource, @known_unit(resource, unit), now)
  (try @flights[slot]).item
}

// Starts unit 0, which always exists.
pub fn Pipeline.start(edit self, resource: Resource, now: Time) -> edit T? fails ClockWentBack {
  slot = try @start_known_unit(resource, 0, now)
  (try @flights[slot]).item
}

// Records the ticks that a unit's item consumed there, and passes the item on. After the last
// resource that the item visits, it corrects the item's estimate and returns it.
pub inline fn Pipeline.finish_unit(
  edit self,
  resource: Resource,
  unit: Int,
  ticks: Ticks,
) -> Completed<T>? fails IdleUnit | UnknownUnit {
  claim (fails UnknownUnit) == not (0 <= unit < @scheduler.units.of(resource))
  claim succeeds == ((old self).running(resource).get(unit) is some(held) and held is not none)
  claim if fails { identical(self, old self) }

  known = @known_unit(resource, unit)
  if @running(resource)[known] is none { fail IdleUnit { resource, unit } }
  @finish_busy_unit(resource, known, ticks)
}

// Finishes unit 0, which always exists.
pub fn Pipeline.finish(edit self, resource: Resource, ticks: Ticks) -> Completed<T>?
    fails NotRunning {
  claim fails == ((old self).running(resource)[0] is none)
  claim if fails { identical(self, old self) }

  if @running(resource)[0] is none { fail NotRunning { resource } }
  @finish_busy_unit(resource, 0, ticks)
}

// The items that are ready for a resource and that no unit has started, in no particular order.
internal fn Pipeline.queued_for<T: Owned + Copy>(self, resource: Resource) -> List<T> {
  entries = @stages[Int(resource)].ready.unordered()
  entries.map(entry => @flights[entry.slot]?.item else panic("a ready item is in flight"))
}

fn Pipeline.known_unit(self, resource: Resource, unit: Int) -> Size fails UnknownUnit {
  if not (0 <= unit < @running(resource).size) { fail UnknownUnit { resource, unit } }
  unit
}

// The slot of each unit's item.
internal fn Pipeline.running(self, resource: Resource) -> [Size?] { @stages[Int(resource)].running }

// Returns the slot of the item that the unit begins.
//
// This, `finish_unit`, `finish_busy_unit` and `ReadyQueue.pop` are inline for speed. A caller that
// names its resource, as the replay does, then gets code for just that one.
inline fn Pipeline.start_known_unit(edit self, resource: Resource, unit: Size, now: Time) -> Size?
    fails ClockWentBack {
  proved require unit < @running(resource).size

  // A busy unit gets nothing, and a free one never stands idle beside an item that's ready for it.
  claim if succeeds { (result is not none) == (old self).can_start(resource, unit) }
  claim if fails { resource == :processor and identical(self, old self) }

  // No other unit or item is disturbed.
  claim if succeeds and result is some(slot) {
    @changes_only(old self, resource, unit, slot) and @running(resource)[unit] == slot
  } else {
    identical(self, Pipeline { ..old self, scheduler: @scheduler })
  }

  // What a processor begins is the oldest item of an unpaused client's, and its wait ends now.
  claim if succeeds and resource == :processor and result is some(slot) {
    (old self).flight(slot) is none
      and @flight(slot) is some(flight)
      and flight.admission_number == old @admitted
      and flight.is_admitted_from(old @scheduler, now)
  }

  // Any other unit begins the ready item that was admitted earliest.
  claim if succeeds and resource != :processor and result is some(slot) {
    (old self).flight(slot) is some(flight)
      and flight.is_ready_for(resource)
      and identical(
        @flight(slot),
        some(Flight { ..flight, place: proof_only(Place { resource, unit }) }),
      )
      and every held in old @flights {
        if held is some(other) and other.is_ready_for(resource) {
          flight.admission_number <= other.admission_number
        }
      }
  }

  if @running(resource)[unit] is not none { return none }
  if resource == :processor { return @admit_to_processor(unit, now) }

  prove every slot, held in @flights {
    if held is some(flight) and flight.is_ready_for(resource) {
      @stages[Int(resource)].ready.count(Ready { admission_number: flight.admission_number, slot })
        == 1
    }
  }

  edit stage = @stages[Int(resource)]
  Ready { slot, .. } = try stage.ready.pop()
  stage.running[unit] = slot
  edit flight = @flights[slot] else panic("a ready item is in flight")
  flight.place = proof_only(Place { resource, unit })
  slot
}

// Admits the scheduler's next item to a free processor, and returns its slot.
fn Pipeline.admit_to_processor(edit self, unit: Size, now: Time) -> Size? fails ClockWentBack {
  proved require unit < @running(:processor).size and @running(:processor)[unit] is none

  (item, ticket) = try @scheduler.admit(now)
  spec place = Place { resource: :processor, unit }
  slot = @vacant.pop() else @flights.size
  if slot == @flights.size { @flights.push(none) }
  @flights[slot] = Flight { item, ticket, admission_number: @admitted, place: proof_only(place) }
  @admitted += 1
  @stages[Int(Resource.processor)].running[unit] = slot
  slot
}

// Takes the item off a busy unit.
inline fn Pipeline.finish_busy_unit(
  edit self,
  resource: Resource,
  unit: Size,
  ticks: Ticks,
) -> Completed<T>? {
  proved require unit < @running(resource).size and @running(resource)[unit] is not none

  spec at = (old self).running(resource)[unit] else 0

  claim @changes_only(old self, resource, unit, at) and @running(resource)[unit] is none

  // The ticks go to the unit's item, which is then ready for its next resource or else comes out.
  claim (old self).flight(at) is some(before) and {
    actual = with_ticks(before.actual, resource, ticks)
    if next_visit(before.ticket.skips, resource) is some(next) {
      result is none
        and identical(
          @flight(at),
          some(Flight { ..before, actual, place: proof_only(Place { resource: next }) }),
        )
        and identical(@scheduler, old @scheduler)
    } else {
      @flight(at) is none
        and result is some(completed)
        and identical(completed.item, before.item)
        and completed.client == before.ticket.client
        and completed.waited == before.ticket.waited
        and completed.actual == actual
    }
  }

  slot = @stages[Int(resource)].running[unit].take() else panic("the unit is busy")
  edit flight = @flights[slot] else panic("a running item is in flight")
  flight.actual = with_ticks(flight.actual, resource, ticks)
  if next_visit(flight.ticket.skips, resource) is some(next) {
    flight.place = proof_only(Place { resource: next })
    @stages[Int(next)].ready.push(Ready { admission_number: flight.admission_number, slot })
    return none
  }

  @vacant.push(slot)
  complete_flight(edit @scheduler, @flights[slot].take() else panic("a running item is in flight"))
}

fn next_visit(skips: Skips, after: Resource) -> Resource? {
  // It's the first later resource that isn't skipped.
  claim if result is some(next) { Int(next) > Int(after) and not skips.has(next) }
  claim every later: Resource {
    Int(later) <= Int(after)
      or skips.has(later)
      or (result is some(next) and Int(next) <= Int(later))
  }

  if after == :processor and not skips.disk { return :disk }
  if after != :graphics and not skips.graphics { :graphics } else { none }
}

fn with_ticks(demand: Demand, resource: Resource, ticks: Ticks) -> Demand {
  match resource {
    :processor => Demand { ..demand, processor: ticks }
    :disk => Demand { ..demand, disk: ticks }
    :graphics => Demand { ..demand, graphics: ticks }
  }
}

// Gives the scheduler back the ticket of an item that has finished its last visit.
fn complete_flight<T: Owned>(edit scheduler: Scheduler<T>, take flight: Flight<T>) -> Completed<T> {
  Flight { item, ticket, actual, .. } = take flight
  completed = Completed { client: ticket.client, item, actual, waited: ticket.waited }
  scheduler.complete(ticket, actual)
  completed
}

// The claims above are written in these terms.

internal spec fn Pipeline.flight(self, slot: Int) -> Flight<T>? {
  if 0 <= slot < @flights.size { @flights[slot] } else { none }
}

internal spec fn Flight.is_ready_for(self, resource: Resource) -> Bool {
  @place == Place { resource }
}

// It doesn't queue for the processor, and is never at a resource that it skips. It has ticks only
// from those that have finished it.
spec fn Flight.is_on_course(self) -> Bool {
  not @is_ready_for(:processor)
    and not @ticket.skips.has(@place.resource)
    and every resource: Resource {
      (Int(resource) < Int(@place.resource) and not @ticket.skips.has(resource))
        or @actual.of(resource) == 0
    }
}

spec fn Flight.is_admitted_from(self, scheduler: Scheduler<T>, now: Time) -> Bool {
  oldest = scheduler.queue(@ticket.client)[0]
  not scheduler.is_paused(@ticket.client)
    and identical(@item, oldest.item)
    and @ticket.skips == oldest.skips
    and @ticket.waited == now - oldest.submitted_at
}

internal spec fn Pipeline.can_start(self, resource: Resource, unit: Size) -> Bool {
  @running(resource)[unit] is none
    and if resource == :processor {
      @scheduler.has_work() and @scheduler.in_flight < @scheduler.depth
    } else {
      any held in @flights { held is some(flight) and flight.is_ready_for(resource) }
    }
}

// Every other unit and slot is as it was.
spec fn Pipeline.changes_only(
  self,
  before: Pipeline<T>,
  resource: Resource,
  unit: Size,
  slot: Size,
) -> Bool {
  (every other: Resource {
    @running(other).size == before.running(other).size and every at, held in @running(other) {
      (other == resource and at == unit) or held == before.running(other)[at]
    }
  })
    and every other: Size {
      other == slot or identical(@flight(other), before.flight(other))
    }
}
