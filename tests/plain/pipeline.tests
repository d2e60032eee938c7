// Compares the pipeline with a plain version, which keeps a list of where each item has still to go
// and searches it. The order of admission comes from a Scheduler, which is compared separately.
import drfq { ClientId, Demand, Resource, Scheduler, Ticket, Units, Usage, Weights }
import random
import drfq/pipeline { Completed, IdleUnit, Pipeline, Skips, UnknownUnit }
import ../helpers { Small, demand_of }

// It's at the first resource of its `route`, on a unit or waiting for one.
type Trip { item: Int, ticket: Ticket, route: List<Resource>, unit: Int?, ticks: [Int; 3] = [0; 3] }

type Pair {
  pipeline: Pipeline<Int>,
  scheduler: Scheduler<Int>,
  counts: [Int; 3],
  ids: List<ClientId> = [],
  routes: List<List<Resource>> = [],

  // In the order of admission.
  trips: List<Trip> = [],
  consumed: [[Int; 3]; 2] = [[0; 3]; 2],
  now: Int = 0,
}

fn Pair.submit(edit self, client: Size, estimate: Demand, skips: Skips) {
  @pipeline.submit(@ids[client], @routes.size, estimate, @now, skips)
  @scheduler.submit(@ids[client], @routes.size, estimate, @now)
  var route: List<Resource> = [:processor]
  if not skips.disk { route.push(:disk) }
  if not skips.graphics { route.push(:graphics) }
  @routes.push(route)
}

fn Pair.set_paused(edit self, client: Size, is_paused: Bool) {
  id = @ids[client]
  if is_paused {
    @pipeline.pause(id)
    @scheduler.pause(id)
  } else {
    @pipeline.resume(id)
    @scheduler.resume(id)
  }

  expect @pipeline.is_paused(id) == is_paused
}

fn Pair.find(self, resource: Resource, unit: Int?) -> Size? {
  @trips.find_where(trip => trip.route[0] == resource and trip.unit == unit)
}

fn Pair.start(edit self, resource: Resource, unit: Int) {
  if unit >= @counts[Int(resource)] {
    expect @pipeline.start_unit(resource, unit, @now) fails UnknownUnit { .. }
    return
  }

  var expected: Int? = none
  if @find(resource, unit) is none {
    if resource == :processor and @scheduler.admit(@now) is some((item, ticket)) {
      @trips.push(Trip { item, ticket, route: @routes[item], unit: none })
    }

    if @find(resource, none) is some(at) {
      @trips[at].unit = unit
      expected = @trips[at].item
    }
  }

  expect @pipeline.start_unit(resource, unit, @now) == expected
}

fn Pair.finish(edit self, resource: Resource, unit: Int, ticks: u8) {
  if unit >= @counts[Int(resource)] {
    expect @pipeline.finish_unit(resource, unit, ticks) fails UnknownUnit { .. }
    return
  }

  at = @find(resource, unit) else {
    expect @pipeline.finish_unit(resource, unit, ticks) fails IdleUnit { .. }
    return
  }

  edit trip = @trips[at]
  trip.ticks[Int(resource)] = ticks
  trip.unit = none
  _ = trip.route.remove(0)
  @consumed[trip.ticket.client.index][Int(resource)] += ticks
  var expected: Completed<Int>? = none
  if trip.route.is_empty() {
    Trip { item, ticket, ticks: spent, .. } = @trips.remove(at)
    actual = demand_of((spent[0], spent[1], spent[2]))
    expected = Completed { client: ticket.client, item, actual, waited: ticket.waited }
    @scheduler.complete(ticket, actual)
  }

  expect @pipeline.finish_unit(resource, unit, ticks) == expected
}

type Step =
  | submit(Bool, (u8, u8, u8), Skips)
  | start(Resource, Small)
  | finish(Resource, Small, u8)
  | set_paused(Bool, Bool)

fn compare(depth: Int, counts: [Int; 3], steps: [Step]) {
  units = Units { processor: counts[0], disk: counts[1], graphics: counts[2] }
  var pair = Pair { pipeline: Pipeline(depth, units), scheduler: Scheduler(depth, units), counts }
  for weights in [Weights {}, Weights { disk: 3 }] {
    pair.ids.push(pair.pipeline.add_client(weights))
    _ = pair.scheduler.add_client(weights)
  }

  for step in steps {
    match step {
      :submit(client, ticks, skips) => pair.submit(Int(client), demand_of(ticks), skips)
      :start(resource, unit) => pair.start(resource, unit)
      :finish(resource, unit, ticks) => pair.finish(resource, unit, ticks)
      :set_paused(client, is_paused) => pair.set_paused(Int(client), is_paused)
    }

    pair.now += 1
    for id in pair.ids { expect pair.pipeline.report(id) == pair.scheduler.report(id) }
  }

  for client in 0..2 { pair.set_paused(client, false) }
  while pair.scheduler.waiting + pair.scheduler.in_flight > 0 {
    for resource in Resource.all {
      for unit in 0..counts[Int(resource)] {
        pair.start(resource, unit)
        pair.finish(resource, unit, 5)
      }
    }
  }

  for client, ticks in pair.consumed {
    expect pair.pipeline.report(pair.ids[client]).used
      == Usage { processor: ticks[0], disk: ticks[1], graphics: ticks[2] }
  }
}

test "it agrees with the plain version" (depth: u8, extra: [Small; 3], steps: List<Step>) {
  compare(depth % 8 + 1, [1 + extra[0], 1 + extra[1], 1 + extra[2]], steps)
}

// Generated lists are short, and seldom let many items overtake each other.
test "it agrees with the plain version over long runs" {
  var rng = random.new(each(1, 2)), steps = List<Step>()
  has_pauses = each(false, true)
  for _ in 0..2000 {
    (resource, unit, ticks) = (Resource.all[rng.below(3)], rng.below(3), u8(rng.below(256)))
    skips = Skips { disk: rng.below(3) == 0, graphics: rng.below(3) == 0 }
    steps.push(match rng.below(7) {
      0 => :submit(ticks % 2 == 0, (ticks, ticks % 7, ticks % 50), skips)
      1..=3 => :start(resource, unit)
      else => :finish(resource, unit, ticks)
    })

    if has_pauses and rng.below(20) == 0 {
      steps.push(:set_paused(rng.below(2) == 0, rng.below(2) == 0))
    }
  }

  compare(each(2, 30), each([1, 1, 1], [3, 1, 2], [3, 3, 1]), steps)
}
