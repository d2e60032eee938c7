// Rules about whole runs. This file is only here for its proofs, and users can't import it.
//
// A Run is any caller that gives each ticket back to the scheduler that issued it. It makes the
// real calls, and keeps its own records of one client, the watched one. Its claims hold at the
// start and after each call, so they hold after any calls in any order.
part proofs/run

import ./core/clock { Charge, reading, reading_has_every_cost }
import ./core/horizon { Horizon }
import ./core/resources { Prices }
import ./drfq {
  ClientId, Demand, Depth, Resource, Scheduler, Ticket, Time, Ticks, Units, VirtualTime, Weights,
}
import ./pipeline { Completed, Flight, Pipeline, Skips, UnknownUnit }

pub type Run {
  scheduler: Scheduler<Int>,
  tickets: List<Ticket> = [],
  watched: ClientId,

  // The watched client's items, as they were submitted and as they came out.
  submitted: List<Submission> = [],
  admitted: List<Admission> = [],
  consumed: List<Demand> = [],

  // Whether the caller's last word to it was a pause.
  is_paused: Bool = false,

  // What its clock should be if it never overestimates: the virtual time at which it last resumed,
  // or its clock then if that's later, plus what its items have cost since.
  prices: Prices,
  fair_clock: VirtualTime = 0,
  has_overestimated: Bool = false,

  // Each time that it resumed or had an item admitted, or turned out to have underestimated one.
  charges: List<Charge> = [],

  // A rival's clock, and how often the watched client has since been admitted at or before it.
  mark: VirtualTime = 0,
  passes: Passes = Passes {},

  // How much of the mark the virtual time had reached when it was set. The rest is the rival's
  // debt.
  reached: VirtualTime = 0,
}
  claim @scheduler.has(@watched) and @scheduler.in_flight == @tickets.size
  claim @scheduler.is_paused(@watched) == @is_paused

  // Its items come out in the order that they went in, each once, and the rest are still waiting.
  claim @admitted.size + @scheduler.queue(@watched).size == @submitted.size
  claim every at, admission in @admitted {
    admission.item == @submitted[at].item and admission.waited == admission.at - @submitted[at].at
  }
  claim every at, waiting in @scheduler.queue(@watched) {
    submission = @submitted[@admitted.size + at]
    waiting.item == submission.item and waiting.submitted_at == submission.at
  }

  // Its recorded use is what it consumed, plus the estimates of the tickets that aren't back yet.
  claim every resource: Resource {
    @scheduler.account(@watched).used.of(resource)
      == @consumed.sum(actual => actual.of(resource))
        + @tickets.sum(ticket => if ticket.client == @watched {
          ticket.estimate.of(resource)
        } else {
          0
        })
  }

  // Its waiting times and counts are those of its items.
  claim @scheduler.tally(@watched).total_wait == @admitted.sum(admission => admission.waited)
  claim is_longest(@scheduler.tally(@watched).longest_wait, @admitted)
  claim @scheduler.tally(@watched).in_flight == @tickets.count(ticket => ticket.client == @watched)
  claim @scheduler.tally(@watched).completed == @consumed.size

  // Whatever the others do, a client that never overestimates pays for its own items and no more,
  // and the virtual time never passes it while it waits unpaused.
  claim @scheduler.account(@watched).prices == @prices
  claim if not @has_overestimated {
    @scheduler.account(@watched).clock.start == @fair_clock
      and (@is_paused
        or @scheduler.queue(@watched).size == 0
        or @scheduler.virtual_time <= @fair_clock)
  }

  // Whatever it estimates, a refund never pays for idle time or for another item: its clock is past
  // each point that it was brought up to, by at least the cost of all that it has had since.
  claim every at, charge in @charges {
    @scheduler.account(@watched).clock.start
      >= charge.from + @charges[at..].sum(later => later.cost)
  }

  // It's charged for those and nothing else, so it gets all of the refund that this leaves.
  claim @scheduler.account(@watched).clock.charges == @charges
  claim every ticket in @tickets {
    ticket.client != @watched
      or (@charges.get(ticket.charge_index) is some(charge) and charge.from == ticket.horizon)
  }

  // Whatever it estimates and consumes, it gets at most three depths of items in ahead of a rival,
  // and one more for each of its cheapest ticks that the rival was in debt.
  claim (@passes.early + @passes.late - 3 * @scheduler.depth) * cheapest_tick(@prices)
    <= @mark - @reached
  claim @reached <= @mark and @reached <= @scheduler.virtual_time
  claim horizon_gains(@scheduler.horizon(@watched), @scheduler.depth, @reached, @passes.early)
  claim @passes.late == 0 or (@passes.late - 1) * cheapest_tick(@prices) <= @mark - @reached
  claim are_paid_for(@passes, @charges, @reached, cheapest_tick(@prices))

  // A ticket always meets the requirements of `complete`.
  claim every ticket in @tickets {
    @scheduler.has(ticket.client) and ticket.virtual_start <= @scheduler.virtual_time
  }

data Submission { item: Int, at: Time }
data Admission { item: Int, at: Time, waited: Time }

// The early passes come before the horizon gets to `reached`, and the late ones after. `first_late`
// is a position in the charges.
data Passes { early: Size = 0, late: Size = 0, first_late: Size = 0 }

// The watched client can have any id, since `others` are added before it.
pub fn Run.new(depth: Depth, units: Units, others: [Weights], weights: Weights) -> Run {
  var scheduler = Scheduler<Int>.new(depth, units)
  for each_weights in others { _ = scheduler.add_client(each_weights) }
  watched = scheduler.add_client(weights)
  Run { scheduler, watched, prices: Prices(weights, units) }
}

pub fn Run.add_client(edit self, weights: Weights) -> ClientId { @scheduler.add_client(weights) }

// Starts to count passes of any clock, such as a newcomer's or that of a client in debt.
pub fn Run.set_mark(edit self, mark: VirtualTime) {
  @mark = mark
  @reached = min(mark, @scheduler.virtual_time)
  @passes = Passes {}
}

pub fn Run.submit(edit self, id: ClientId, item: Int, estimate: Demand, now: Time) {
  @scheduler.submit(id, item, estimate, now)
  if id != @watched { return }
  if @submitted.size == @admitted.size and not @is_paused {
    @fair_clock = max(@fair_clock, @scheduler.virtual_time)
    @charges.push(Charge { from: @scheduler.virtual_time })
  }

  @submitted.push(Submission { item, at: now })
}

pub fn Run.pause(edit self, id: ClientId) {
  @scheduler.pause(id)
  if id == @watched { @is_paused = true }
}

pub fn Run.resume(edit self, id: ClientId) {
  @scheduler.resume(id)
  if id != @watched { return }
  if @submitted.size > @admitted.size and @is_paused {
    @fair_clock = max(@fair_clock, @scheduler.virtual_time)
    @charges.push(Charge { from: @scheduler.virtual_time })
  }

  @is_paused = false
}

pub fn Run.admit(edit self, now: Time) {
  // While it's paused, none of its items is admitted.
  claim if old @is_paused { @admitted == old @admitted }

  // Nobody else's pause holds it up.
  claim if succeeds and not @is_paused and old (@admitted.size < @submitted.size) {
    @tickets.size == min(old @tickets.size + 1, @scheduler.depth)
  }

  // No admission ahead of an unpaused rival who's waiting at the mark goes uncounted.
  claim every rival: ClientId {
    before = old @scheduler
    if before.has(rival)
        and not before.is_paused(rival)
        and before.queue(rival).size > 0
        and before.account(rival).clock.start <= @mark {
      @passes.early + @passes.late - old (@passes.early + @passes.late)
        == @admitted.size - old @admitted.size
    }
  }

  proof passes_move_the_clock(@passes, @charges, @reached, cheapest_tick(@prices))
  (item, ticket) = @scheduler.admit(now) else return
  if ticket.client == @watched {
    @admitted.push(Admission { item, at: now, waited: ticket.waited })
    @fair_clock += @prices.cost_of(ticket.estimate)
    @charges.push(Charge {
      from: ticket.horizon,
      cost: @prices.cost_of(ticket.estimate),
      is_estimate: true,
    })

    if ticket.virtual_start <= @mark {
      if @passes.late == 0 { @passes.first_late = ticket.charge_index }
      if ticket.horizon < @reached { @passes.early += 1 } else { @passes.late += 1 }
    }
  }

  @tickets.push(ticket)
}

// Completes any one of the items in flight.
pub fn Run.complete(edit self, at: Size, actual: Demand) {
  ticket = @tickets.remove(at)
  if ticket.client == @watched {
    @consumed.push(actual)
    correction = @prices.cost_of(actual) - @prices.cost_of(ticket.estimate)
    @fair_clock += correction
    @charges[ticket.charge_index].is_estimate = false
    if correction < 0 {
      @has_overestimated = true
      @charges[ticket.charge_index].cost = @prices.cost_of(actual)
    } else if correction > 0 {
      @charges.push(Charge { cost: correction })
    }
  }

  @scheduler.complete(ticket, actual)
  proof reading_has_every_cost(@charges)
}

// This is the spec's rule, in terms of what a caller reads.
pub proof fn use_is_exact_after_corrections(run: Run, resource: Resource) {
  claim if run.scheduler.report(run.watched) returns report {
    report.in_flight > 0
      or report.used.of(resource) == run.consumed.sum(actual => actual.of(resource))
  }
}

spec fn cheapest_tick(prices: Prices) -> Int {
  min(prices.processor, min(prices.disk, prices.graphics))
}

spec fn is_longest(wait: Int, admitted: [Admission]) -> Bool {
  (every admission in admitted { admission.waited <= wait })
    and (wait == 0 or any admission in admitted { admission.waited == wait })
}

// In a PaddedRun, the watched client's items are all alike, and it estimates up to twice what each
// consumes. The others may do anything.
pub type PaddedRun {
  scheduler: Scheduler<Int>,
  tickets: List<Ticket> = [],
  watched: ClientId,
  estimate: Demand,
  actual: Demand,

  // What each item costs, and how much more its estimate does.
  cost: VirtualTime,
  padding: VirtualTime,

  // The charges that it would have if it estimated exactly, and was only brought up to the virtual
  // time when it came back.
  exact: List<Charge> = [],
}
  claim @scheduler.has(@watched) and 0 <= @padding <= @cost
  claim @scheduler.account(@watched).prices.cost_of(@actual) == @cost
  claim @scheduler.account(@watched).prices.cost_of(@estimate) == @cost + @padding
  claim every waiting in @scheduler.queue(@watched) { waiting.estimate == @estimate }
  claim every ticket in @tickets { ticket.client != @watched or ticket.estimate == @estimate }

  // Its charges differ from those only by the padding that's in flight, and by horizons that are
  // too far back to matter.
  claim is_padded(@scheduler.account(@watched).clock.charges, @exact, @padding)
  claim @scheduler.account(@watched).clock.charges.count(charge => charge.is_estimate)
    == @scheduler.tally(@watched).in_flight
  claim trails_enough(@scheduler, @watched, reading(@exact), @cost)

pub fn PaddedRun.new(
  depth: Depth,
  units: Units,
  others: [Weights],
  weights: Weights,
  estimate: Demand,
  actual: Demand,
) -> PaddedRun {
  require actual.processor <= estimate.processor <= 2 * actual.processor
  require actual.disk <= estimate.disk <= 2 * actual.disk
  require actual.graphics <= estimate.graphics <= 2 * actual.graphics

  var scheduler = Scheduler<Int>.new(depth, units)
  for each_weights in others { _ = scheduler.add_client(each_weights) }
  watched = scheduler.add_client(weights)
  prices = Prices(weights, units)
  cost = prices.cost_of(actual)
  PaddedRun { scheduler, watched, estimate, actual, cost, padding: prices.cost_of(estimate) - cost }
}

pub fn PaddedRun.add_client(edit self, weights: Weights) -> ClientId {
  @scheduler.add_client(weights)
}

pub fn PaddedRun.submit(edit self, id: ClientId, others_estimate: Demand, now: Time) {
  is_back = @scheduler.report(id).waiting == 0 and not @scheduler.is_paused(id)
  @scheduler.submit(id, 0, if id == @watched { @estimate } else { others_estimate }, now)
  if id == @watched and is_back { @exact.push(Charge { from: @scheduler.virtual_time }) }
}

pub fn PaddedRun.pause(edit self, id: ClientId) { @scheduler.pause(id) }

pub fn PaddedRun.resume(edit self, id: ClientId) {
  is_back = @scheduler.report(id).waiting > 0 and @scheduler.is_paused(id)
  @scheduler.resume(id)
  if id == @watched and is_back { @exact.push(Charge { from: @scheduler.virtual_time }) }
}

pub fn PaddedRun.admit(edit self, now: Time) {
  spec horizon = @scheduler.horizon(@watched)
  spec in_flight = @scheduler.tally(@watched).in_flight
  spec due = reading(@exact)
  proof padding_is_all_it_pays(self)
  (_, ticket) = @scheduler.admit(now) else return

  // There was a free place, so its padding in flight is within the horizon's reach.
  prove in_flight <= horizon.reach
  prove in_flight * @padding <= horizon.reach * @cost
  prove if ticket.client == @watched {
    trails(@scheduler.horizon(@watched), @scheduler.virtual_time, due + @cost, @cost)
  } by {
    admission_keeps_trailing(
      horizon,
      @scheduler.virtual_time,
      in_flight + 1,
      @scheduler.depth,
      due,
      @cost,
    )
  }

  if ticket.client == @watched { @exact.push(Charge { cost: @cost }) }
  @tickets.push(ticket)
}

// Completes any one of the items in flight.
pub fn PaddedRun.complete(edit self, at: Size, others_actual: Demand) {
  ticket = @tickets.remove(at)
  actual = if ticket.client == @watched { @actual } else { others_actual }
  @scheduler.complete(ticket, actual)
}

// However long the run, its clock is past where exact estimates would have put it by no more than
// the padding of its items in flight. So nothing that it loses lasts.
pub proof fn padding_is_all_it_pays(run: PaddedRun) {
  claim run.scheduler.account(run.watched).clock.start
    <= reading(run.exact) + run.scheduler.tally(run.watched).in_flight * run.padding

  padding_adds_up(run.scheduler.account(run.watched).clock.charges, run.exact, run.padding)
}

// A PipelineRun is the same for a Pipeline. Each item is just its client's id, and the caller knows
// only what `start_unit` told it to run.
pub type PipelineRun {
  pipeline: Pipeline<ClientId>,
  watched: ClientId,
  running: [List<ClientId?>; 3],

  // The ticks that were given to `finish_unit` for the watched client's items.
  consumed: List<(Resource, Ticks)> = [],
  is_paused: Bool = false,
}
  claim @pipeline.scheduler.has(@watched) and @pipeline.scheduler.is_paused(@watched) == @is_paused

  // For each item in flight, recorded use has the estimate in place of the ticks consumed so far.
  claim every resource: Resource {
    @pipeline.scheduler.account(@watched).used.of(resource)
      == ticks_of(@consumed, resource) + uncorrected(@pipeline.flights, @watched, resource)
  }
  claim @pipeline.scheduler.tally(@watched).in_flight
    == @pipeline.flights.count(held => held?.ticket.client == @watched)
  claim knows_owners(@pipeline, @running)

pub fn PipelineRun.new(
  depth: Depth,
  units: Units,
  others: [Weights],
  weights: Weights,
) -> PipelineRun {
  var pipeline = Pipeline<ClientId>.new(depth, units)
  running: [List<ClientId?>; 3] = [
    List.filled(units.processor, none),
    List.filled(units.disk, none),
    List.filled(units.graphics, none),
  ]

  for each_weights in others {
    invariant knows_owners(pipeline, running) and pipeline.flights.size == 0

    _ = pipeline.add_client(each_weights)
  }

  watched = pipeline.add_client(weights)
  PipelineRun { pipeline, watched, running }
}

pub fn PipelineRun.add_client(edit self, weights: Weights) -> ClientId {
  @pipeline.add_client(weights)
}

pub fn PipelineRun.submit(edit self, id: ClientId, estimate: Demand, now: Time, skips: Skips) {
  @pipeline.submit(id, id, estimate, now, skips)
}

pub fn PipelineRun.set_paused(edit self, id: ClientId, is_paused: Bool) {
  if is_paused { @pipeline.pause(id) } else { @pipeline.resume(id) }
  if id == @watched { @is_paused = is_paused }
}

// With no unit named, these two make the calls that mean unit 0.
pub fn PipelineRun.start(edit self, resource: Resource, named: Int?, now: Time) {
  claim (fails UnknownUnit) == not (0 <= (named else 0) < @pipeline.scheduler.units.of(resource))
  claim if fails { identical(self, old self) }

  // The caller is given an item exactly when the unit is free and one is ready for it.
  claim if succeeds {
    (@running != old @running) == (old @pipeline).can_start(resource, named else 0)
  }

  // While the watched client is paused, no processor begins an item of its.
  claim if @is_paused and resource == :processor and @running != old @running {
    @running[Int(resource)][named else 0] != @watched
  }

  if named is some(unit) {
    if @pipeline.start_unit(resource, unit, now) is some(owner) {
      @running[Int(resource)][unit] = owner
    }
  } else if @pipeline.start(resource, now) is some(owner) {
    @running[Int(resource)][0] = owner
  }
}

pub fn PipelineRun.finish(edit self, resource: Resource, named: Int?, ticks: Ticks) {
  claim succeeds
    == ((old @running)[Int(resource)].get(named else 0) is some(held) and held is not none)

  unit = named else 0
  if named is none {
    _ = @pipeline.finish(resource, ticks)
  } else {
    _ = @pipeline.finish_unit(resource, unit, ticks)
  }

  // This step saves the prover a long search.
  prove every other: Resource {
    spent = if other == resource and @running[Int(resource)][unit] == @watched { ticks } else { 0 }
    @pipeline.scheduler.account(@watched).used.of(other)
        - uncorrected(@pipeline.flights, @watched, other)
      == ticks_of(@consumed, other) + spent
  }

  if @running[Int(resource)][unit] == @watched { @consumed.push((resource, ticks)) }
  @running[Int(resource)][unit] = none
}

pub proof fn pipeline_use_is_exact_after_corrections(run: PipelineRun, resource: Resource) {
  claim if run.pipeline.report(run.watched) returns report {
    report.in_flight > 0 or report.used.of(resource) == ticks_of(run.consumed, resource)
  }
}

spec fn ticks_of(consumed: [(Resource, Ticks)], resource: Resource) -> Int {
  consumed.sum(((used, ticks)) => if used == resource { ticks } else { 0 })
}

spec fn uncorrected(flights: [Flight<ClientId>?], id: ClientId, resource: Resource) -> Int {
  flights.sum(held => if held is some(flight) and flight.ticket.client == id {
    flight.ticket.estimate.of(resource) - flight.actual.of(resource)
  } else {
    0
  })
}

// Each item is with its own client, and the caller knows whose is running.
spec fn knows_owners(pipeline: Pipeline<ClientId>, running: [List<ClientId?>]) -> Bool {
  scheduler = pipeline.scheduler
  (every id: ClientId {
    not scheduler.has(id) or every waiting in scheduler.queue(id) { waiting.item == id }
  })
    and (every held in pipeline.flights { held?.item == held?.ticket.client })
    and running.size == 3
    and every resource: Resource {
      running[Int(resource)].size == pipeline.running(resource).size
        and every unit, held in pipeline.running(resource) {
          running[Int(resource)][unit]
            == if held is some(slot) { pipeline.flight(slot)?.item } else { none }
        }
    }
}

// In a RouteRun, each item carries its own skips, and the caller stamps it whenever a unit begins
// it.
pub type RouteRun { pipeline: Pipeline<Passport> }
  claim are_stamped(@pipeline)

data Passport { skips: Skips, stamps: List<Resource> = [] }

pub fn RouteRun.new(depth: Depth, units: Units) -> RouteRun {
  RouteRun { pipeline: Pipeline(depth, units) }
}

pub fn RouteRun.add_client(edit self, weights: Weights) -> ClientId {
  @pipeline.add_client(weights)
}

pub fn RouteRun.submit(edit self, id: ClientId, estimate: Demand, now: Time, skips: Skips) {
  @pipeline.submit(id, Passport { skips }, estimate, now, skips)
}

pub fn RouteRun.set_paused(edit self, id: ClientId, is_paused: Bool) {
  if is_paused { @pipeline.pause(id) } else { @pipeline.resume(id) }
}

pub fn RouteRun.start(edit self, resource: Resource, unit: Int, now: Time) {
  if edit @pipeline.start_unit(resource, unit, now) is some(passport) {
    passport.stamps.push(resource)
  }
}

pub fn RouteRun.finish(
  edit self,
  resource: Resource,
  unit: Int,
  ticks: Ticks,
) -> Completed<Passport>? {
  // It has been to each resource that it doesn't skip, once and in turn, and has used no other.
  claim if succeeds and result is some(completed) {
    skips = completed.item.skips
    completed.item.stamps == route(skips, 3)
      and (not skips.disk or completed.actual.disk == 0)
      and (not skips.graphics or completed.actual.graphics == 0)
  }

  @pipeline.finish_unit(resource, unit, ticks)
}

// The resources that an item visits, among the first `count`.
spec fn route(skips: Skips, count: Int) -> [Resource] {
  processor: [Resource] = if count > 0 { [:processor] } else { [] }
  disk: [Resource] = if count > 1 and not skips.disk { [:disk] } else { [] }
  graphics: [Resource] = if count > 2 and not skips.graphics { [:graphics] } else { [] }
  processor + disk + graphics
}

spec fn are_stamped(pipeline: Pipeline<Passport>) -> Bool {
  (every id: ClientId {
    not pipeline.scheduler.has(id) or every waiting in pipeline.scheduler.queue(id) {
      waiting.item == Passport { skips: waiting.skips }
    }
  })
    and every held in pipeline.flights {
      if held is some(flight) {
        begun = Int(flight.place.resource) + Int(flight.place.unit is not none)
        flight.item.skips == flight.ticket.skips
          and flight.item.stamps == route(flight.item.skips, begun)
      }
    }
}

// An OrderRun is a caller that names no units and no skips. Its items can't overtake each other.
pub type OrderRun {
  pipeline: Pipeline<Int>,

  // The items in the order of admission, and how many of them each resource has finished.
  admitted: List<Int> = [],
  finished: [Size; 3] = [0; 3],
  is_busy: [Bool; 3] = [false; 3],

  // Where the pipeline keeps each of those.
  slots: List<Size> = [],
}
  claim @pipeline.scheduler.units == Units {} and skips_nothing(@pipeline.scheduler)
  claim @admitted.size == @pipeline.admitted and @slots.size == @admitted.size
  claim @admitted.size == @finished[0] + Int(@is_busy[0])
  claim every at in 1..3 { @finished[at] + Int(@is_busy[at]) <= @finished[at - 1] }
  claim every resource: Resource {
    at = Int(resource)
    @pipeline.running(resource)[0] == if @is_busy[at] { some(@slots[@finished[at]]) } else { none }
  }
  claim every admission_number in @finished[2]..@slots.size {
    @pipeline.flight(@slots[admission_number])?.admission_number == admission_number
  }
  claim every slot, held in @pipeline.flights {
    if held is some(flight) {
      @finished[2] <= flight.admission_number < @admitted.size
        and @slots[flight.admission_number] == slot
        and flight.item == @admitted[flight.admission_number]
        and flight.ticket.skips == Skips {}
        and flight.place.resource == first_unfinished(@finished, flight.admission_number)
    }
  }

pub fn OrderRun.new(depth: Depth) -> OrderRun { OrderRun { pipeline: Pipeline(depth) } }

pub fn OrderRun.add_client(edit self, weights: Weights) -> ClientId {
  @pipeline.add_client(weights)
}

pub fn OrderRun.submit(edit self, id: ClientId, item: Int, estimate: Demand, now: Time) {
  @pipeline.submit(id, item, estimate, now)
}

pub fn OrderRun.set_paused(edit self, id: ClientId, is_paused: Bool) {
  if is_paused { @pipeline.pause(id) } else { @pipeline.resume(id) }
}

pub fn OrderRun.start(edit self, resource: Resource, now: Time) -> Int? {
  // A resource begins the oldest item that it hasn't had, as soon as the one before is done with
  // it.
  claim if succeeds and result is some(item) { item == @admitted[@finished[Int(resource)]] }
  claim if resource != :processor {
    at = Int(resource)
    succeeds
      and (result is not none) == (not (old @is_busy)[at] and @finished[at] < @finished[at - 1])
  }

  spec stage = Int(resource)
  prove if stage > 0 and not @is_busy[stage] and @finished[stage] < @finished[stage - 1] {
    @pipeline.flight(@slots[@finished[stage]]) is some(next)
      and next.is_ready_for(resource)
      and next.admission_number == @finished[stage]
  }

  item = try @pipeline.start(resource, now)
  @is_busy[Int(resource)] = true
  if resource == :processor {
    @admitted.push(item)
    @slots.push(@pipeline.running(:processor)[0] else panic("it has just begun an item"))
  }

  item
}

pub fn OrderRun.finish(edit self, resource: Resource, ticks: Ticks) -> Completed<Int>? {
  // Items come out of the graphics engine, and in the order of their admission.
  claim fails == not (old @is_busy)[Int(resource)]
  claim if succeeds {
    result?.item == if resource == :graphics { some(@admitted[(old @finished)[2]]) } else { none }
  }

  completed = @pipeline.finish(resource, ticks)
  @is_busy[Int(resource)] = false
  @finished[Int(resource)] += 1
  completed
}

spec fn skips_nothing(scheduler: Scheduler<Int>) -> Bool {
  every id: ClientId {
    not scheduler.has(id) or every waiting in scheduler.queue(id) { waiting.skips == Skips {} }
  }
}

spec fn first_unfinished(finished: [Size; 3], admission_number: Int) -> Resource {
  if admission_number >= finished[0] {
    :processor
  } else if admission_number >= finished[1] {
    :disk
  } else {
    :graphics
  }
}
