// A pipeline records the ticks that each client's own items were finished with, and no processor
// begins a paused client's item.
//
// Each item is just its client's id, and the caller knows only what `start_unit` told it to run.
import ../drfq { ClientId, Demand, Depth, Resource, Time, Ticks, Units, Weights }
import ../pipeline { Flight, Pipeline, Skips, UnknownUnit }

pub type PipelineUseRun {
  pipeline: Pipeline<ClientId>,
  watched: ClientId,
  running: [List<ClientId?>; 3],

  // The ticks that were given to `finish_unit` for the watched client's items.
  consumed: List<(Resource, Ticks)> = [],
  is_paused: Bool = false,
}
  claim @pipeline.scheduler.has(@watched) and @pipeline.scheduler.is_paused(@watched) == @is_paused

  // For each item in flight, recorded use has the estimate in place of the ticks consumed so far.
  claim every resource: Resource {
    @pipeline.scheduler.account(@watched).used.of(resource)
      == ticks_of(@consumed, resource) + uncorrected(@pipeline.flights, @watched, resource)
  }
  claim @pipeline.scheduler.tally(@watched).in_flight
    == @pipeline.flights.count(held => held?.ticket.client == @watched)
  claim knows_owners(@pipeline, @running)

pub fn PipelineUseRun.new(
  depth: Depth,
  units: Units,
  others: [Weights],
  weights: Weights,
) -> PipelineUseRun {
  var pipeline = Pipeline<ClientId>.new(depth, units)
  running: [List<ClientId?>; 3] = [
    List.filled(units.processor, none),
    List.filled(units.disk, none),
    List.filled(units.graphics, none),
  ]

  for each_weights in others {
    invariant knows_owners(pipeline, running) and pipeline.flights.size == 0

    _ = pipeline.add_client(each_weights)
  }

  watched = pipeline.add_client(weights)
  PipelineUseRun { pipeline, watched, running }
}

pub fn PipelineUseRun.add_client(edit self, weights: Weights) -> ClientId {
  @pipeline.add_client(weights)
}

pub fn PipelineUseRun.submit(edit self, id: ClientId, estimate: Demand, now: Time, skips: Skips) {
  @pipeline.submit(id, id, estimate, now, skips)
}

pub fn PipelineUseRun.set_paused(edit self, id: ClientId, is_paused: Bool) {
  if is_paused { @pipeline.pause(id) } else { @pipeline.resume(id) }
  if id == @watched { @is_paused = is_paused }
}

// With no unit named, these two make the calls that mean unit 0.
pub fn PipelineUseRun.start(edit self, resource: Resource, named: Int?, now: Time) {
  claim (fails UnknownUnit) == not (0 <= (named else 0) < @pipeline.scheduler.units.of(resource))
  claim if fails { identical(self, old self) }

  // The caller is given an item exactly when the unit is free and one is ready for it.
  claim if succeeds {
    (@running != old @running) == (old @pipeline).can_start(resource, named else 0)
  }

  // While the watched client is paused, no processor begins an item of its.
  claim if @is_paused and resource == :processor and @running != old @running {
    @running[Int(resource)][named else 0] != @watched
  }

  if named is some(unit) {
    if @pipeline.start_unit(resource, unit, now) is some(owner) {
      @running[Int(resource)][unit] = owner
    }
  } else if @pipeline.start(resource, now) is some(owner) {
    @running[Int(resource)][0] = owner
  }
}

pub fn PipelineUseRun.finish(edit self, resource: Resource, named: Int?, ticks: Ticks) {
  claim succeeds
    == ((old @running)[Int(resource)].get(named else 0) is some(held) and held is not none)

  unit = named else 0
  if named is none {
    _ = @pipeline.finish(resource, ticks)
  } else {
    _ = @pipeline.finish_unit(resource, unit, ticks)
  }

  // This step saves the prover a long search.
  prove every other: Resource {
    spent = if other == resource and @running[Int(resource)][unit] == @watched { ticks } else { 0 }
    @pipeline.scheduler.account(@watched).used.of(other)
        - uncorrected(@pipeline.flights, @watched, other)
      == ticks_of(@consumed, other) + spent
  }

  if @running[Int(resource)][unit] == @watched { @consumed.push((resource, ticks)) }
  @running[Int(resource)][unit] = none
}

pub proof fn pipeline_use_is_exact_after_corrections(run: PipelineUseRun, resource: Resource) {
  claim if run.pipeline.report(run.watched) returns report {
    report.in_flight > 0 or report.used.of(resource) == ticks_of(run.consumed, resource)
  }
}

spec fn ticks_of(consumed: [(Resource, Ticks)], resource: Resource) -> Int {
  consumed.sum(((used, ticks)) => if used == resource { ticks } else { 0 })
}

spec fn uncorrected(flights: [Flight<ClientId>?], id: ClientId, resource: Resource) -> Int {
  flights.sum(held => if held is some(flight) and flight.ticket.client == id {
    flight.ticket.estimate.of(resource) - flight.actual.of(resource)
  } else {
    0
  })
}

// Each item is with its own client, and the caller knows whose is running.
spec fn knows_owners(pipeline: Pipeline<ClientId>, running: [List<ClientId?>]) -> Bool {
  scheduler = pipeline.scheduler
  (every id: ClientId {
    not scheduler.has(id) or every waiting in scheduler.queue(id) { waiting.item == id }
  })
    and (every held in pipeline.flights { held?.item == held?.ticket.client })
    and running.size == 3
    and every resource: Resource {
      running[Int(resource)].size == pipeline.running(resource).size
        and every unit, held in pipeline.running(resource) {
          running[Int(resource)][unit]
            == if held is some(slot) { pipeline.flight(slot)?.item } else { none }
        }
    }
}
