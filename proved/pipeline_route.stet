// An item visits each resource that it doesn't skip exactly once, in turn.
//
// Each item carries its own skips, and the caller stamps it whenever a unit begins it.
import ../drfq { ClientId, Demand, Depth, Resource, Time, Ticks, Units, Weights }
import ../pipeline { Completed, Pipeline, Skips }

pub type RouteRun { pipeline: Pipeline<Passport> }
  claim are_stamped(@pipeline)

data Passport { skips: Skips, stamps: List<Resource> = [] }

pub fn RouteRun.new(depth: Depth, units: Units) -> RouteRun {
  RouteRun { pipeline: Pipeline(depth, units) }
}

pub fn RouteRun.add_client(edit self, weights: Weights) -> ClientId {
  @pipeline.add_client(weights)
}

pub fn RouteRun.submit(edit self, id: ClientId, estimate: Demand, now: Time, skips: Skips) {
  @pipeline.submit(id, Passport { skips }, estimate, now, skips)
}

pub fn RouteRun.set_paused(edit self, id: ClientId, is_paused: Bool) {
  if is_paused { @pipeline.pause(id) } else { @pipeline.resume(id) }
}

pub fn RouteRun.start(edit self, resource: Resource, unit: Int, now: Time) {
  if edit @pipeline.start_unit(resource, unit, now) is some(passport) {
    passport.stamps.push(resource)
  }
}

pub fn RouteRun.finish(
  edit self,
  resource: Resource,
  unit: Int,
  ticks: Ticks,
) -> Completed<Passport>? {
  // It has been to each resource that it doesn't skip, once and in turn, and has used no other.
  claim if succeeds and result is some(completed) {
    skips = completed.item.skips
    completed.item.stamps == route(skips, 3)
      and (not skips.disk or completed.actual.disk == 0)
      and (not skips.graphics or completed.actual.graphics == 0)
  }

  @pipeline.finish_unit(resource, unit, ticks)
}

// The resources that an item visits, among the first `count`.
spec fn route(skips: Skips, count: Int) -> [Resource] {
  processor: [Resource] = if count > 0 { [:processor] } else { [] }
  disk: [Resource] = if count > 1 and not skips.disk { [:disk] } else { [] }
  graphics: [Resource] = if count > 2 and not skips.graphics { [:graphics] } else { [] }
  processor + disk + graphics
}

spec fn are_stamped(pipeline: Pipeline<Passport>) -> Bool {
  (every id: ClientId {
    not pipeline.scheduler.has(id) or every waiting in pipeline.scheduler.queue(id) {
      waiting.item == Passport { skips: waiting.skips }
    }
  })
    and every held in pipeline.flights {
      if held is some(flight) {
        begun = Int(flight.place.resource) + Int(flight.place.unit is not none)
        flight.item.skips == flight.ticket.skips
          and flight.item.stamps == route(flight.item.skips, begun)
      }
    }
}
