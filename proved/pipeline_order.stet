// With single units and no skips, items go through the resources in the order of admission.
import ../drfq { ClientId, Demand, Depth, Resource, Scheduler, Time, Ticks, Units, Weights }
import ../pipeline { Completed, Pipeline, Skips }

pub type OrderRun {
  pipeline: Pipeline<Int>,

  // The items in the order of admission, and how many of them each resource has finished.
  admitted: List<Int> = [],
  finished: [Size; 3] = [0; 3],
  is_busy: [Bool; 3] = [false; 3],

  // Where the pipeline keeps each of those.
  slots: List<Size> = [],
}
  claim @pipeline.scheduler.units == Units {} and skips_nothing(@pipeline.scheduler)
  claim @admitted.size == @pipeline.admitted and @slots.size == @admitted.size
  claim @admitted.size == @finished[0] + Int(@is_busy[0])
  claim every at in 1..3 { @finished[at] + Int(@is_busy[at]) <= @finished[at - 1] }
  claim every resource: Resource {
    at = Int(resource)
    @pipeline.running(resource)[0] == if @is_busy[at] { some(@slots[@finished[at]]) } else { none }
  }
  claim every admission_number in @finished[2]..@slots.size {
    @pipeline.flight(@slots[admission_number])?.admission_number == admission_number
  }
  claim every slot, held in @pipeline.flights {
    if held is some(flight) {
      @finished[2] <= flight.admission_number < @admitted.size
        and @slots[flight.admission_number] == slot
        and flight.item == @admitted[flight.admission_number]
        and flight.ticket.skips == Skips {}
        and flight.place.resource == first_unfinished(@finished, flight.admission_number)
    }
  }

pub fn OrderRun.new(depth: Depth) -> OrderRun { OrderRun { pipeline: Pipeline(depth) } }

pub fn OrderRun.add_client(edit self, weights: Weights) -> ClientId {
  @pipeline.add_client(weights)
}

pub fn OrderRun.submit(edit self, id: ClientId, item: Int, estimate: Demand, now: Time) {
  @pipeline.submit(id, item, estimate, now)
}

pub fn OrderRun.set_paused(edit self, id: ClientId, is_paused: Bool) {
  if is_paused { @pipeline.pause(id) } else { @pipeline.resume(id) }
}

pub fn OrderRun.start(edit self, resource: Resource, now: Time) -> Int? {
  // A resource begins the oldest item that it hasn't had, as soon as the one before is done with
  // it.
  claim if succeeds and result is some(item) { item == @admitted[@finished[Int(resource)]] }
  claim if resource != :processor {
    at = Int(resource)
    succeeds
      and (result is not none) == (not (old @is_busy)[at] and @finished[at] < @finished[at - 1])
  }

  spec stage = Int(resource)
  prove if stage > 0 and not @is_busy[stage] and @finished[stage] < @finished[stage - 1] {
    @pipeline.flight(@slots[@finished[stage]]) is some(next)
      and next.is_ready_for(resource)
      and next.admission_number == @finished[stage]
  }

  item = try @pipeline.start(resource, now)
  @is_busy[Int(resource)] = true
  if resource == :processor {
    @admitted.push(item)
    @slots.push(@pipeline.running(:processor)[0] else panic("it has just begun an item"))
  }

  item
}

pub fn OrderRun.finish(edit self, resource: Resource, ticks: Ticks) -> Completed<Int>? {
  // Items come out of the graphics engine, and in the order of their admission.
  claim fails == not (old @is_busy)[Int(resource)]
  claim if succeeds {
    result?.item == if resource == :graphics { some(@admitted[(old @finished)[2]]) } else { none }
  }

  completed = @pipeline.finish(resource, ticks)
  @is_busy[Int(resource)] = false
  @finished[Int(resource)] += 1
  completed
}

spec fn skips_nothing(scheduler: Scheduler<Int>) -> Bool {
  every id: ClientId {
    not scheduler.has(id) or every waiting in scheduler.queue(id) { waiting.skips == Skips {} }
  }
}

spec fn first_unfinished(finished: [Size; 3], admission_number: Int) -> Resource {
  if admission_number >= finished[0] {
    :processor
  } else if admission_number >= finished[1] {
    :disk
  } else {
    :graphics
  }
}
