// After corrections, a client's recorded use is the ticks that it consumed, and its report counts
// its own items. The rule itself is `use_is_exact_after_corrections`.
import ../drfq { ClientId, Demand, Depth, Resource, Scheduler, Ticket, Time, Units, Weights }

pub type UseRun {
  scheduler: Scheduler<Int>,
  tickets: List<Ticket> = [],
  watched: ClientId,

  // What each of the watched client's completed items consumed.
  consumed: List<Demand> = [],
}
  claim @scheduler.has(@watched)

  // Its recorded use is what it consumed, plus the estimates of the tickets that aren't back yet.
  claim every resource: Resource {
    @scheduler.account(@watched).used.of(resource)
      == @consumed.sum(actual => actual.of(resource))
        + @tickets.sum(ticket => if ticket.client == @watched {
          ticket.estimate.of(resource)
        } else {
          0
        })
  }

  // Its counts are those of its items.
  claim @scheduler.tally(@watched).in_flight == @tickets.count(ticket => ticket.client == @watched)
  claim @scheduler.tally(@watched).completed == @consumed.size

// The watched client can have any id, since `others` are added before it.
pub fn UseRun.new(depth: Depth, units: Units, others: [Weights], weights: Weights) -> UseRun {
  var scheduler = Scheduler<Int>.new(depth, units)
  for each_weights in others { _ = scheduler.add_client(each_weights) }
  watched = scheduler.add_client(weights)
  UseRun { scheduler, watched }
}

pub fn UseRun.add_client(edit self, weights: Weights) -> ClientId { @scheduler.add_client(weights) }

pub fn UseRun.submit(edit self, id: ClientId, item: Int, estimate: Demand, now: Time) {
  @scheduler.submit(id, item, estimate, now)
}

pub fn UseRun.set_paused(edit self, id: ClientId, is_paused: Bool) {
  if is_paused { @scheduler.pause(id) } else { @scheduler.resume(id) }
}

pub fn UseRun.admit(edit self, now: Time) {
  (_, ticket) = @scheduler.admit(now) else return
  @tickets.push(ticket)
}

// Completes any one of the items in flight.
pub fn UseRun.complete(edit self, at: Size, actual: Demand) {
  ticket = @tickets.remove(at)
  if ticket.client == @watched { @consumed.push(actual) }
  @scheduler.complete(ticket, actual)
}

// This is the spec's rule, in terms of what a caller reads.
pub proof fn use_is_exact_after_corrections(run: UseRun, resource: Resource) {
  claim if run.scheduler.report(run.watched) returns report {
    report.in_flight > 0
      or report.used.of(resource) == run.consumed.sum(actual => actual.of(resource))
  }
}
