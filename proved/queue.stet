// A client's items are admitted in order, each once, and never while it's paused. Its reported
// waits are those of its items.
import ../drfq { ClientId, Demand, Depth, Scheduler, Ticket, Time, Units, Weights }

pub type QueueRun {
  scheduler: Scheduler<Int>,
  tickets: List<Ticket> = [],
  watched: ClientId,

  // The watched client's items, as they were submitted and as they came out.
  submitted: List<Submission> = [],
  admitted: List<Admission> = [],

  // Whether the caller's last word to it was a pause.
  is_paused: Bool = false,
}
  claim @scheduler.has(@watched) and @scheduler.in_flight == @tickets.size
  claim @scheduler.is_paused(@watched) == @is_paused

  // Its items come out in the order that they went in, each once, and the rest are still waiting.
  claim @admitted.size + @scheduler.queue(@watched).size == @submitted.size
  claim every at, admission in @admitted {
    admission.item == @submitted[at].item and admission.waited == admission.at - @submitted[at].at
  }
  claim every at, waiting in @scheduler.queue(@watched) {
    submission = @submitted[@admitted.size + at]
    waiting.item == submission.item and waiting.submitted_at == submission.at
  }

  // Its waiting times are those of its items.
  claim @scheduler.tally(@watched).total_wait == @admitted.sum(admission => admission.waited)
  claim is_longest(@scheduler.tally(@watched).longest_wait, @admitted)

  // A ticket always meets the requirements of `complete`.
  claim every ticket in @tickets {
    @scheduler.has(ticket.client) and ticket.virtual_start <= @scheduler.virtual_time
  }

data Submission { item: Int, at: Time }
data Admission { item: Int, at: Time, waited: Time }

// The watched client can have any id, since `others` are added before it.
pub fn QueueRun.new(depth: Depth, units: Units, others: [Weights], weights: Weights) -> QueueRun {
  var scheduler = Scheduler<Int>.new(depth, units)
  for each_weights in others { _ = scheduler.add_client(each_weights) }
  watched = scheduler.add_client(weights)
  QueueRun { scheduler, watched }
}

pub fn QueueRun.add_client(edit self, weights: Weights) -> ClientId {
  @scheduler.add_client(weights)
}

pub fn QueueRun.submit(edit self, id: ClientId, item: Int, estimate: Demand, now: Time) {
  @scheduler.submit(id, item, estimate, now)
  if id == @watched { @submitted.push(Submission { item, at: now }) }
}

pub fn QueueRun.set_paused(edit self, id: ClientId, is_paused: Bool) {
  if is_paused { @scheduler.pause(id) } else { @scheduler.resume(id) }
  if id == @watched { @is_paused = is_paused }
}

pub fn QueueRun.admit(edit self, now: Time) {
  // While it's paused, none of its items is admitted.
  claim if old @is_paused { @admitted == old @admitted }

  // Nobody else's pause holds it up.
  claim if succeeds and not @is_paused and old (@admitted.size < @submitted.size) {
    @tickets.size == min(old @tickets.size + 1, @scheduler.depth)
  }

  (item, ticket) = @scheduler.admit(now) else return
  if ticket.client == @watched {
    @admitted.push(Admission { item, at: now, waited: ticket.waited })
  }

  @tickets.push(ticket)
}

// Completes any one of the items in flight.
pub fn QueueRun.complete(edit self, at: Size, actual: Demand) {
  @scheduler.complete(@tickets.remove(at), actual)
}

spec fn is_longest(wait: Int, admitted: [Admission]) -> Bool {
  (every admission in admitted { admission.waited <= wait })
    and (wait == 0 or any admission in admitted { admission.waited == wait })
}
