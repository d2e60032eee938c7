// What a scheduler does for one client, whatever the others do.
import ../core/clock { Charge, reading, reading_has_every_cost }
import ../core/horizon { Horizon }
import ../core/resources { Prices }
import ../drfq {
  ClientId, Demand, Depth, Resource, Scheduler, Ticket, Time, Units, VirtualTime, Weights,
}

pub type Run {
  scheduler: Scheduler<Int>,
  tickets: List<Ticket> = [],
  watched: ClientId,

  // The watched client's items, as they were submitted and as they came out.
  submitted: List<Submission> = [],
  admitted: List<Admission> = [],
  consumed: List<Demand> = [],

  // Whether the caller's last word to it was a pause.
  is_paused: Bool = false,

  // What its clock should be if it never overestimates: the virtual time at which it last resumed,
  // or its clock then if that's later, plus what its items have cost since.
  prices: Prices,
  fair_clock: VirtualTime = 0,
  has_overestimated: Bool = false,

  // Each time that it resumed or had an item admitted, or turned out to have underestimated one.
  charges: List<Charge> = [],

  // A rival's clock, and how often the watched client has since been admitted at or before it.
  mark: VirtualTime = 0,
  passes: Passes = Passes {},

  // How much of the mark the virtual time had reached when it was set. The rest is the rival's
  // debt.
  reached: VirtualTime = 0,
}
  claim @scheduler.has(@watched) and @scheduler.in_flight == @tickets.size
  claim @scheduler.is_paused(@watched) == @is_paused

  // Its items come out in the order that they went in, each once, and the rest are still waiting.
  claim @admitted.size + @scheduler.queue(@watched).size == @submitted.size
  claim every at, admission in @admitted {
    admission.item == @submitted[at].item and admission.waited == admission.at - @submitted[at].at
  }
  claim every at, waiting in @scheduler.queue(@watched) {
    submission = @submitted[@admitted.size + at]
    waiting.item == submission.item and waiting.submitted_at == submission.at
  }

  // Its recorded use is what it consumed, plus the estimates of the tickets that aren't back yet.
  claim every resource: Resource {
    @scheduler.account(@watched).used.of(resource)
      == @consumed.sum(actual => actual.of(resource))
        + @tickets.sum(ticket => if ticket.client == @watched {
          ticket.estimate.of(resource)
        } else {
          0
        })
  }

  // Its waiting times and counts are those of its items.
  claim @scheduler.tally(@watched).total_wait == @admitted.sum(admission => admission.waited)
  claim is_longest(@scheduler.tally(@watched).longest_wait, @admitted)
  claim @scheduler.tally(@watched).in_flight == @tickets.count(ticket => ticket.client == @watched)
  claim @scheduler.tally(@watched).completed == @consumed.size

  // Whatever the others do, a client that never overestimates pays for its own items and no more,
  // and the virtual time never passes it while it waits unpaused.
  claim @scheduler.account(@watched).prices == @prices
  claim if not @has_overestimated {
    @scheduler.account(@watched).clock.start == @fair_clock
      and (@is_paused
        or @scheduler.queue(@watched).size == 0
        or @scheduler.virtual_time <= @fair_clock)
  }

  // Whatever it estimates, a refund never pays for idle time or for another item: its clock is past
  // each point that it was brought up to, by at least the cost of all that it has had since.
  claim every at, charge in @charges {
    @scheduler.account(@watched).clock.start
      >= charge.from + @charges[at..].sum(later => later.cost)
  }

  // It's charged for those and nothing else, so it gets all of the refund that this leaves.
  claim @scheduler.account(@watched).clock.charges == @charges
  claim every ticket in @tickets {
    ticket.client != @watched
      or (@charges.get(ticket.charge_index) is some(charge) and charge.from == ticket.horizon)
  }

  // Whatever it estimates and consumes, it gets at most three depths of items in ahead of a rival,
  // and one more for each of its cheapest ticks that the rival was in debt.
  claim (@passes.early + @passes.late - 3 * @scheduler.depth) * cheapest_tick(@prices)
    <= @mark - @reached
  claim @reached <= @mark and @reached <= @scheduler.virtual_time
  claim horizon_gains(@scheduler.horizon(@watched), @scheduler.depth, @reached, @passes.early)
  claim @passes.late == 0 or (@passes.late - 1) * cheapest_tick(@prices) <= @mark - @reached
  claim are_paid_for(@passes, @charges, @reached, cheapest_tick(@prices))

  // A ticket always meets the requirements of `complete`.
  claim every ticket in @tickets {
    @scheduler.has(ticket.client) and ticket.virtual_start <= @scheduler.virtual_time
  }

data Submission { item: Int, at: Time }
data Admission { item: Int, at: Time, waited: Time }

// The early passes come before the horizon gets to `reached`, and the late ones after. `first_late`
// is a position in the charges.
data Passes { early: Size = 0, late: Size = 0, first_late: Size = 0 }

// The watched client can have any id, since `others` are added before it.
pub fn Run.new(depth: Depth, units: Units, others: [Weights], weights: Weights) -> Run {
  var scheduler = Scheduler<Int>.new(depth, units)
  for each_weights in others { _ = scheduler.add_client(each_weights) }
  watched = scheduler.add_client(weights)
  Run { scheduler, watched, prices: Prices(weights, units) }
}

pub fn Run.add_client(edit self, weights: Weights) -> ClientId { @scheduler.add_client(weights) }

// Starts to count passes of any clock, such as a newcomer's or that of a client in debt.
pub fn Run.set_mark(edit self, mark: VirtualTime) {
  @mark = mark
  @reached = min(mark, @scheduler.virtual_time)
  @passes = Passes {}
}

pub fn Run.submit(edit self, id: ClientId, item: Int, estimate: Demand, now: Time) {
  @scheduler.submit(id, item, estimate, now)
  if id != @watched { return }
  if @submitted.size == @admitted.size and not @is_paused {
    @fair_clock = max(@fair_clock, @scheduler.virtual_time)
    @charges.push(Charge { from: @scheduler.virtual_time })
  }

  @submitted.push(Submission { item, at: now })
}

pub fn Run.pause(edit self, id: ClientId) {
  @scheduler.pause(id)
  if id == @watched { @is_paused = true }
}

pub fn Run.resume(edit self, id: ClientId) {
  @scheduler.resume(id)
  if id != @watched { return }
  if @submitted.size > @admitted.size and @is_paused {
    @fair_clock = max(@fair_clock, @scheduler.virtual_time)
    @charges.push(Charge { from: @scheduler.virtual_time })
  }

  @is_paused = false
}

pub fn Run.admit(edit self, now: Time) {
  // While it's paused, none of its items is admitted.
  claim if old @is_paused { @admitted == old @admitted }

  // Nobody else's pause holds it up.
  claim if succeeds and not @is_paused and old (@admitted.size < @submitted.size) {
    @tickets.size == min(old @tickets.size + 1, @scheduler.depth)
  }

  // No admission ahead of an unpaused rival who's waiting at the mark goes uncounted.
  claim every rival: ClientId {
    before = old @scheduler
    if before.has(rival)
        and not before.is_paused(rival)
        and before.queue(rival).size > 0
        and before.account(rival).clock.start <= @mark {
      @passes.early + @passes.late - old (@passes.early + @passes.late)
        == @admitted.size - old @admitted.size
    }
  }

  proof passes_move_the_clock(@passes, @charges, @reached, cheapest_tick(@prices))
  (item, ticket) = @scheduler.admit(now) else return
  if ticket.client == @watched {
    @admitted.push(Admission { item, at: now, waited: ticket.waited })
    @fair_clock += @prices.cost_of(ticket.estimate)
    @charges.push(Charge {
      from: ticket.horizon,
      cost: @prices.cost_of(ticket.estimate),
      is_estimate: true,
    })

    if ticket.virtual_start <= @mark {
      if @passes.late == 0 { @passes.first_late = ticket.charge_index }
      if ticket.horizon < @reached { @passes.early += 1 } else { @passes.late += 1 }
    }
  }

  @tickets.push(ticket)
}

// Completes any one of the items in flight.
pub fn Run.complete(edit self, at: Size, actual: Demand) {
  ticket = @tickets.remove(at)
  if ticket.client == @watched {
    @consumed.push(actual)
    correction = @prices.cost_of(actual) - @prices.cost_of(ticket.estimate)
    @fair_clock += correction
    @charges[ticket.charge_index].is_estimate = false
    if correction < 0 {
      @has_overestimated = true
      @charges[ticket.charge_index].cost = @prices.cost_of(actual)
    } else if correction > 0 {
      @charges.push(Charge { cost: correction })
    }
  }

  @scheduler.complete(ticket, actual)
  proof reading_has_every_cost(@charges)
}

// This is the spec's rule, in terms of what a caller reads.
pub proof fn use_is_exact_after_corrections(run: Run, resource: Resource) {
  claim if run.scheduler.report(run.watched) returns report {
    report.in_flight > 0
      or report.used.of(resource) == run.consumed.sum(actual => actual.of(resource))
  }
}

spec fn cheapest_tick(prices: Prices) -> Int {
  min(prices.processor, min(prices.disk, prices.graphics))
}

spec fn is_longest(wait: Int, admitted: [Admission]) -> Bool {
  (every admission in admitted { admission.waited <= wait })
    and (wait == 0 or any admission in admitted { admission.waited == wait })
}

// The horizon gets to a point by the end of the first round that began at or after it.
spec fn horizon_gains(horizon: Horizon, depth: Int, point: Int, early: Int) -> Bool {
  early
    <= if horizon.point >= point {
      2 * depth
    } else if horizon.round_start >= point {
      2 * depth - 1 - horizon.left_in_round
    } else {
      depth - 1 - horizon.left_in_round
    }
}

// Each late pass has left a charge of at least `least`, which no refund takes away.
spec fn are_paid_for(passes: Passes, charges: [Charge], reached: Int, least: Int) -> Bool {
  passes.late == 0
    or (passes.first_late < charges.size
      and charges[passes.first_late].from >= reached
      and passes.late <= charges[passes.first_late..].count(charge => charge.cost >= least))
}

proof fn passes_move_the_clock(passes: Passes, charges: [Charge], reached: Int, least: Int) {
  require least > 0 and are_paid_for(passes, charges, reached, least)
  claim passes.late == 0 or reading(charges) >= reached + passes.late * least

  reading_has_every_cost(charges)
  if passes.late > 0 { costs_add_up(charges[passes.first_late..], least) }
}

proof fn costs_add_up(charges: [Charge], least: Int) {
  claim charges.sum(charge => charge.cost) >= least * charges.count(charge => charge.cost >= least)
}
