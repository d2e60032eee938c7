// The limits on how often one client can pass another that's waiting.
//
// Here the watched client is the one that passes. The caller sets a mark at a rival's clock, and
// counts the watched client's admissions at or before it.
import ../core/clock { Charge, is_settled, reading, reading_has_every_cost }
import ../core/horizon { Horizon }
import ../core/layers { Cost }
import ../core/resources { Prices }
import ../drfq { ClientId, Demand, Depth, Scheduler, Ticket, Time, Units, VirtualTime, Weights }

pub type PassingRun {
  scheduler: Scheduler<Int>,
  tickets: List<Ticket> = [],
  watched: ClientId,
  prices: Prices,

  // How many of the watched client's items have been admitted.
  admitted: Size = 0,

  // A rival's clock, and how often the watched client has since been admitted at or before it.
  mark: VirtualTime = 0,
  passes: Passes = Passes {},

  // How much of the mark the virtual time had reached when it was set. The rest is the rival's
  // debt.
  reached: VirtualTime = 0,
}
  claim @scheduler.has(@watched) and @scheduler.account(@watched).prices == @prices

  // Whatever it estimates and consumes, it gets at most three depths of items in ahead of a rival,
  // and one more for each of its cheapest ticks that the rival was in debt.
  claim (@passes.early + @passes.late - 3 * @scheduler.depth) * cheapest_tick(@prices)
    <= @mark - @reached

  // These say why: the early passes are limited by the horizon, and the late ones by their cost.
  claim @reached <= @mark and @reached <= @scheduler.virtual_time
  claim horizon_gains(@scheduler.horizon(@watched), @scheduler.depth, @reached, @passes.early)
  claim @passes.late == 0 or (@passes.late - 1) * cheapest_tick(@prices) <= @mark - @reached
  claim are_paid_for(@passes, charges_of(@scheduler, @watched), @reached, cheapest_tick(@prices))

// The early passes come before the horizon gets to `reached`, and the late ones after. `first_late`
// is an index in the watched client's charges.
data Passes { early: Size = 0, late: Size = 0, first_late: Size = 0 }

// The watched client can have any id, since `others` are added before it.
pub fn PassingRun.new(
  depth: Depth,
  units: Units,
  others: [Weights],
  weights: Weights,
) -> PassingRun {
  var scheduler = Scheduler<Int>.new(depth, units)
  for each_weights in others { _ = scheduler.add_client(each_weights) }
  watched = scheduler.add_client(weights)
  PassingRun { scheduler, watched, prices: Prices(weights, units) }
}

pub fn PassingRun.add_client(edit self, weights: Weights) -> ClientId {
  @scheduler.add_client(weights)
}

// Starts to count passes of any clock, such as a newcomer's or that of a client in debt.
pub fn PassingRun.set_mark(edit self, mark: VirtualTime) {
  @mark = mark
  @reached = min(mark, @scheduler.virtual_time)
  @passes = Passes {}
}

pub fn PassingRun.submit(edit self, id: ClientId, item: Int, estimate: Demand, now: Time) {
  @scheduler.submit(id, item, estimate, now)
}

pub fn PassingRun.set_paused(edit self, id: ClientId, is_paused: Bool) {
  if is_paused { @scheduler.pause(id) } else { @scheduler.resume(id) }
}

pub fn PassingRun.admit(edit self, now: Time) {
  // No admission ahead of an unpaused rival who's waiting at the mark goes uncounted.
  claim every rival: ClientId {
    before = old @scheduler
    if before.has(rival)
        and not before.is_paused(rival)
        and before.queue(rival).size > 0
        and before.account(rival).clock.start <= @mark {
      @passes.early + @passes.late - old (@passes.early + @passes.late) == @admitted - old @admitted
    }
  }

  spec charges = charges_of(@scheduler, @watched)
  proof passes_move_the_clock(@passes, charges, @reached, cheapest_tick(@prices))
  (_, ticket) = @scheduler.admit(now) else return
  if ticket.client == @watched {
    @admitted += 1
    if ticket.virtual_start <= @mark {
      if @passes.late == 0 { @passes.first_late = ticket.charge_index }
      if ticket.horizon < @reached { @passes.early += 1 } else { @passes.late += 1 }
    }
  }

  @tickets.push(ticket)
}

// Completes any one of the items in flight.
pub fn PassingRun.complete(edit self, at: Size, actual: Demand) {
  ticket = @tickets.remove(at)
  spec before = charges_of(@scheduler, @watched)
  spec (is_watched, charge_index) = (ticket.client == @watched, ticket.charge_index)
  spec estimate = @prices.cost_of(ticket.estimate)
  @scheduler.complete(ticket, actual)
  prove if is_watched {
    are_paid_for(@passes, charges_of(@scheduler, @watched), @reached, cheapest_tick(@prices))
  } by {
    settling_keeps_count(
      before,
      charges_of(@scheduler, @watched),
      charge_index,
      estimate,
      @prices.cost_of(actual),
      cheapest_tick(@prices),
    )
  }
}

spec fn charges_of(scheduler: Scheduler<Int>, id: ClientId) -> [Charge] {
  scheduler.account(id).clock.charges
}

spec fn cheapest_tick(prices: Prices) -> Int {
  min(prices.processor, min(prices.disk, prices.graphics))
}

// The horizon gets to a point by the end of the first round that began at or after it.
spec fn horizon_gains(horizon: Horizon, depth: Int, point: Int, early: Int) -> Bool {
  early
    <= if horizon.point >= point {
      2 * depth
    } else if horizon.round_start >= point {
      2 * depth - 1 - horizon.left_in_round
    } else {
      depth - 1 - horizon.left_in_round
    }
}

// Each late pass has left a charge of at least `least`, which no refund takes away.
spec fn are_paid_for(passes: Passes, charges: [Charge], reached: Int, least: Int) -> Bool {
  passes.late == 0
    or (passes.first_late < charges.size
      and charges[passes.first_late].from >= reached
      and passes.late <= charges[passes.first_late..].count(charge => charge.cost >= least))
}

proof fn passes_move_the_clock(passes: Passes, charges: [Charge], reached: Int, least: Int) {
  require least > 0 and are_paid_for(passes, charges, reached, least)
  claim passes.late == 0 or reading(charges) >= reached + passes.late * least

  reading_has_every_cost(charges)
  if passes.late > 0 { costs_add_up(charges[passes.first_late..], least) }
}

proof fn costs_add_up(charges: [Charge], least: Int) {
  claim charges.sum(charge => charge.cost) >= least * charges.count(charge => charge.cost >= least)
}

// A charge of at least `least` is still one after it's corrected.
proof fn settling_keeps_count(
  before: [Charge],
  after: [Charge],
  charge_index: Size,
  estimate: Cost,
  cost: Cost,
  least: Int,
) {
  require cost >= least and is_settled(before, after, charge_index, estimate, cost)
  claim every from in 0..before.size {
    after[from..].count(charge => charge.cost >= least)
      >= before[from..].count(charge => charge.cost >= least)
  }
}
