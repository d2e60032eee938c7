// An estimate that's up to twice too high costs only the padding in flight.
//
// The watched client's items are all alike, and it estimates up to twice what each consumes. The
// others may do anything. The rule itself is `padding_is_all_it_pays`.
import ../core/clock { Charge, reading }
import ../core/horizon { Horizon }
import ../core/resources { Prices }
import ../drfq { ClientId, Demand, Depth, Scheduler, Ticket, Time, Units, VirtualTime, Weights }

pub type PaddedRun {
  scheduler: Scheduler<Int>,
  tickets: List<Ticket> = [],
  watched: ClientId,
  estimate: Demand,
  actual: Demand,

  // What each item costs, and how much more its estimate does.
  cost: VirtualTime,
  padding: VirtualTime,

  // The charges that it would have if it estimated exactly, and was only brought up to the virtual
  // time when it came back.
  exact: List<Charge> = [],
}
  claim @scheduler.has(@watched) and 0 <= @padding <= @cost
  claim @scheduler.account(@watched).prices.cost_of(@actual) == @cost
  claim @scheduler.account(@watched).prices.cost_of(@estimate) == @cost + @padding
  claim every waiting in @scheduler.queue(@watched) { waiting.estimate == @estimate }
  claim every ticket in @tickets { ticket.client != @watched or ticket.estimate == @estimate }

  // Its charges differ from those only by the padding that's in flight, and by horizons that are
  // too far back to matter.
  claim is_padded(@scheduler.account(@watched).clock.charges, @exact, @padding)
  claim @scheduler.account(@watched).clock.charges.count(charge => charge.is_estimate)
    == @scheduler.tally(@watched).in_flight
  claim trails_enough(@scheduler, @watched, reading(@exact), @cost)

pub fn PaddedRun.new(
  depth: Depth,
  units: Units,
  others: [Weights],
  weights: Weights,
  estimate: Demand,
  actual: Demand,
) -> PaddedRun {
  require actual.processor <= estimate.processor <= 2 * actual.processor
  require actual.disk <= estimate.disk <= 2 * actual.disk
  require actual.graphics <= estimate.graphics <= 2 * actual.graphics

  var scheduler = Scheduler<Int>.new(depth, units)
  for each_weights in others { _ = scheduler.add_client(each_weights) }
  watched = scheduler.add_client(weights)
  prices = Prices(weights, units)
  cost = prices.cost_of(actual)
  PaddedRun { scheduler, watched, estimate, actual, cost, padding: prices.cost_of(estimate) - cost }
}

pub fn PaddedRun.add_client(edit self, weights: Weights) -> ClientId {
  @scheduler.add_client(weights)
}

pub fn PaddedRun.submit(edit self, id: ClientId, others_estimate: Demand, now: Time) {
  is_back = @scheduler.report(id).waiting == 0 and not @scheduler.is_paused(id)
  @scheduler.submit(id, 0, if id == @watched { @estimate } else { others_estimate }, now)
  if id == @watched and is_back { @exact.push(Charge { from: @scheduler.virtual_time }) }
}

pub fn PaddedRun.pause(edit self, id: ClientId) { @scheduler.pause(id) }

pub fn PaddedRun.resume(edit self, id: ClientId) {
  is_back = @scheduler.report(id).waiting > 0 and @scheduler.is_paused(id)
  @scheduler.resume(id)
  if id == @watched and is_back { @exact.push(Charge { from: @scheduler.virtual_time }) }
}

pub fn PaddedRun.admit(edit self, now: Time) {
  spec horizon = @scheduler.horizon(@watched)
  spec in_flight = @scheduler.tally(@watched).in_flight
  spec due = reading(@exact)
  proof padding_is_all_it_pays(self)
  (_, ticket) = @scheduler.admit(now) else return

  // There was a free place, so its padding in flight is within the horizon's reach.
  prove in_flight <= horizon.reach
  prove in_flight * @padding <= horizon.reach * @cost
  prove if ticket.client == @watched {
    trails(@scheduler.horizon(@watched), @scheduler.virtual_time, due + @cost, @cost)
  } by {
    admission_keeps_trailing(
      horizon,
      @scheduler.virtual_time,
      in_flight + 1,
      @scheduler.depth,
      due,
      @cost,
    )
  }

  if ticket.client == @watched { @exact.push(Charge { cost: @cost }) }
  @tickets.push(ticket)
}

// Completes any one of the items in flight.
pub fn PaddedRun.complete(edit self, at: Size, others_actual: Demand) {
  ticket = @tickets.remove(at)
  actual = if ticket.client == @watched { @actual } else { others_actual }
  @scheduler.complete(ticket, actual)
}

// However long the run, its clock is past where exact estimates would have put it by no more than
// the padding of its items in flight. So nothing that it loses lasts.
pub proof fn padding_is_all_it_pays(run: PaddedRun) {
  claim run.scheduler.account(run.watched).clock.start
    <= reading(run.exact) + run.scheduler.tally(run.watched).in_flight * run.padding

  padding_adds_up(run.scheduler.account(run.watched).clock.charges, run.exact, run.padding)
}

spec fn is_padded(charges: [Charge], exact: [Charge], padding: Int) -> Bool {
  charges.size == exact.size and every at, charge in charges {
    charge.cost == exact[at].cost + (if charge.is_estimate { padding } else { 0 })
      and charge.from <= max(reading(exact[..at]), exact[at].from)
  }
}

spec fn trails_enough(scheduler: Scheduler<Int>, id: ClientId, due: Int, cost: Int) -> Bool {
  horizon = scheduler.horizon(id)
  horizon.reach >= min(scheduler.tally(id).in_flight, scheduler.depth - 1)
    and if scheduler.queue(id).size > 0 and not scheduler.is_paused(id) {
      trails(horizon, scheduler.virtual_time, due, cost)
    }
}

// By the time that the horizon gets to any point, the client's items will have cost that much.
spec fn trails(horizon: Horizon, virtual_time: Int, due: Int, cost: Int) -> Bool {
  horizon.point <= due
    and horizon.round_start <= due + horizon.left_in_round * cost
    and virtual_time <= due + horizon.reach * cost
}

proof fn admission_keeps_trailing(
  horizon: Horizon,
  virtual_time: VirtualTime,
  in_flight: Size,
  depth: Depth,
  due: Int,
  cost: Int,
) {
  require cost >= 0 and trails(horizon, virtual_time, due, cost)
  claim trails(
    horizon.after_admission(virtual_time, in_flight, depth),
    virtual_time,
    due + cost,
    cost,
  )
}

proof fn padding_adds_up(charges: [Charge], exact: [Charge], padding: Int) {
  require padding >= 0 and is_padded(charges, exact, padding)
  claim reading(charges) <= reading(exact) + charges.count(charge => charge.is_estimate) * padding

  if charges.size > 0 {
    padding_adds_up(charges[..charges.size - 1], exact[..charges.size - 1], padding)
  }
}
