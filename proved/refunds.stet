// A client pays for its own items and no more, and no refund turns idle time into credit.
//
// A client comes back when it stops being idle: it submits to an empty queue while it isn't paused,
// or it's resumed with items waiting.
import ../core/clock { Charge, reading_has_every_cost }
import ../core/resources { Prices }
import ../drfq { ClientId, Demand, Depth, Scheduler, Ticket, Time, Units, VirtualTime, Weights }

pub type RefundRun {
  scheduler: Scheduler<Int>,
  tickets: List<Ticket> = [],
  watched: ClientId,

  // How many of the watched client's items are waiting, and whether it's paused.
  waiting: Size = 0,
  is_paused: Bool = false,

  // What its clock should be if it never overestimates: the virtual time at which it last came
  // back, or its clock then if that's later, plus what its items have cost since.
  prices: Prices,
  fair_clock: VirtualTime = 0,
  has_overestimated: Bool = false,

  // Each time that it came back or had an item admitted, or turned out to have underestimated one.
  charges: List<Charge> = [],
}
  claim @scheduler.has(@watched) and @scheduler.queue(@watched).size == @waiting
  claim @scheduler.is_paused(@watched) == @is_paused

  // Whatever the others do, a client that never overestimates pays for its own items and no more,
  // and the virtual time never passes it while it waits unpaused.
  claim @scheduler.account(@watched).prices == @prices
  claim if not @has_overestimated {
    @scheduler.account(@watched).clock.start == @fair_clock
      and (@is_paused
        or @scheduler.queue(@watched).size == 0
        or @scheduler.virtual_time <= @fair_clock)
  }

  // Whatever it estimates, a refund never pays for idle time or for another item: its clock is past
  // each point that it was brought up to, by at least the cost of all that it has had since.
  claim every at, charge in @charges {
    @scheduler.account(@watched).clock.start
      >= charge.from + @charges[at..].sum(later => later.cost)
  }

  // It's charged for those and nothing else, so it gets all of the refund that this leaves.
  claim @scheduler.account(@watched).clock.charges == @charges
  claim every ticket in @tickets {
    ticket.client != @watched
      or (@charges.get(ticket.charge_index) is some(charge) and charge.from == ticket.horizon)
  }

// The watched client can have any id, since `others` are added before it.
pub fn RefundRun.new(depth: Depth, units: Units, others: [Weights], weights: Weights) -> RefundRun {
  var scheduler = Scheduler<Int>.new(depth, units)
  for each_weights in others { _ = scheduler.add_client(each_weights) }
  watched = scheduler.add_client(weights)
  RefundRun { scheduler, watched, prices: Prices(weights, units) }
}

pub fn RefundRun.add_client(edit self, weights: Weights) -> ClientId {
  @scheduler.add_client(weights)
}

pub fn RefundRun.submit(edit self, id: ClientId, item: Int, estimate: Demand, now: Time) {
  @scheduler.submit(id, item, estimate, now)
  if id != @watched { return }
  if @waiting == 0 and not @is_paused {
    @fair_clock = max(@fair_clock, @scheduler.virtual_time)
    @charges.push(Charge { from: @scheduler.virtual_time })
  }

  @waiting += 1
}

pub fn RefundRun.pause(edit self, id: ClientId) {
  @scheduler.pause(id)
  if id == @watched { @is_paused = true }
}

pub fn RefundRun.resume(edit self, id: ClientId) {
  @scheduler.resume(id)
  if id != @watched { return }
  if @waiting > 0 and @is_paused {
    @fair_clock = max(@fair_clock, @scheduler.virtual_time)
    @charges.push(Charge { from: @scheduler.virtual_time })
  }

  @is_paused = false
}

pub fn RefundRun.admit(edit self, now: Time) {
  (_, ticket) = @scheduler.admit(now) else return
  if ticket.client == @watched {
    cost = @prices.cost_of(ticket.estimate)
    @waiting -= 1
    @fair_clock += cost
    @charges.push(Charge { from: ticket.horizon, cost, is_estimate: true })
  }

  @tickets.push(ticket)
}

// Completes any one of the items in flight.
pub fn RefundRun.complete(edit self, at: Size, actual: Demand) {
  ticket = @tickets.remove(at)
  if ticket.client == @watched {
    correction = @prices.cost_of(actual) - @prices.cost_of(ticket.estimate)
    @fair_clock += correction
    @charges[ticket.charge_index].is_estimate = false
    if correction < 0 {
      @has_overestimated = true
      @charges[ticket.charge_index].cost = @prices.cost_of(actual)
    } else if correction > 0 {
      @charges.push(Charge { cost: correction })
    }
  }

  @scheduler.complete(ticket, actual)
  proof reading_has_every_cost(@charges)
}
