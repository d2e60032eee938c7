// What the proofs about a Run keep track of.
part of proved

import ../core/account { Account }

// The horizon reaches the mark by the end of the first round that began at or after it.
spec fn horizon_gains(scheduler: Scheduler<Int>, mark: Int, early: Int) -> Bool {
  clocks = scheduler.clocks()
  early
    <= if clocks.horizon >= mark {
      2 * scheduler.depth
    } else if clocks.round_start >= mark {
      scheduler.depth + clocks.admitted_in_round
    } else {
      clocks.admitted_in_round
    }
}

// The late passes are all in flight, until the first to complete takes the floor past the mark.
spec fn floor_gains(
  scheduler: Scheduler<Int>,
  tickets: [Ticket],
  id: ClientId,
  mark: Int,
  late: Int,
) -> Bool {
  late
    <= if scheduler.account(id).floor > mark {
      scheduler.depth
    } else {
      tickets.count(ticket => ticket.client == id and ticket.horizon >= mark)
    }
}

// The rest shows that the floor never lifts the clock of a client that doesn't overestimate.

spec fn charge_since(ticket: Ticket, id: ClientId, prices: Prices, horizon: Int) -> Int {
  claim result >= 0

  if ticket.client == id and ticket.horizon >= horizon { prices.charge(ticket.estimate) } else { 0 }
}

// The charges of a client's items in flight that were admitted at this horizon or a later one.
spec fn charges_since(tickets: [Ticket], id: ClientId, prices: Prices, horizon: Int) -> Int {
  claim result >= 0

  tickets.sum(ticket => charge_since(ticket, id, prices, horizon))
}

// The items in flight that the floor may yet count fit below the clock, whether it keeps its base
// or takes a new one from a ticket.
spec fn leaves_room(account: Account, tickets: [Ticket], id: ClientId) -> Bool {
  account.floor + charges_since(tickets, id, account.prices, account.floor_base) <= account.start
    and every ticket in tickets {
      ticket.client != id
        or ticket.horizon + charges_since(tickets, id, account.prices, ticket.horizon)
          <= account.start
    }
}

proof fn admission_leaves_room(
  before: Account,
  after: Account,
  tickets: [Ticket],
  id: ClientId,
  added: Ticket,
) {
  require leaves_room(before, tickets, id)
  require every ticket in tickets { ticket.horizon <= added.horizon }
  require after.prices == before.prices and after.keeps_floor(before)
  require after.start
    == if added.client == id {
      max(before.start, added.horizon) + before.prices.charge(added.estimate)
    } else {
      before.start
    }

  claim leaves_room(after, tickets + [added], id)
}

proof fn completion_leaves_room(
  before: Account,
  after: Account,
  tickets: [Ticket],
  id: ClientId,
  at: Int,
  cost: Int,
) {
  require 0 <= at < tickets.size and leaves_room(before, tickets, id)
  require if tickets[at].client == id {
    cost >= before.prices.charge(tickets[at].estimate)
      and after.prices == before.prices
      and after.raises_floor(before, tickets[at].horizon, cost)
      and after.start
        == max(before.start - before.prices.charge(tickets[at].estimate) + cost, after.floor)
  } else {
    after == before
  }

  claim leaves_room(after, tickets.without(at), id)
  claim tickets[at].client != id
    or after.start == before.start - before.prices.charge(tickets[at].estimate) + cost
}
