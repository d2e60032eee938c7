// Dominant resource fair queueing for a processor, a disk and a graphics engine.
//
// Clients submit items with an estimate of what each will need. The scheduler says which to admit
// next, and is told afterward what it really consumed. It reads no clock and runs nothing itself.

pub module

import ./core/account { Account }
import ./core/client { Admitted, Client, Waiting }
import ./core/clock { Charge }
import ./core/horizon { Horizon }
import ./core/lineup { Entry, Lineup }
import ./core/resources { Skips }

pub type Resource = resources.Resource
pub type Ticks = resources.Ticks
pub type Demand = resources.Demand
pub type Usage = resources.Usage
pub type Weight = resources.Weight
pub type Weights = resources.Weights
pub type UnitCount = resources.UnitCount
pub type Units = resources.Units
pub type VirtualTime = resources.VirtualTime
pub type Time = resources.Time
pub type Depth = resources.Depth

// A call was given an earlier time than the one before it, and changed nothing.
pub data ClockWentBack { latest: Time, given: Time }

ClockWentBack is Shown {
  fn text(self) -> Text { "the clock went back from {@latest} to {@given}" }
}

// Clients are numbered from 0 as they're added. Use an id only with the scheduler that it came
// from.
pub type ClientId { pub readonly index: Size }

pub ClientId is Equal

// Stands for an item in flight. It can't be copied, so no item is corrected twice. Give it back to
// the scheduler that it came from even if the item fails, or its place is never freed.
pub unique type Ticket {
  pub readonly client: ClientId,
  pub readonly estimate: Demand,
  pub readonly virtual_start: VirtualTime,
  pub readonly waited: Time,

  // The scheduler only carries these, for a Pipeline.
  internal readonly skips: Skips,

  // Which of its client's charges is its estimate.
  internal readonly charge_index: Size,

  // Its client's horizon when the item was admitted, which the proofs about whole runs read.
  internal readonly horizon: VirtualTime,
}

pub data Report {
  // What the completed items consumed, plus the estimates of those in flight.
  used: Usage,

  // The resource with the largest weighted use, or none if nothing has been used.
  bottleneck: Resource?,

  // The time from submission to admission, for the items that have been admitted.
  total_wait: i128,
  longest_wait: Time,

  // When the oldest item that's still waiting was submitted.
  waiting_since: Time?,

  waiting: Size,
  in_flight: Size,
  completed: Int,
}

// T is the caller's own description of an item.
pub type Scheduler<T: Owned> {
  pub readonly depth: Depth,
  pub readonly units: Units,

  // This counts the items of paused clients too, so it doesn't say that `admit` will return one.
  pub readonly waiting: Size = 0,
  pub readonly in_flight: Size = 0,

  // Where a client that was paused or had nothing waiting joins. It's the latest virtual start that
  // has been admitted, or the latest virtual finish once all work is done but what's paused.
  pub readonly virtual_time: VirtualTime = 0,

  // The latest virtual finish that has no estimate in it.
  latest_finish: VirtualTime = 0,

  time: Time = 0,

  // How many items have been submitted, which is the next one's submission number.
  submitted: Int = 0,

  clients: List<Client<T>>,

  lineup: Lineup,
}
  claim @in_flight <= @depth
  // Nobody is charged from a point that the virtual time hasn't reached.
  claim @virtual_time >= 0
  claim every client in @clients {
    0 <= client.horizon.point <= client.horizon.round_start <= @virtual_time
  }
  // Once all work is done but what's paused, nobody is in debt.
  claim every client in @clients {
    client.in_flight > 0 or client.account.clock.start <= max(@virtual_time, @latest_finish)
  }
  claim if @in_flight == 0 and not @has_work() {
    @latest_finish <= @virtual_time
      and every client in @clients { client.account.clock.start <= @virtual_time }
  }
  claim every client in @clients {
    client.horizon.left_in_round < @depth and client.horizon.reach < @depth
  }
  claim every pub method { @depth == old @depth and @units == old @units }
  claim every pub method except [add_client] { @clients.size == old @clients.size }
  claim @in_flight == @clients.sum(client => client.in_flight)
  claim @waiting == @clients.sum(client => client.queue.size)
  // The lineup holds exactly the unpaused clients that have work waiting, at their present clocks.
  claim @lineup.clients() == @clients.size
  claim every index, client in @clients { @lineup.entry_of(index) == entry_for(client, index) }
  // A new item is numbered after all that are waiting, and none of them is from the future.
  claim every client in @clients {
    every waiting in client.queue.items() {
      waiting.submission_number < @submitted and waiting.submitted_at <= @time
    }
  }

// A depth of all the units together, which is 3 by default, lets them all work at once. A greater
// one keeps them busier when items differ, and a smaller one gets a newcomer's item through sooner.
pub fn Scheduler.new(depth: Depth, units: Units = Units {}) -> Scheduler<T> {
  claim result.depth == depth and result.in_flight == 0 and result.clients.size == 0
  claim result.units == units and result.time == 0
  claim result.clocks() == Clocks { virtual_time: 0, latest_finish: 0 }

  Scheduler { depth, units, clients: [], lineup: Lineup() }
}

pub fn Scheduler.add_client(edit self, weights: Weights = Weights {}) -> ClientId {
  claim result.index == old @clients.size and @clients.size == old @clients.size + 1
  claim identical(@account(result), Account(weights, @units)) and @queue(result).size == 0
  claim @tally(result) == Tally { total_wait: 0, longest_wait: 0, in_flight: 0, completed: 0 }
  claim @keeps_others(old self, result) and @clocks() == (old self).clocks()
  claim @time == old @time and not @is_paused(result) and @horizon(result) == Horizon {}

  @clients.push(Client(weights, @units))
  @lineup.add_client()
  ClientId { index: @clients.size - 1 }
}

// The earliest time that `submit` and `admit` accept, which is the latest that they've been given.
pub fn Scheduler.earliest_time(self) -> Time { @time }

// Queues an item behind the client's earlier ones. A refused item is dropped, so check `now`
// against `earliest_time` first if you have no copy.
pub fn Scheduler.submit(edit self, id: ClientId, take item: T, estimate: Demand, now: Time)
    fails ClockWentBack {
  require id.index < @clients.size

  claim fails == (now < (old self).earliest_time())
  claim if fails { identical(self, old self) }
  claim if succeeds { @has_queued(old self, id, old item, estimate, Skips {}, now) }

  @enqueue(id, item, estimate, Skips {}, now)
}

// `submit`, with the skips that a Pipeline reads from the ticket.
internal fn Scheduler.enqueue(
  edit self,
  id: ClientId,
  take item: T,
  estimate: Demand,
  skips: Skips,
  now: Time,
) fails ClockWentBack {
  require id.index < @clients.size

  claim fails == (now < old @time)
  claim if fails { identical(self, old self) }
  claim if succeeds { @has_queued(old self, id, old item, estimate, skips, now) }

  @advance_clock(now)
  edit client = @clients[id.index]
  submission_number = @submitted
  if client.queue.is_empty() and not client.is_paused {
    client.come_back(id.index, submission_number, @virtual_time, edit @lineup)
  }

  client.enqueue(Waiting { item, estimate, skips, submission_number, submitted_at: now }, @depth)
  @submitted += 1
  @waiting += 1
}

// Admits the waiting item with the earliest virtual start, and charges its estimate. It passes over
// paused clients, and returns none if no other has an item or `depth` items are in flight.
pub fn Scheduler.admit(edit self, now: Time) -> (T, Ticket)? fails ClockWentBack {
  claim never allocates
  claim fails == (now < old @time)
  claim if fails { identical(self, old self) }
  claim @time == max(old @time, now)
  claim @in_flight == old @in_flight + if succeeds and result is not none { 1 } else { 0 }

  // It admits whenever there's room and work, and never a paused client's item.
  claim if succeeds {
    (result is not none) == (old @in_flight < @depth and (old self).has_work())
  }

  claim if succeeds and result is some((_, ticket)) {
    not (old self).is_paused(ticket.client) and not @is_paused(ticket.client)
  }

  claim if succeeds and result is some((item, ticket)) {
    (old self).has_earliest_start(ticket)
      and @has_taken_oldest(old self, item, ticket, now)
      and @has_charged(old self, ticket)
      and @has_tallied(old self, ticket)
  }

  claim if succeeds and result is none {
    identical(@clients, old @clients) and @clocks() == (old self).clocks()
  }

  @advance_clock(now)
  if @in_flight >= @depth { return none }
  first = try @lineup.first()
  @virtual_time = max(@virtual_time, first.start)
  edit client = @clients[first.client]
  Admitted { item, estimate, skips, waited, charge_index } =
    client.admit(@virtual_time, @depth, now)
  if client.next_entry(first.client) is some(next) {
    @lineup.replace_first(next)
  } else {
    @lineup.remove_first()
  }

  @waiting -= 1
  @in_flight += 1
  id = ClientId { index: first.client }
  (virtual_start, horizon) = (first.start, client.horizon.point)
  (item, Ticket { client: id, estimate, virtual_start, waited, skips, horizon, charge_index })
}

// Corrects an item's estimate to the ticks that it consumed. Items may complete in any order.
pub fn Scheduler.complete(edit self, take ticket: Ticket, actual: Demand) {
  // Only another scheduler's ticket can break these.
  require ticket.client.index < @clients.size
  require ticket.virtual_start <= @virtual_time

  spec id = (old ticket).client
  spec estimate = (old ticket).estimate
  spec tally = (old self).tally(id)

  claim never allocates
  claim @account(id)
    .is_corrected((old self).account(id), (old ticket).charge_index, estimate, actual)
  claim identical(@queue(id), (old self).queue(id)) and @keeps_others(old self, id)
  claim @is_paused(id) == (old self).is_paused(id)
  claim @horizon(id) == (old self).horizon(id)

  // The virtual time moves only when all work is done, and then to the latest clock that a client
  // had with no estimate in it.
  claim @latest_finish
    == if @tally(id).in_flight == 0 {
      max(old @latest_finish, @account(id).clock.start)
    } else {
      old @latest_finish
    }

  claim @virtual_time == @virtual_time_after(old @virtual_time)
  claim @in_flight == old @in_flight - 1 and @time == old @time
  claim @tally(id)
    == Tally { ..tally, in_flight: tally.in_flight - 1, completed: tally.completed + 1 }

  edit client = @clients[ticket.client.index]
  estimated_start = client.account.clock.start
  client.complete(ticket.charge_index, ticket.estimate, actual)
  start = client.account.clock.start
  if start != estimated_start and not client.is_idle() { @lineup.move(ticket.client.index, start) }
  if client.in_flight == 0 { @latest_finish = max(@latest_finish, start) }
  @in_flight -= 1
  forget_debts_if_done(edit @virtual_time, @latest_finish, @in_flight, @lineup)
}

// Holds the client's waiting items, and any that it submits, until it's resumed. Those in flight go
// on. Pausing a client that's already paused changes nothing.
pub fn Scheduler.pause(edit self, id: ClientId) {
  require id.index < @clients.size

  claim @is_paused(id) and @keeps_items(old self, id)
  claim identical(@account(id), (old self).account(id)) and @horizon(id) == (old self).horizon(id)
  claim if (old self).is_paused(id) { identical(self, old self) }

  // It may leave the server with nothing to do, as the last completion does.
  claim @clocks()
    == Clocks { ..(old self).clocks(), virtual_time: @virtual_time_after(old @virtual_time) }

  edit client = @clients[id.index]
  was_idle = client.is_idle()
  client.is_paused = true
  if was_idle { return }
  @lineup.remove(id.index)
  forget_debts_if_done(edit @virtual_time, @latest_finish, @in_flight, @lineup)
}

// Lets the client's items be admitted again, from the oldest. The pause counts as idle time, so the
// turns that it missed aren't made up. Resuming a client that isn't paused changes nothing.
pub fn Scheduler.resume(edit self, id: ClientId) {
  require id.index < @clients.size

  claim not @is_paused(id) and @keeps_items(old self, id) and @clocks() == (old self).clocks()
  claim @wakes_if((old self).is_paused(id) and @queue(id).size > 0, old self, id)
  claim if not (old self).is_paused(id) { identical(self, old self) }

  edit client = @clients[id.index]
  if not client.is_paused { return }
  client.is_paused = false
  submission_number = client.queue.first()?.submission_number else return
  client.come_back(id.index, submission_number, @virtual_time, edit @lineup)
}

pub fn Scheduler.is_paused(self, id: ClientId) -> Bool {
  require id.index < @clients.size

  @clients[id.index].is_paused
}

pub fn Scheduler.report(self, id: ClientId) -> Report {
  require id.index < @clients.size

  claim result.used == @account(id).used
  claim result.bottleneck == @account(id).prices.bottleneck(result.used)
  claim result.total_wait == @tally(id).total_wait
    and result.longest_wait == @tally(id).longest_wait
  claim result.in_flight == @tally(id).in_flight and result.completed == @tally(id).completed
  claim result.waiting == @queue(id).size
  claim result.waiting_since == @queue(id).first()?.submitted_at

  client = @clients[id.index]
  Report {
    used: client.account.used,
    bottleneck: client.account.prices.bottleneck(client.account.used),
    total_wait: client.total_wait,
    longest_wait: client.longest_wait,
    waiting_since: client.queue.first()?.submitted_at,
    waiting: client.queue.size,
    in_flight: client.in_flight,
    completed: client.completed,
  }
}

fn Scheduler.advance_clock(edit self, now: Time) {
  if now < @time { fail ClockWentBack { latest: @time, given: now } }
  @time = now
}

// Once all work is done, the virtual time catches up with every clock, so nobody is in debt. Held
// items don't count as work, or a long pause would keep the other clients' debts alive.
//
// It takes fields and not the Scheduler, whose claims don't hold until this has run.
fn forget_debts_if_done(
  edit virtual_time: VirtualTime,
  latest_finish: VirtualTime,
  in_flight: Size,
  lineup: Lineup,
) {
  if in_flight == 0 and lineup.is_empty() { virtual_time = max(virtual_time, latest_finish) }
}

// The claims above are written in these terms.

internal spec fn Scheduler.has(self, id: ClientId) -> Bool { id.index < @clients.size }

internal spec fn Scheduler.account(self, id: ClientId) -> Account { @clients[id.index].account }

internal spec fn Scheduler.horizon(self, id: ClientId) -> Horizon { @clients[id.index].horizon }

internal spec fn Scheduler.queue(self, id: ClientId) -> [Waiting<T>] {
  @clients[id.index].queue.items()
}

internal spec data Clocks { virtual_time: Int, latest_finish: Int }

internal spec fn Scheduler.clocks(self) -> Clocks {
  Clocks { virtual_time: @virtual_time, latest_finish: @latest_finish }
}

internal spec data Tally { total_wait: Int, longest_wait: Int, in_flight: Int, completed: Int }

internal spec fn Scheduler.tally(self, id: ClientId) -> Tally {
  Client { total_wait, longest_wait, in_flight, completed, .. } = @clients[id.index]
  Tally { total_wait, longest_wait, in_flight, completed }
}

// Some client that isn't paused has an item waiting.
internal spec fn Scheduler.has_work(self) -> Bool {
  any client in @clients { not client.is_paused and client.queue.size > 0 }
}

spec fn Scheduler.virtual_time_after(self, before: VirtualTime) -> Int {
  if @in_flight == 0 and not @has_work() { max(before, @latest_finish) } else { before }
}

// The item is at the back of its client's queue, even if that client is paused.
spec fn Scheduler.has_queued(
  self,
  before: Scheduler<T>,
  id: ClientId,
  item: T,
  estimate: Demand,
  skips: Skips,
  now: Time,
) -> Bool {
  added = Waiting { item, estimate, skips, submission_number: before.submitted, submitted_at: now }
  identical(@queue(id), before.queue(id) + [added])
    and @keeps_others(before, id)
    and @clocks() == before.clocks()
    and @in_flight == before.in_flight
    and @tally(id) == before.tally(id)
    and @time == now
    and @is_paused(id) == before.is_paused(id)
    and @wakes_if(before.queue(id).size == 0 and not before.is_paused(id), before, id)
}

// A client that was idle or paused starts no earlier than the present, however long it was away.
spec fn Scheduler.wakes_if(self, is_back: Bool, before: Scheduler<T>, id: ClientId) -> Bool {
  (clock, old_clock) = (@account(id).clock, before.account(id).clock)
  @account(id).used == before.account(id).used
    and @account(id).prices == before.account(id).prices
    and if is_back {
      clock.start == max(old_clock.start, @virtual_time)
        and clock.charges == old_clock.charges + [Charge { from: @virtual_time }]
        and @horizon(id)
          == before.horizon(id).after_waking(@virtual_time, @clients[id.index].in_flight)
    } else {
      clock.start == old_clock.start
        and clock.charges == old_clock.charges
        and @horizon(id) == before.horizon(id)
    }
}

// No unpaused client has an earlier virtual start, or the same one and an older item.
spec fn Scheduler.has_earliest_start(self, ticket: Ticket) -> Bool {
  submission_number = @queue(ticket.client)[0].submission_number
  ticket.virtual_start == @account(ticket.client).clock.start and every rival in @clients {
    rival.queue.size == 0
      or rival.is_paused
      or (ticket.virtual_start, submission_number)
        <= (rival.account.clock.start, rival.queue.items()[0].submission_number)
  }
}

// The item was the oldest of its client's, and no other client is touched.
spec fn Scheduler.has_taken_oldest(
  self,
  before: Scheduler<T>,
  item: T,
  ticket: Ticket,
  now: Time,
) -> Bool {
  id = ticket.client
  oldest = before.queue(id)[0]
  identical(item, oldest.item)
    and identical(@queue(id), before.queue(id)[1..])
    and ticket.estimate == oldest.estimate
    and ticket.skips == oldest.skips
    and ticket.waited == now - oldest.submitted_at
    and @keeps_others(before, id)
}

// The estimate is charged from its own client's horizon, which counts only that client's
// admissions.
spec fn Scheduler.has_charged(self, before: Scheduler<T>, ticket: Ticket) -> Bool {
  id = ticket.client
  in_flight = @clients[id.index].in_flight
  @account(id).is_charged(before.account(id), ticket.charge_index, ticket.estimate, ticket.horizon)
    and @horizon(id) == before.horizon(id).after_admission(@virtual_time, in_flight, @depth)
    and ticket.horizon == @horizon(id).point
    and @virtual_time == max(before.virtual_time, ticket.virtual_start)
    and @latest_finish == before.latest_finish
}

spec fn Scheduler.has_tallied(self, before: Scheduler<T>, ticket: Ticket) -> Bool {
  tally = before.tally(ticket.client)
  @tally(ticket.client) == Tally {
    total_wait: tally.total_wait + ticket.waited,
    longest_wait: max(tally.longest_wait, ticket.waited),
    in_flight: tally.in_flight + 1,
    completed: tally.completed,
  }
}

// Nobody's items are lost, repeated or reordered, and their waits go on.
internal spec fn Scheduler.keeps_items(self, before: Scheduler<T>, id: ClientId) -> Bool {
  identical(@queue(id), before.queue(id))
    and @tally(id) == before.tally(id)
    and @keeps_others(before, id)
    and @in_flight == before.in_flight
    and @time == before.time
}

spec fn Scheduler.keeps_others(self, before: Scheduler<T>, id: ClientId) -> Bool {
  @clients.size >= before.clients.size and every index, client in before.clients {
    index == id.index or identical(@clients[index], client)
  }
}

spec fn entry_for<T: Owned>(client: Client<T>, index: Size) -> Entry? {
  if client.is_paused { return none }
  oldest = try client.queue.items().first()
  Entry {
    start: client.account.clock.start,
    submission_number: oldest.submission_number,
    client: index,
  }
}
