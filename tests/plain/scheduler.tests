// Compares the scheduler with a plain version, which keeps every item that it was ever given in one
// list, and searches or adds up that list for each answer.
import drfq { ClientId, Demand, Report, Resource, Scheduler, Ticket, Units, Usage, Weights }
import random
import ../helpers { demand_of }

type Status = waiting | in_flight | completed

data Item {
  client: Size,
  // The estimate, until the item completes.
  demand: Demand,
  submitted_at: Int,
  status: Status = :waiting,
  start: i128 = 0,
  // Its index in its client's charges.
  charge_index: Size = 0,
  waited: Int = 0,
}

data Charge { from: i128 = 0, cost: i128 = 0 }

// The virtual time just after one of a client's admissions, and its items in flight then.
data Turn { virtual_time: i128, in_flight: Int }

data PlainClient {
  weights: Weights,
  charges: List<Charge> = [],
  is_paused: Bool = false,
  // Its admissions since it last came back, and how many turns it was allowed to trail by then.
  turns: List<Turn> = [],
  first_lag: Int = 0,
}

// How many more turns it may take to reach the virtual time of this one: one for each item that was
// in flight after an earlier turn, less the turns in between.
fn PlainClient.lag(self, turn: Int) -> Int {
  lags = List.filled_by(turn, at => @turns[at].in_flight - (turn - 1 - at))
  max(lags.max() else 0, max(@first_lag - turn, 0))
}

// Where its latest turn is charged from, which is where the last round that has ended began.
fn PlainClient.horizon(self) -> i128 {
  var horizon: i128 = 0, first = 0
  loop {
    next = first + max(@lag(first), 1)
    if next >= @turns.size { return horizon }
    horizon = @turns[first].virtual_time
    first = next
  }
}

// The latest that any charge's starting point comes to, with its cost and all the later ones.
fn PlainClient.finish(self) -> i128 {
  var finish: i128 = 0, since: i128 = 0
  for charge in reverse @charges {
    since += charge.cost
    finish = max(finish, charge.from + since)
  }

  finish
}

type Plain {
  depth: Int,
  units: Units,
  clients: List<PlainClient>,
  items: List<Item> = [],
  drained_at: i128 = 0,
}

fn weighted(weights: Weights, units: Units, demand: Demand) -> List<i128> {
  parts = [
    (demand.processor, weights.processor * units.processor),
    (demand.disk, weights.disk * units.disk),
    (demand.graphics, weights.graphics * units.graphics),
  ]

  parts.map(((ticks, weight)) => i128(ticks) * (720_720 * 1_048_576 / weight))
}

fn largest(numbers: [i128]) -> i128 { numbers.max() else 0 }

// A demand of no ticks costs what one does on the resource where a tick is cheapest.
fn cost_of(weights: Weights, units: Units, demand: Demand) -> i128 {
  if demand != Demand {} { return largest(weighted(weights, units, demand)) }
  weighted(weights, units, Demand { processor: 1, disk: 1, graphics: 1 }).sorted()[0]
}

fn Plain.count(self, status: Status) -> Int { @items.count(item => item.status == status) }

fn Plain.virtual_time(self) -> i128 { max(@drained_at, largest(@items.map(item => item.start))) }

fn Plain.in_flight(self, client: Size) -> Int {
  @items.count(item => item.client == client and item.status == :in_flight)
}

// A paused client is treated as if it had nothing waiting.
fn Plain.is_admissible(self, item: Item) -> Bool {
  item.status == :waiting and not @clients[item.client].is_paused
}

fn Plain.is_busy(self, client: Size) -> Bool {
  @items.any(item => item.client == client and @is_admissible(item))
}

// Follows a step, by which a client may have stopped being idle, or all work may have run out.
fn Plain.catch_up(edit self, client: Size, was_busy: Bool) {
  if @is_busy(client) and not was_busy {
    (from, in_flight) = (@virtual_time(), @in_flight(client))
    edit woken = @clients[client]
    woken.charges.push(Charge { from })
    woken.first_lag = min(woken.lag(woken.turns.size), in_flight)
    woken.turns = []
  }

  if not @items.any(item => item.status == :in_flight or @is_admissible(item)) {
    @drained_at = largest(@clients.map(each => each.finish()))
  }
}

fn Plain.submit(edit self, client: Size, estimate: Demand, now: Int) {
  was_busy = @is_busy(client)
  @items.push(Item { client, demand: estimate, submitted_at: now })
  @catch_up(client, was_busy)
}

fn Plain.set_paused(edit self, client: Size, is_paused: Bool) {
  was_busy = @is_busy(client)
  @clients[client].is_paused = is_paused
  @catch_up(client, was_busy)
}

// Returns the item's position in the list.
fn Plain.admit(edit self, now: Int) -> Int? {
  if @count(:in_flight) == @depth { return none }
  var candidates = List<(i128, Int)>()
  for at, item in @items {
    if @is_admissible(item) { candidates.push((@clients[item.client].finish(), at)) }
  }

  (start, chosen) = try candidates.min()
  item = @items[chosen]
  turn = Turn {
    virtual_time: max(@virtual_time(), start),
    in_flight: min(@in_flight(item.client) + 1, @depth - 1),
  }

  edit client = @clients[item.client]
  client.turns.push(turn)
  cost = cost_of(client.weights, @units, item.demand)
  client.charges.push(Charge { from: client.horizon(), cost })
  @items[chosen] = Item {
    ..item,
    status: :in_flight,
    start,
    charge_index: client.charges.size - 1,
    waited: now - item.submitted_at,
  }

  chosen
}

fn Plain.complete(edit self, at: Int, actual: Demand) {
  item = @items[at]
  @items[at] = Item { ..item, demand: actual, status: :completed }
  edit client = @clients[item.client]
  excess = cost_of(client.weights, @units, actual) - client.charges[item.charge_index].cost
  if excess > 0 {
    client.charges.push(Charge { cost: excess })
  } else {
    client.charges[item.charge_index].cost += excess
  }

  @catch_up(item.client, was_busy: @is_busy(item.client))
}

fn Plain.report(self, client: Size) -> Report {
  own = @items.filter(item => item.client == client)
  admitted = own.filter(item => item.status != :waiting)
  used = Demand {
    processor: admitted.sum(item => item.demand.processor),
    disk: admitted.sum(item => item.demand.disk),
    graphics: admitted.sum(item => item.demand.graphics),
  }

  costs = weighted(@clients[client].weights, @units, used)
  Report {
    used: Usage { processor: used.processor, disk: used.disk, graphics: used.graphics },
    bottleneck: costs.find_where(cost => 0 < cost == largest(costs)).map(at => Resource.all[at]),
    total_wait: admitted.sum(item => item.waited),
    longest_wait: admitted.map(item => item.waited).max() else 0,
    waiting_since: own.first_where(item => item.status == :waiting)?.submitted_at,
    waiting: own.size - admitted.size,
    in_flight: own.count(item => item.status == :in_flight),
    completed: own.count(item => item.status == :completed),
  }
}

// A step's first number picks a client, or an item in flight.
type Step =
  | submit(u8, (u8, u8, u8))
  | admit
  | complete(u8, (u8, u8, u8))
  | wait(u8)
  | pause(u8)
  | resume(u8)

fn compare(depth: Int, units: Units, weights: [Weights], steps: [Step]) {
  var scheduler = Scheduler<Int>.new(depth, units), ids = List<ClientId>()
  for each_weights in weights { ids.push(scheduler.add_client(each_weights)) }
  var plain = Plain {
    depth,
    units,
    clients: weights.map(each_weights => PlainClient { weights: each_weights }),
  }

  var flying = List<(Int, Ticket)>(), now = 0
  for step in steps {
    match step {
      :submit(pick, estimate) => {
        scheduler.submit(ids[pick % ids.size], plain.items.size, demand_of(estimate), now)
        plain.submit(pick % ids.size, demand_of(estimate), now)
      }
      :admit => if plain.admit(now) is some(expected) {
        (at, ticket) = scheduler.admit(now) else panic("the plain version admitted {expected}")
        item = plain.items[expected]
        expect at == expected and ticket.client == ids[item.client]
        expect ticket.estimate == item.demand and ticket.waited == item.waited
        expect ticket.virtual_start == item.start
        flying.push((at, ticket))
      } else {
        expect scheduler.admit(now) is none
      }
      :complete(pick, actual) => if not flying.is_empty() {
        (at, ticket) = flying.remove(pick % flying.size)
        scheduler.complete(ticket, demand_of(actual))
        plain.complete(at, demand_of(actual))
      }
      :wait(ticks) => now += ticks
      :pause(pick) => {
        scheduler.pause(ids[pick % ids.size])
        plain.set_paused(pick % ids.size, true)
      }
      :resume(pick) => {
        scheduler.resume(ids[pick % ids.size])
        plain.set_paused(pick % ids.size, false)
      }
    }

    expect scheduler.virtual_time == plain.virtual_time()
    expect scheduler.waiting == plain.count(:waiting)
    expect scheduler.in_flight == plain.count(:in_flight)
    for client, id in ids {
      expect scheduler.report(id) == plain.report(client)
      expect scheduler.is_paused(id) == plain.clients[client].is_paused
    }
  }
}

test "it agrees with the plain version" (weights: [Weights; 3], depth: u8, steps: List<Step>) {
  compare(depth % 4 + 1, Units {}, weights, steps)
}

test "it agrees with the plain version on several units" (
  units: Units,
  weights: [Weights; 3],
  depth: u8,
  steps: List<Step>,
) {
  compare(depth % 4 + 1, units, weights, steps)
}

// Generated lists are short, and seldom fill the heap or let a refund fall behind the horizon.
test "it agrees with the plain version over long runs" {
  (clients, depth) = each((2, 1), (2, 4), (5, 8), (24, 3))
  ticks_below = each(3, 256)
  has_pauses = each(false, true)
  var rng = random.new(each(1, 2)), weights = List<Weights>(), steps = List<Step>()
  for _ in 0..clients {
    weights.push(Weights { disk: rng.between(1, 3), graphics: rng.between(1, 19) })
  }

  for at in 0..500 {
    pick = u8(rng.below(256))
    ticks = (u8(rng.below(ticks_below)), u8(rng.below(ticks_below)), u8(rng.below(ticks_below)))

    // Busy spells alternate with ones in which the queues drain.
    is_busy = at % 250 < 90
    steps.push(match rng.below(10) {
      0 => :wait(pick)
      1..=4 if is_busy => :submit(pick, ticks)
      1 => :submit(pick, ticks)
      2 | 3 | 5 | 6 | 7 => :admit
      else => :complete(pick, ticks)
    })

    if has_pauses and rng.below(3) == 0 {
      client = u8(rng.below(clients))
      steps.push(if rng.below(3) == 0 { :pause(client) } else { :resume(client) })
    }
  }

  compare(depth, each(Units {}, Units { processor: 16, disk: 2, graphics: 3 }), weights, steps)
}
