// A caller that always has work, for the tests that measure shares.
import drfq { ClientId, Demand, Scheduler, Ticket, Ticks }

// Keeps the scheduler full, and completes items in the order of their admission. Each item holds
// the demand that it will really have.
pub type Server { pub scheduler: Scheduler<Demand>, pub flying: Deque<(Demand, Ticket)> }

pub fn Server.new(depth: Int) -> Server { Server { scheduler: Scheduler(depth), flying: Deque() } }

pub fn Server.submit(edit self, id: ClientId, count: Size, estimate: Ticks, actual: Ticks) {
  for _ in 0..count {
    @scheduler.submit(id, Demand { disk: actual }, Demand { disk: estimate }, 0)
  }
}

// Returns the client of each item that completed.
pub fn Server.run(edit self, count: Size) -> List<ClientId> {
  var served = List<ClientId>()
  for _ in 0..count {
    while @scheduler.admit(0) is some(admitted) { @flying.push_back(admitted) }
    (actual, ticket) = @flying.pop_front() else panic("the test ran out of work")
    served.push(ticket.client)
    @scheduler.complete(ticket, actual)
  }

  served
}

type Flight { ends_at: Int, actual: Demand, ticket: Ticket }

// Runs items side by side, each for the ticks that it consumes, so short ones overtake long ones.
// It admits no more after `until`, and lets the rest complete. The client `repeater` submits each
// of its items again as it completes.
pub fn Server.run_side_by_side(edit self, until: Int, repeater: ClientId? = none) {
  var flying = List<Flight>(), now = 0
  while @flying.pop_front() is some((actual, ticket)) {
    flying.push(Flight { ends_at: actual.disk, actual, ticket })
  }

  loop {
    while now <= until and @scheduler.admit(now) is some((actual, ticket)) {
      flying.push(Flight { ends_at: now + actual.disk, actual, ticket })
    }

    next = flying.find_min_by(flight => flight.ends_at) else return
    Flight { ends_at, actual, ticket } = flying.remove(next)
    now = ends_at
    if ticket.client == repeater {
      @scheduler.submit(ticket.client, actual, ticket.estimate, now)
    }

    @scheduler.complete(ticket, actual)
  }
}

// Returns the most items that completed in a row without one of this client's.
pub fn longest_gap<Client: Equal>(served: [Client], id: Client) -> Int {
  var longest = 0, gap = 0
  for client in served {
    gap = if client == id { 0 } else { gap + 1 }
    longest = max(longest, gap)
  }

  longest
}

// Ann has a long queue, and gives these estimates in rotation. After `head_start` completions, Bo
// joins. Bo estimates exactly, keeps `outstanding` items waiting or in flight, and submits the next
// as soon as one completes. Every item consumes 100 ticks. Returns whether each completion was
// Bo's.
pub fn turns_of_short_queue(
  estimates: [Ticks],
  outstanding: Size,
  depth: Int,
  count: Size,
  head_start: Size = 0,
) -> List<Bool> {
  var server = Server(depth), turns = List<Bool>()
  (ann, bo) = (server.scheduler.add_client(), server.scheduler.add_client())
  for at in 0..head_start + count + depth {
    server.submit(ann, 1, estimates[at % estimates.size], actual: 100)
  }

  _ = server.run(head_start)
  server.submit(bo, outstanding, estimate: 100, actual: 100)
  for _ in 0..count {
    is_bos = server.run(1) == [bo]
    if is_bos { server.submit(bo, 1, estimate: 100, actual: 100) }
    turns.push(is_bos)
  }

  turns
}
