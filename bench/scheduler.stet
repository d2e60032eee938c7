// Times an item's submit, admit and complete, with every client busy and every estimate wrong.
import drfq { ClientId, Demand, Scheduler, Ticket, Weights }
import random

const depth = 8
const items = 5_000_000

fn random_demand(edit rng: random.Rng) -> Demand {
  bits = rng.next()
  Demand {
    processor: Int(bits & 1023),
    disk: Int((bits >> 10) & 1023),
    graphics: Int((bits >> 20) & 1023),
  }
}

fn time_dispatch(clients: Size) {
  var rng = random.new(1), scheduler = Scheduler<Int>.new(depth), ids = List<ClientId>()
  for client in 0..clients {
    id = scheduler.add_client(Weights.all(client % 4 + 1))
    for _ in 0..2 { scheduler.submit(id, 0, random_demand(edit rng), 0) }
    ids.push(id)
  }

  var flying = Deque<Ticket>(), consumed = 0
  began = Clock.monotonic()
  for now in 0..items {
    (_, ticket) = scheduler.admit(now) else panic("there's work and room")
    scheduler.submit(ticket.client, now, random_demand(edit rng), now)
    flying.push_back(ticket)
    if flying.size == depth and flying.pop_front() is some(oldest) {
      actual = random_demand(edit rng)
      consumed += actual.disk
      scheduler.complete(oldest, actual)
    }
  }

  took = Clock.monotonic() - began
  while flying.pop_front() is some(ticket) { scheduler.complete(ticket, Demand {}) }
  if ids.sum(id => Int(scheduler.report(id).used.disk)) != consumed { panic("ticks went missing") }
  Console.print(
    "{clients.with_commas().pad_start(9)} clients: {took.micros() * 1000 / items} ns an item"
  )
}

fn main() {
  for clients in [8, 100, 10_000, 1_000_000] { time_dispatch(clients) }
}
