// Pauses and resumes half of a great many clients, and checks the order of admission.
import drfq { ClientId, Demand, Scheduler }

const clients = 200_000
const time_limit = 10s
const bake = Demand { processor: 100 }

// Each item is its client's number. Every second one from `first` has to come out, and no other.
fn run_alternate(edit scheduler: Scheduler<Int>, first: Int) {
  for expected in first..clients by 2 {
    (item, ticket) = scheduler.admit(0) else panic("an item went missing")
    if item != expected { panic("an item came out of turn") }
    scheduler.complete(ticket, bake)
  }

  if scheduler.admit(0) is not none { panic("an extra item was admitted") }
}

fn main() {
  began = Clock.monotonic()
  var scheduler = Scheduler<Int>.new(1), ids = List<ClientId>()
  for client in 0..clients {
    ids.push(scheduler.add_client())
    scheduler.submit(ids[client], client, bake, 0)
  }

  odd_from_highest = ids.filter(id => id.index % 2 == 1).reversed()
  for id in odd_from_highest { scheduler.pause(id) }
  run_alternate(edit scheduler, first: 0)
  for id in odd_from_highest { scheduler.resume(id) }
  run_alternate(edit scheduler, first: 1)

  took = Clock.monotonic() - began
  Console.print("{clients.with_commas()} clients: {took}")
  if took >= time_limit { panic("it was too slow") }
}
