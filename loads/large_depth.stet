// Runs a million overtaking items at a depth of a million, and checks their use and the time taken.
import drfq { Demand, Scheduler, Ticket, Units, Usage, Weights }
import random
import drfq/pipeline { Skips }
import drfq/replay { Job, ServerJob }

const items = 1_000_000
const time_limit = 10s  // For each million items.

fn job_of(actual: Demand, factor: Size, skips: Skips) -> ServerJob {
  estimate = Demand {
    processor: actual.processor * factor,
    disk: actual.disk * factor,
    graphics: actual.graphics * factor,
  }

  ServerJob { job: Job { client: 0, estimate, actual }, skips }
}

// Each preview overtakes all the bakes that are queued for graphics.
fn time_replay(factor: Size) {
  bake = job_of(Demand { processor: 10, disk: 1, graphics: 1000 }, factor, Skips {})
  preview = job_of(Demand { processor: 5 }, factor, Skips { disk: true, graphics: true })
  jobs = List.filled_by(items, at => if at % 2 == 0 { bake } else { preview })

  began = Clock.monotonic()
  units = Units { processor: 16, disk: 2, graphics: 2 }
  outcome = replay.run_server([Weights {}], jobs, depth: items, units: units)
  took = Clock.monotonic() - began
  Console.print("a replay with estimates of {factor} times: {took}")

  used = Usage { processor: 7_500_000, disk: 500_000, graphics: 500_000_000 }
  if outcome.reports[0].used != used { panic("use isn't what was consumed") }
  if outcome.completed_at.filter_map(time => time).max() != 250_000_011 {
    panic("the last job completed at the wrong time")
  }

  if took >= time_limit { panic("it was too slow") }
}

type Order = oldest_first | newest_first | from_the_middle | shuffled
type Guess = exact | doubled | nothing | huge | drawn

// The position of each ticket in turn.
fn positions(order: Order, edit rng: random.Rng) -> List<Int> {
  var places = List.filled_by(items, at => Int(at))
  match order {
    :oldest_first => {}
    :newest_first => places.reverse()
    :from_the_middle => places.sort_by_int(at => (at - items / 2).abs())
    :shuffled => rng.shuffle(edit places)
  }

  places
}

// Fills every place, and then empties each in the given order, twice. The first time, it's filled
// again at once. The client has nothing waiting between its items.
fn time_scheduler(order: Order, guess: Guess) {
  var rng = random.new(1), scheduler = Scheduler<Demand>.new(items)
  var flying: List<(Demand, Ticket)?> = List.filled_by(items, _ => none), consumed = 0
  (ann, places) = (scheduler.add_client(), positions(order, edit rng))
  began = Clock.monotonic()
  for step in 0..3 * items {
    at = if step < items { step } else { places[step % items] }
    if flying[at].take() is some((actual, ticket)) { scheduler.complete(ticket, actual) }
    if step < 2 * items {
      ticks = rng.below(1000)
      estimate = match guess {
        :exact => ticks
        :doubled => 2 * ticks
        :nothing => 0
        :huge => 1 << 40
        :drawn => rng.below(1 << rng.below(41))
      }

      scheduler.submit(ann, Demand { disk: ticks }, Demand { disk: estimate }, 0)
      flying[at] = scheduler.admit(0)
      consumed += ticks
    }

    if step % 1000 == 0 and Clock.monotonic() - began >= time_limit * 2 { panic("it was too slow") }
  }

  Console.print("{order.name}, {guess.name}: {Clock.monotonic() - began}")
  if scheduler.report(ann).used != Usage { disk: consumed } { panic("use isn't what was consumed") }
}

fn main() {
  for order in Order.all {
    for guess in Guess.all { time_scheduler(order, guess) }
  }

  for factor in [1, 2, 0] { time_replay(factor) }
}
