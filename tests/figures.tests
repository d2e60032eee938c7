// The figures that README.md quotes. They record what happens today, and aren't promises: if a
// change that's wanted moves one, update it here and in README.md.
import drfq { Demand, Scheduler, Ticket, Ticks, Weights }
import random
import drfq/pipeline { Skips }
import drfq/replay { ServerJob, run_server }
import ./busy_server { Server, longest_gap, turns_of_short_queue }
import ./helpers { anns_share, demand_of, exact, only_processor, studio_units }

// Choosing a depth.

test "a depth of all the units together nearly fills the server, and a greater one fills it" {
  (depth, processors, engines, wait) =
    each((3, 16, 15, 0), (8, 42, 41, 0), (20, 97, 94, 70), (40, 100, 97, 121))
  var rng = random.new(1), jobs = List<ServerJob>()
  for _ in 0..5000 {
    lighting = Demand { processor: rng.between(400, 1200), disk: rng.between(10, 30) }
    shading = Demand {
      processor: rng.between(10, 30),
      disk: rng.between(10, 30),
      graphics: rng.between(50, 150),
    }

    jobs.push(exact(0, lighting, Skips { graphics: true }))
    jobs.push(exact(1, shading))
  }

  outcome = run_server([Weights {}, Weights {}], jobs, depth, studio_units, until: 100_000)
  expect outcome.reports.sum(report => report.used.processor) / 16_000 == processors
  expect outcome.reports[1].used.graphics / 2000 == engines
  expect outcome.waits[1].graphics / outcome.reports[1].completed == wait
}

// Ann's jobs use only a processor, and the bakers' lean on graphics. Returns how many of hers
// complete.
fn completed_beside(bakers: Size, depth: Int, until: Int) -> Int {
  var jobs = List.filled(4000, exact(0, Demand { processor: 1000 }, only_processor))
  for baker in 1..=bakers { jobs.grow_by(1000, exact(baker, demand_of((10, 10, 1000)))) }

  clients = List.filled(1 + bakers, Weights {})
  run_server(clients, jobs, depth, studio_units, until).reports[0].completed
}

test "a client that leans on the processors is held to the share of those who share graphics" {
  (bakers, completed) = each((1, 3185), (2, 1705), (10, 345))
  expect completed_beside(bakers, depth: 40, until: 200_000) == completed
}

test "ten times the depth hardly helps that client over a long run" {
  expect [40, 400].map(depth => completed_beside(10, depth, until: 2_000_000)) == [3225, 3513]
}

// Your own wrong estimates.

fn anns_shares(anns: [Ticks], bos: [Ticks]) -> Text {
  [120, 200, 300, 1000].map(percent => anns_share(percent, anns, bos).to_fixed(0)).join(" ")
}

test "greater overestimates, and items of mixed sizes, lose some share" {
  expect anns_shares([1000], [1000]) == "50 50 44 19"
  expect anns_shares([10_000], [100]) == "50 50 42 19"
  expect anns_shares([10_000, 100], [1000]) == "50 44 36 17"

  rare_long: List<Ticks> = List.filled_by(101, at => if at == 0 { 10_000 } else { 100 })
  expect anns_shares(rare_long, [1000]) == "48 40 33 13"
}

test "greater overestimates lose turns when items complete in batches" {
  (estimate, completed) = each((200, 599), (300, 508), (1000, 298))
  var scheduler = Scheduler<Int>.new(8), flying = Deque<Ticket>()
  (ann, bo) = (scheduler.add_client(), scheduler.add_client())
  for (id, ticks) in [(ann, estimate), (bo, 100)] {
    for item in 0..1200 { scheduler.submit(id, item, Demand { processor: ticks }, 0) }
  }

  for _ in 0..150 {
    while scheduler.admit(0) is some((_, ticket)) { flying.push_back(ticket) }
    while flying.pop_front() is some(ticket) {
      scheduler.complete(ticket, Demand { processor: 100 })
    }
  }

  expect scheduler.report(ann).completed == completed
}

// Another client's wrong estimates.

test "the limit between two of a client's items needs equal weights" {
  var server = Server(8)
  (ann, bo) = (server.scheduler.add_client(Weights.all(100)), server.scheduler.add_client())
  for id in [ann, bo] { server.submit(id, 1000, estimate: 100, actual: 100) }
  expect longest_gap(server.run(900), bo) == 100
}

fn share_of_short_queue(estimates: [Ticks], outstanding: Size, depth: Int) -> Int {
  turns_of_short_queue(estimates, outstanding, depth, 3000).count(is_bos => is_bos)
}

test "wrong estimates can take turns from a rival with fewer items outstanding than the depth" {
  expect share_of_short_queue([100], outstanding: 4, depth: 8) == 1500
  expect share_of_short_queue([1], outstanding: 4, depth: 8) == 1497
  expect share_of_short_queue([0], outstanding: 4, depth: 8) == 1497

  mixed: List<Ticks> = [1 << 56, 1000, 1 << 56, 200, 200, 200, 200, 0, 0, 50, 1, 0, 0, 0]
  expect share_of_short_queue(mixed, outstanding: 4, depth: 8) == 810

  other: List<Ticks> = [1 << 56, 1, 1 << 40, 200, 100, 1 << 40, 0, 0, 0, 0, 1, 0, 1 << 56, 1 << 40]
  expect share_of_short_queue(other, outstanding: 4, depth: 8) == 831

  // The worst that a search found.
  (big, huge, top) = (100_000, 1 << 40, 1 << 56)
  var worst: List<Ticks> = [0, 0, 0, 1, 0, 0, huge, 50, top, big]
  worst.extend([0, 0, 0, 99, huge, huge, 3000, 100, 50, huge, big])
  expect share_of_short_queue(worst, outstanding: 4, depth: 8) == 578
}

// As in `turns_of_short_queue`, at a depth of 8, but items run side by side and each of Ann's
// consumes `length` ticks. Returns Bo's percentage of the ticks.
fn percent_against_long_items(
  estimates: [Ticks],
  length: Ticks,
  outstanding: Size,
  until: Int,
) -> F64 {
  var server = Server(8)
  (ann, bo) = (server.scheduler.add_client(), server.scheduler.add_client())
  for at in 0..3000 {
    server.submit(ann, 1, estimates[at % estimates.size], actual: length)
  }

  server.submit(bo, outstanding, estimate: 100, actual: 100)
  server.run_side_by_side(until, repeater: bo)
  (anns, bos) = (server.scheduler.report(ann).used.disk, server.scheduler.report(bo).used.disk)
  100.0 * F64(bos) / F64(anns + bos)
}

test "long items that are estimated at nothing can take nearly all of a short queue's share" {
  (outstanding, estimate, percent) = each(
    (8, 0, "49.9"),
    (7, 3000, "50.0"),
    (7, 0, "3.2"),
    (7, 1, "3.2"),
    (4, 3000, "49.2"),
    (4, 0, "13.9"),
    (4, 1, "13.9"),
    (1, 3000, "12.5"),
    (1, 0, "3.2"),
    (1, 1, "3.2"),
  )
  expect percent_against_long_items([estimate], 3000, outstanding, 1_000_000).to_fixed(1) == percent
}

// A search of estimates found little worse. Ann takes all eight places at once, so Bo gets just the
// items that he has outstanding for each eight of hers, however long those are.
test "seven estimates of nothing and a huge one take more still, and more with longer items" {
  (outstanding, length, percent) =
    each((7, 3000, "3.2"), (4, 3000, "1.6"), (1, 3000, "0.41"), (1, 300_000, "0.0042"))
  estimates: List<Ticks> = [0, 0, 0, 0, 0, 0, 0, 1 << 40]
  share = percent_against_long_items(estimates, length, outstanding, until: 1000 * length / 3)
  expect share.to_fixed(percent.size - 2) == percent
}
