import ./drfq { Usage }
import ./tests/helpers { demand_of, exact, only_processor }

test "jobs overlap on different resources" {
  jobs = List.filled(3, exact(0, Demand { processor: 2, disk: 5, graphics: 1 }).job)
  expect run([Weights {}], jobs, depth: 3).completed_at == [8, 13, 18]
  expect run([Weights {}], jobs, depth: 1).completed_at == [8, 16, 24]
  expect run([Weights {}], jobs, depth: 3, until: 13).completed_at == [8, 13, none]
  expect run([Weights {}], jobs, depth: 3).reports[0].total_wait == 0 + 2 + 4
}

test "jobs needn't be sorted, and may take no time" {
  jobs = [
    exact(0, Demand {}, arrives_at: 90).job,
    exact(0, Demand { disk: 3 }, arrives_at: 7).job,
    exact(0, Demand {}, arrives_at: 7).job,
  ]
  expect run([Weights {}], jobs, depth: 2).completed_at == [90, 10, 10]
}

test "there may be nothing to do" {
  expect run([], [], depth: 1) == Outcome { reports: [], completed_at: [] }
}

test "a job for an unknown client is refused" {
  jobs = [exact(0, Demand {}).job, exact(1, Demand {}).job]
  expect run([Weights {}], jobs, depth: 1) fails UnknownClient { job: 1, client: 1 }
  expect "{UnknownClient { job: 4, client: 2 }}" == "job 4 is for client 2, which isn't in the list"
}

test "a job that would end after the last time doesn't complete" {
  jobs = [exact(0, Demand { disk: each(6, 1 << 56) }, arrives_at: Int.max_value() - 5).job]
  expect run([Weights {}], jobs, depth: 1).completed_at == [none]
}

// Each client's items need 4 ticks of one resource and 1 of each other, so a round takes 6 ticks.
test "clients that lean on different resources each get two thirds of their own" {
  demands = [
    Demand { processor: 4, disk: 1, graphics: 1 },
    Demand { processor: 1, disk: 4, graphics: 1 },
    Demand { processor: 1, disk: 1, graphics: 4 },
  ]

  jobs = List.filled_by(900, at => exact(at / 300, demands[at / 300]).job)
  reports = run(List.filled(3, Weights {}), jobs, depth: 8, until: 1200).reports
  expect reports.map(report => report.bottleneck) == [:processor, :disk, :graphics]
  for ticks in [reports[0].used.processor, reports[1].used.disk, reports[2].used.graphics] {
    expect 796 <= ticks <= 804
  }
}

test "every job completes, and use is what was consumed" (
  weights: [Weights; 3],
  drawn: List<(u8, u16, Demand, (u16, u16, u16))>,
  depth: Depth,
) {
  jobs = drawn.map(((pick, arrives_at, estimate, ticks)) => Job {
    client: pick % 3,
    arrives_at,
    estimate,
    actual: demand_of(ticks),
  })

  outcome = run(weights, jobs, depth)
  expect outcome.completed_at.all(time => time is not none)
  for client, report in outcome.reports {
    own = jobs.filter(job => job.client == client)
    expect report.completed == own.size
    expect report.used == Usage {
      processor: own.sum(job => job.actual.processor),
      disk: own.sum(job => job.actual.disk),
      graphics: own.sum(job => job.actual.graphics),
    }
  }
}

test "a client's weight counts only on the resource that it's for" {
  (weights, resource) = each(
    (Weights { processor: 2 }, Resource.processor),
    (Weights { disk: 2 }, Resource.disk),
    (Weights { graphics: 2 }, Resource.graphics),
  )
  demands = [Demand { processor: 10 }, Demand { disk: 10 }, Demand { graphics: 10 }]
  demand = demands[each(0..3)]
  jobs = List.filled_by(120, at => exact(at % 2, demand).job)
  reports = run([weights, Weights {}], jobs, depth: 1, until: 600).reports
  expected = if demand.of(resource) > 0 { [40, 20] } else { [30, 30] }
  expect reports.map(report => report.completed) == expected
}

// This would run out of time if each correction went through all the items in flight.
test "a slow disk can have any number of overestimated items queued for it" {
  job = Job { client: 0, estimate: Demand { disk: 20 }, actual: Demand { processor: 1, disk: 10 } }
  outcome = run([Weights {}], List.filled(200_000, job), depth: 200_000)
  expect outcome.completed_at[199_999] == 2_000_001
}

// Ann's first job completes at 100, so she's in debt when the next is chosen.
test "a job that needs no disk or graphics is corrected before the next is admitted" {
  demand = Demand { processor: 100 }
  guessed = Job { client: 0, estimate: Demand {}, actual: demand }
  jobs = [guessed, guessed, exact(1, demand).job]
  expect run([Weights {}, Weights {}], jobs, depth: each(1, 3)).completed_at == [100, 300, 200]
}

test "jobs that consume nothing take turns with the others" {
  jobs = List.filled(3, exact(0, Demand { processor: 100 }).job)
    + List.filled(1000, exact(1, Demand {}).job)
  outcome = run([Weights {}, Weights {}], jobs, depth: 3)
  expect outcome.completed_at[..3] == [100, 200, 300]
  for at, time in outcome.completed_at[3..] {
    expect time == if at < 100 { 100 } else if at < 200 { 200 } else { 300 }
  }

  expect outcome.reports[1].used == Usage {} and outcome.reports[1].bottleneck is none
}

test "a preview that skips the disk and graphics doesn't queue behind bakes" {
  (skips, done, wait) = each((only_processor, 105, 0), (Skips {}, 30_020, 29_915))
  jobs = List.filled(3, exact(0, demand_of((10, 10, 10_000))))
    + [exact(1, demand_of((5, 0, 0)), skips, arrives_at: 100)]
  outcome = run_server([Weights {}, Weights {}], jobs, depth: 8)
  expect outcome.completed_at == [10_020, 20_020, 30_020, done]
  expect outcome.waits == [Waits { graphics: 29_970 }, Waits { graphics: wait }]
}

test "the disk takes the job that was admitted first, though it was ready later" {
  demands = [demand_of((30, 10, 0)), demand_of((10, 50, 0)), demand_of((10, 10, 0))]
  jobs = demands.map(demand => exact(0, demand, Skips { graphics: true }))
  outcome = run_server([Weights {}], jobs, 3, Units { processor: 2 })
  expect outcome.completed_at == [70, 60, 80] and outcome.reports[0].total_wait == 10
  expect outcome.waits == [Waits { disk: 80 }]
}

test "jobs run side by side, as far as the depth allows" {
  jobs = List.filled(4, exact(0, demand_of((10, 20, 100))))
  units = Units { processor: 4, graphics: 2 }
  outcome = run_server([Weights {}], jobs, 6, units)
  expect outcome.completed_at == [130, 150, 230, 250]
  expect outcome.waits == [Waits { disk: 120, graphics: 120 }]
  expect run_server([Weights {}], jobs, 2, units).completed_at == [130, 150, 260, 280]

  early = run_server([Weights {}], jobs, 6, units, until: 140)
  expect early.completed_at == [130, none, none, none] and early.reports[0].completed == 1
  expect early.waits == [Waits { disk: 120, graphics: 110 }]
  expect run_server([Weights {}], jobs, 6, units, until: 40).waits == [Waits { disk: 80 }]
}

test "jobs that are still queued when the replay stops have waited until then" {
  (until, wait) = each((999_999, 4_999_970), (Int.max_value(), 4_999_995))
  jobs = [exact(0, demand_of((1, 1, 1_000_000)))] + List.filled(5, exact(1, demand_of((1, 1, 1))))
  outcome = run_server([Weights {}, Weights {}], jobs, 6, until: until)
  expect outcome.waits == [Waits {}, Waits { graphics: wait }]
}

fn run_with_skipped_disk(actual: Demand) -> ServerOutcome {
  job = Job { client: 0, estimate: demand_of((10, 99, 7)), actual }
  jobs = [exact(0, demand_of((10, 0, 5))), ServerJob { job, skips: Skips { disk: true } }]
  run_server([Weights {}], jobs, 2, Units { processor: 2 })
}

test "a job may be estimated to need what it skips, but may not consume it" {
  outcome = run_with_skipped_disk(demand_of((10, 0, 7)))
  expect outcome.completed_at == [15, 22]
  expect outcome.reports[0].used == Usage { processor: 20, graphics: 12 }
  expect run_with_skipped_disk(demand_of((10, 1, 7))) fails SkippedButConsumed {
    job: 1,
    resource: :disk,
  }
}

test "a bad job is refused, even if it would arrive after the replay ends" {
  late = exact(0, demand_of((0, 0, 1)), only_processor, arrives_at: 9)
  expect run_server([Weights {}], [late], 1, until: 0) fails SkippedButConsumed {
    job: 0,
    resource: :graphics,
  }

  expect run_server([], [exact(0, Demand {})], 1) fails UnknownClient { job: 0, client: 0 }
  expect "{SkippedButConsumed { job: 4, resource: :disk }}"
    == "job 4 consumes ticks of the disk resource, which it skips"
}

test "a job that needs no ticks of the disk still needs a free one" {
  jobs = [exact(0, demand_of((0, 9, 0))), exact(0, demand_of((0, 6, 0))), exact(0, Demand {})]
  expect run_server([Weights {}], jobs, 3, Units { disk: 2 }).completed_at == [9, 6, 6]
  expect run_server([Weights {}], jobs, 3, Units { disk: 3 }).completed_at == [9, 6, 0]
}

test "waits beyond an Int stay exact" {
  jobs = List.filled(100, exact(0, Demand { disk: 1 << 56 }))
  expect run_server([Weights {}], jobs, 100).waits == [Waits { disk: i128(1 << 56) * 4950 }]
}
