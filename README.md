# drfq

This Stet package shares one server fairly among clients whose work needs different things. On a
baking server, one artist's jobs mostly need the processor, another's the disk and another's the
graphics engine. The package charges each item of work for the resource that it leans on most, so
busy clients get equal time on whichever resource matters to them. This is called dominant resource
fair queueing.

The package only decides what goes next, and keeps the accounts. It runs nothing and reads no clock.
You run the work, and give it the time in *ticks*, which can be any unit that you like.

## A first example
Make a program with `stet new bakery tool empty`. In its folder, run `stet add DIR studio/drfq`,
where DIR is this package's folder. Put this in src/main.stet, and run it with `stet run`.

```stet
import studio/drfq { Demand, Scheduler }

fn main() {
  var scheduler = Scheduler<Text>.new(depth: 1)  // One item runs at a time.
  (ann, bo) = (scheduler.add_client(), scheduler.add_client())
  for n in 1..=2 { scheduler.submit(ann, "Ann's light {n}", Demand { processor: 40 }, now: 0) }
  for n in 1..=4 { scheduler.submit(bo, "Bo's pack {n}", Demand { disk: 20 }, now: 0) }

  var now = 0
  while scheduler.admit(now) is some((name, ticket)) {
    Console.print("{name} starts at {now}")

    // Run the item here, and measure it. These each take 5 unexpected ticks of graphics.
    actual = Demand { ..ticket.estimate, graphics: 5 }
    now += actual.processor + actual.disk + actual.graphics
    scheduler.complete(ticket, actual)
  }

  report = scheduler.report(bo)
  Console.print("Bo used {report.used.disk} of disk and {report.used.graphics} of graphics")
  Console.print("His bottleneck is the {report.bottleneck?.name else "none"}")
  Console.print("His items waited {report.total_wait} in all")
}
```

It prints:

```text
Ann's light 1 starts at 0
Bo's pack 1 starts at 45
Bo's pack 2 starts at 70
Ann's light 2 starts at 95
Bo's pack 3 starts at 140
Bo's pack 4 starts at 165
Bo used 80 of disk and 20 of graphics
His bottleneck is the disk
His items waited 420 in all
```

Bo gets two turns for each of Ann's, so he has 40 ticks of the disk for her 40 of the processor.
Every item goes through the same three calls:

1. `submit` queues it behind its client's earlier items. You give an *estimate* of its *demand*,
   which is the ticks that it needs of each resource.
2. `admit` picks the next item to run, and charges its client for the estimate. It returns the item
   with a *ticket*, which stands for the item's place on the server. The item is now *in flight*.
   The scheduler's *depth* is the most items that can be in flight at once.
3. `complete` takes the ticket back, with the ticks that the item really consumed, and corrects the
   charge. An estimate that was too high earns a *refund*. Items can complete in any order.

**Give every ticket back to the scheduler that issued it, even if its item fails.** A dropped ticket
keeps its place for good, and `depth` of them stop the server for everyone. The compiler doesn't
warn of it, and pausing the client doesn't free those places.

`report` gives a client's use of each resource, its waits and its *bottleneck*, which is the
resource that it has leaned on most. A wait runs from submission to admission, and counts only once
the item is admitted. It leaves out the waits between resources.

Clients have equal shares unless you give them *weights*. `add_client(Weights.all(2))` adds one
that's due twice the usual share, since each tick costs it half as much. A weight can differ by
resource.

The order of admission, the depth, the charges and the recorded use are proved, and so are limits on
how often one client can pass another. That shares come out fair over a run is only tested, and so
are the replay, the speed and the memory. [What's proved](#whats-proved) and
[What's only tested](#whats-only-tested) have the exact words.

## The three modules
| Module | What it's for |
|-|-|
| `drfq` | The `Scheduler` decides which item goes next, as above. |
| `drfq/pipeline` | A `Pipeline` has a scheduler, and takes its items through the three resources in turn. It keeps the tickets for you. Call `start(resource, now)` when a resource is free, and `finish(resource, ticks)` when it's done. With several units, call `start_unit` and `finish_unit`. |
| `drfq/replay` | `run(weights, jobs, depth)` plays a list of jobs through a pipeline in simulated time. `run_server` also takes units and skips, and gives the waits between resources. |

demo/main.stet replays four artists sharing a server. Build it with
`stet build demo/main.stet -o tmp/demo`, and run `tmp/demo`.

## Submitting without losing an item
`submit` fails with `ClockWentBack` if its time is earlier than one that was given before, even to
an `admit` or a free processor that found no work. **A refused item is dropped, and its cleanup
runs.** If you have no copy, ask the scheduler or pipeline for its `earliest_time` first. A
submission at that time or later is never refused, unless another call moves the time on in between.

```stet
import studio/drfq { Demand, Scheduler }

unique type Bake { name: Text }  // It can't be copied.

fn main() {
  var scheduler = Scheduler<Bake>.new(depth: 3)
  ann = scheduler.add_client()
  _ = scheduler.admit(now: 100)

  bake = Bake { name: "lightmap" }
  now = 99
  earliest = scheduler.earliest_time()
  if now < earliest { Console.print("{now} is too early, so it goes in at {earliest}") }
  scheduler.submit(ann, bake, Demand { processor: 40 }, max(now, earliest))
}
```

## Pausing a client
A scheduler and a pipeline both have `pause`, `resume` and `is_paused`. None of them takes a time.
The replay has no pauses.

```stet
import studio/drfq { Demand, Scheduler }

fn main() {
  var scheduler = Scheduler<Text>.new(depth: 3)
  ann = scheduler.add_client()
  scheduler.submit(ann, "bake", Demand { processor: 100 }, now: 0)

  scheduler.pause(ann)
  if scheduler.is_paused(ann) and scheduler.admit(now: 30) is none {
    Console.print("Ann has {scheduler.report(ann).waiting} held")
  }

  scheduler.resume(ann)
  if scheduler.admit(now: 50) is some((name, ticket)) {
    Console.print("The {name} waited {ticket.waited}")  // That's 50, with the pause.
    scheduler.complete(ticket, Demand { processor: 100 })
  }
}
```

- None of a paused client's items is admitted, and the others are served as if it had nothing
  waiting. It can still submit.
- **A pause doesn't stop items that are already admitted,** even those that are still queued for the
  disk or graphics. At a depth of 40, up to 40 of a paused client's items can run to their end.
- Held items count as waiting, in its report and in `scheduler.waiting`. So a loop that runs until
  `waiting` is 0 won't end while any are held.
- A resumed client carries on with its oldest item. **A pause counts as idle time,** so the turns
  that it missed aren't made up.
- A client that has had more than its share is in *debt*, and waits for the others to catch up. It
  keeps that debt through a pause. But all debts are forgotten, paused clients' too, whenever
  nothing is in flight and no unpaused client has an item waiting.
- So **even a pause of no length can have its client's debt forgotten,** if there's no other work
  just then. After an item of 3,000 ticks, a client's next would wait for 30 of a newcomer's items
  of 100. If it's paused and resumed just before the newcomer submits, it waits for none.
- Pauses aren't counted, so one `resume` undoes any number. Afterward, call `admit` again, or start
  a pipeline's free processors.

## Several units, and skips
A server may have several processors, disks or graphics engines, and each is a *unit*. An item is
charged for its share of the server, so each demand is divided by its client's weight times that
resource's units. Reports are still in real ticks. An item in a pipeline or a replay can *skip* the
disk or graphics, and then never queues there.

```stet
import studio/drfq { Demand, Units, Weights }
import studio/drfq/pipeline { Pipeline, Skips }
import studio/drfq/replay { Job, ServerJob }

fn main() {
  units = Units { processor: 16, disk: 2, graphics: 2 }
  bake = Demand { processor: 10, disk: 10, graphics: 10_000 }
  preview = Demand { processor: 5 }
  only_processor = Skips { disk: true, graphics: true }

  var server = Pipeline<Text>.new(depth: 40, units: units)
  (bo, ann) = (server.add_client(), server.add_client())
  server.submit(bo, "bake", bake, now: 0)
  server.submit(ann, "preview", preview, now: 0, skips: only_processor)
  for unit in 0..units.processor {
    if server.start_unit(:processor, unit, now: 0) is some(name) {
      Console.print("Processor {unit} begins the {name}")
    }
  }

  // An item comes back from the last resource that it visits.
  if server.finish_unit(:processor, 1, ticks: 5) is some(completed) {
    Console.print("The {completed.item} is done")
  }

  // A replay shows which hardware is short.
  jobs = List.filled(6, ServerJob { job: Job { client: 0, estimate: bake, actual: bake } })
  waits = replay.run_server([Weights {}], jobs, depth: 40, units: units).waits[0]
  Console.print("Six bakes wait {waits.disk} for a disk, and {waits.graphics} for graphics")
}
```

Units are numbered from 0, and `start` and `finish` mean unit 0. Items can overtake each other, even
within one client. Naming a unit that doesn't exist fails with `UnknownUnit`, and finishing one that
has no item with `IdleUnit` (or `NotRunning`, from `finish`). `run_server` fails with
`SkippedButConsumed` if a job consumes ticks of a resource that it skips. None of them changes
anything.

### Choosing a depth
The depth limits all the items in flight, whether they're on a unit or queued for one, even if that
leaves units idle. **Begin with twice the number of units in all,** which is 40 above, and replay
your own jobs. With less than the number of units, they can never all work at once. This is that
server with two busy clients, one leaning on the processors and one on graphics:

| Depth | 3 | 8 | 20 | 40 |
|-|-|-|-|-|
| Processors in use | 16% | 42% | 97% | 100% |
| Graphics engines in use | 15% | 41% | 94% | 97% |
| Mean wait for graphics, where an item takes about 100 | 0 | 0 | 70 | 121 |

- Raise it for as long as that keeps more units busy. Beyond that, more only lengthens the queues
  for the disk and graphics, which go by the order of admission and not by fair shares.
- **More depth hardly helps when several clients share one bottleneck.** A client that leans on the
  processors is held to their share, though processors stand idle. On the server above, in 200,000
  ticks, one such client completes 3,185 jobs beside one client that leans on graphics, 1,705 beside
  two and 345 beside ten. Over a longer run beside ten, a depth of 400 keeps 11% of the processors
  busy, where 40 keeps 10%.
- A skip doesn't get an item past the depth. If bakes that are queued for graphics have taken every
  place, a preview waits until one of them completes.

## What's proved
These rules use a few terms:
- A client's *clock* moves on by what its items cost. It's the *virtual start* of its next item.
- The *virtual time* is the shared clock that a client catches up to when it comes back from being
  paused or having nothing waiting.
- A client is *in debt* while its clock is ahead of the virtual time. That's usual just after one of
  its items is admitted.
- A paused client doesn't count as a waiting one, and its held items don't count as work.

The names in parentheses say where each rule's claims are.

These hold for each call of the `Scheduler`, whose claims are in drfq.stet and core/:
- `admit` returns an item exactly when there's room and work, and no more than `depth` are ever in
  flight. It takes the item with the earliest virtual start, or in a tie the one submitted first
  (`admit`, `has_earliest_start`).
- `admit` never returns a paused client's item. A new client isn't paused, and only `pause` and
  `resume` change that. Pausing a paused client, or resuming one that isn't, changes nothing
  (`admit`, `add_client`, `pause`, `resume`).
- Submitting puts an item at the back of its client's queue, and an admitted item comes from the
  front. Nothing else changes a queue (`has_queued`, `has_taken_oldest`, `keeps_others`).
- A tick's price is divided by the client's weight times the resource's units, and rounded down
  (`Prices.new`).
- An item costs its largest weighted demand, or the client's cheapest tick for a demand of nothing.
  No item is free (`Prices.cost_of`).
- A correction adds all of an underestimate to the client's clock. It refunds no more than was
  overestimated, and **may refund nothing**, so a client that overestimates can lose turns for good.
  Its recorded use is corrected in full either way (`Account.is_corrected`).
- The reported bottleneck is a resource with the largest weighted use, by the prices as rounded
  (`Prices.bottleneck`).
- A client comes back no earlier than the virtual time, so being idle or paused earns no credit. An
  item is never charged from a point that's past both its client's clock and the virtual time
  (`wakes_if`, `has_charged`, the type `Scheduler`).
- The virtual time never goes back. An admission can move it up to that item's virtual start.
  Otherwise it moves only when all work is done, to the latest clock that a client had with nothing
  in flight. Then nobody is in debt (`has_charged`, `virtual_time_after`, the type `Scheduler`).
- `submit` and `admit` fail only if the time that you give is before `earliest_time`, and then
  change nothing in the scheduler (`submit`, `admit`).
- `admit` and `complete` never allocate (`admit`, `complete`).

These hold for any run of calls, with any pauses, in which tickets go back to their own scheduler in
any order:
- A client's items are admitted in the order of their submission, and none is lost or repeated. Its
  report's total wait and longest wait are those of its items (proved/queue.stet).
- From a client's pause until it's resumed, none of its items is admitted (proved/queue.stet).
- Whenever a client has nothing in flight, its recorded use of each resource is the ticks that it
  consumed. Its report's counts are those of its items (proved/use.stet, and proved/queue.stet for
  those waiting).
- No refund turns idle time into credit, or pays for another item. From wherever a client came back,
  its clock has moved on by at least the cost of its items since, with those in flight at their
  estimates (proved/refunds.stet).
- If a client never overestimates an item's cost, its clock moves only by what its own items cost,
  or up to the virtual time when it comes back. The virtual time never passes it while it waits
  (proved/refunds.stet).
- If a client's items are all alike, and it estimates from one to two times what each consumes, its
  clock is past where exact estimates would have put it by no more than the excess of the estimates
  in flight. That takes the virtual times at which it came back as given, so it says most about a
  long queue (proved/padding.stet).
- If a waiting client isn't in debt, no other client gets more than 3 × `depth` items admitted
  before its next one, whatever that other estimates or consumes, even nothing
  (proved/passing.stet).
- If it's in debt, that limit rises by the debt divided by the price of the other client's cheapest
  tick. So with weights of 1 and single units, a debt of 100 ticks allows up to 100 more items
  (proved/passing.stet).

The last two limit the number of items, and not their length. They're for each other client, so a
stream of new clients can hold one up without limit: keep an artist's retries under one id. The
count starts afresh if a correction moves the waiting client's own clock on, or it's paused and
resumed. Pausing the other client doesn't restart it.

These hold for the `Pipeline`, with any units, skips and pauses. Its claims are in pipeline.stet.
- A busy unit gets nothing, and an item is on one unit at a time. A free processor gets an item
  whenever there's room and work. A free disk or graphics unit gets one whenever one is ready for
  it, and that's the one that was admitted earliest (`start_known_unit`, the type `Pipeline`).
- An item that comes out has visited each resource that it doesn't skip exactly once, in turn. It
  leaves the pipeline as soon as it finishes the last. It never queues at one that it skips, and has
  no ticks from there (proved/pipeline_route.stet, `finish_busy_unit`, `is_on_course`).
- No processor begins a paused client's item. Pausing and resuming change no queue, and no item in
  flight (proved/pipeline_use.stet, `pause`, `resume`).
- `submit` fails only if its time is before `earliest_time`, and then changes nothing in the
  pipeline (`submit`).
- Naming a unit that doesn't exist, or finishing one that has no item, fails and changes nothing
  (`finish_unit`, `finish`, proved/pipeline_use.stet).
- Over any run, whenever a client has nothing in flight, its recorded use is the ticks that its own
  items were finished with, however they overtook each other (proved/pipeline_use.stet).
- With single units and no skips, items go through the three resources in the order of admission
  (proved/pipeline_order.stet).

Two parts of that are only tested: that a pipeline accepts a valid time when you start a processor,
and that an item that leaves is always handed back to you.

The proofs say nothing about a call that panics. They were made with simple items, such as numbers
and ids.

## What's only tested
- Shares come out fair over a run (tests/fairness.tests). All that's under Wrong estimates and
  Choosing a depth is only tested too. Its promises are in tests/fairness.tests, tests/padding.tests
  and tests/depth.tests, and its figures are recorded in tests/figures.tests.
- Valid calls don't panic, short of the overflow under Limits, which was measured by hand.
- The scheduler and the pipeline agree at every step with slow, plain versions (tests/plain/). The
  replay and its waits have no proofs, and are compared with two plain versions there.
- The others get just the same admissions over a run as if a paused client had nothing waiting
  (tests/pause.tests).
- A refund saves up no more turns than twice its client's items in flight, however great the depth
  (tests/fairness.tests).
- A refused item is dropped, and its cleanup runs (tests/refusals.tests).
- A price is rounded no further than Limits says, and the earlier resource wins a tie for the
  bottleneck (core/resources.tests).
- A client with no items gives back its memory (test/finished_batches.sh).
- A million jobs take under ten seconds (test/large_server.sh), at a depth of a million too
  (test/large_depth.sh), and so do the pauses of 200,000 clients (test/many_pauses.sh).

## Limits
- A weight is from 1 to 2^20, and a resource has from 1 to 1,024 units.
- An item takes up to 2^56 ticks of each resource, and the clocks hold 2^87 in all.
- Clients can't be removed, and items can't be canceled.
- **Estimates aren't capped, and enough huge ones make the scheduler panic,** since an overestimate
  can use up the clocks too. It takes three to six billion estimates of 2^56 ticks, the fewer at a
  greater depth, and one client can give that many in a few minutes. Cap the estimates of any client
  that you don't trust.
- No item is free. A demand of no ticks, whether it's an estimate or what was consumed, costs what
  one tick does on the resource where its client's weight times the number of units is greatest,
  which is its cheapest tick. That affects only the client's place in the queue, and its report
  still shows the real ticks.
- A tick's price is rounded down by less than two parts in a million while weight times units is at
  most 2^20, and beyond that by less than one part in 700 (0.15%), which it nears at 2^30. Rounding
  may decide a near tie for the bottleneck.
- Overflow and indexes are checked at run time, and panic. An id or a ticket from another scheduler
  is a caller's mistake, which may panic or charge the wrong client.

## Wrong estimates
### Your own
**If your items are all of one size and your queue is long, a steady estimate up to twice too high
costs you no lasting share.** You trail only by the padding in flight, which is what those
estimates have beyond the truth, give or take an item. That holds for any weights, units and order
of completion, and whatever the size of the others' items.

A refund gives back only one to two turns for each item that you've lately had in flight, or a
client could overestimate to save up turns. So **greater overestimates, or items of mixed sizes, can
lose some share.** This is your share of the ticks on the 16 processors above, at a depth of 40,
where you're due half. Both clients have long queues of jobs that skip the disk and graphics, and
the other estimates exactly.

| Your jobs' ticks | The other's | You estimate 1.2 times | 2 times | 3 times | 10 times |
|-|-|-|-|-|-|
| 1,000 | 1,000 | 50% | 50% | 44% | 19% |
| 10,000 | 100 | 50% | 50% | 42% | 19% |
| 10,000 and 100 in turn | 1,000 | 50% | 44% | 36% | 17% |
| One of 10,000, then a hundred of 100 | 1,000 | 48% | 40% | 33% | 13% |

With two long queues of items that all consume the same, a steady estimate that's low, or up to
twice too high, costs you at most `depth` turns. That count needs equal weights.

### Another client's
These are results of tests, with two clients, single units and no pauses. Unless it says otherwise,
their items all consume the same and complete in order. **These limits and figures all need equal
weights:** against a weight of 100, 100 items complete between two of yours. The limits under What's
proved hold for any weights.
- **To be sure of your share, keep at least `depth` items outstanding** (waiting or in flight).
  Another client's estimates then cost you no more than 2 × `depth` turns over a run.
- **With fewer, another client's wrong estimates can take nearly all of your share.** Whenever you
  have nothing waiting you count as idle, even with items in flight, and the turns that you miss
  aren't made up. At a depth of 8, four items outstanding get half of the turns against exact
  estimates or estimates of 0, and 19% against the worst mix that we know of.
- **It's worse if items run side by side and the other's are long.** The table has your share of the
  ticks, at a depth of 8. The last column is close to the worst that we know of, and has no floor:
  it falls as the other's items get longer, to 0.004% if you keep one outstanding and they're 3,000
  times as long.

  | Against items 30 times as long, estimated | exactly | at 0 or 1 | at 0, but each eighth is huge |
  |-|-|-|-|
  | You keep 7 outstanding | 50% | 3% | 3% |
  | You keep 4 | 49% | 14% | 1.6% |
  | You keep 1 | 12% | 3% | 0.4% |

- You aren't shut out, even with one item: fewer than 3 × `depth` others complete between two of
  yours.

## Speed and memory
A `Scheduler`'s call takes amortized time that's logarithmic in the number of clients.
bench/scheduler.stet times an item's submission, admission and correction together, which took
about:

| Busy clients | 8 | 100 | 10,000 | 1,000,000 |
|-|-|-|-|-|
| Time for an item | 80 ns | 90 ns | 200 ns | 900 ns |

That's for items that complete in order, as a `Pipeline`'s do at any depth if it has single units
and no skips. bench/pipeline_and_replay.stet times that pipeline and its replay. Completing an item
out of order adds amortized time that's logarithmic in the number of its client's items in flight.

test/large_server.sh replays a million jobs from 100 clients on 1,024 processors, 16 disks and 16
graphics engines, at a depth of 2,000, in about a second. test/large_depth.sh runs one client's
items at a depth of a million. A million take about half a second, or two if they complete in a
random order.

test/many_pauses.sh pauses and resumes half of 200,000 clients, and serves them all, in about 0.1 s.

A client has room for the most items that it has had at once. When it has nothing waiting or in
flight, it gives that back, unless it's for 16 items or fewer. test/finished_batches.sh runs 100,000
items for each of 100 clients in turn, in under 100 MiB. A pipeline also keeps room for the most
items that were ever in flight together, which all of its clients share.

## Working on the package
`stet prove --thorough` and then `stet test --thorough --scripts` check everything. NOTES.md has the
rules that a change has to keep.

| Where | What's there |
|-|-|
| drfq.stet, pipeline.stet, replay.stet | These are the public modules. Each has its worked cases in the .tests file beside it. |
| core/ | These are their private parts, with their lemmas in core/proofs/. |
| proved.stet, proved/ | These are the proofs about whole runs, one subject to a file. proofs/found/ has the prover's saved searches. |
| tests/ | These test one subject to a file, as a user sees it. helpers.tests and busy_server.tests have what they share, and plain/ has the plain versions. |
| test/, loads/ | Each script in test/ builds the large load of the same name, which passes or fails. |
| bench/ | These two programs only print timings. |
