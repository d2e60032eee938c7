# drfq

Dominant resource fair queueing for a processor, a disk and a graphics engine, as a Stet package.
Each item is charged for its largest weighted demand, so busy clients get equal time on whichever
resource each leans on most. Items are admitted on an estimate, which is corrected when they
complete. The package reads no clock and runs nothing: you give it the time, in ticks of any unit.

Add it to a program with `stet add DIR studio/drfq`, where DIR is this folder.

```stet
import studio/drfq { Demand, Scheduler, Weights }

fn main() {
  var scheduler = Scheduler<Text>.new(depth: 3)  // At most three items are in flight.
  ann = scheduler.add_client()
  bo = scheduler.add_client(Weights.all(2))  // Bo is due twice Ann's share.
  for take_number in 1..=3 {
    scheduler.submit(ann, "light {take_number}", Demand { processor: 40, disk: 5 }, now: 0)
    scheduler.submit(bo, "shade {take_number}", Demand { processor: 5, graphics: 40 }, now: 0)
  }

  var now = 0
  while scheduler.admit(now) is some((name, ticket)) {
    Console.print("{name} waited {ticket.waited}")

    // Run the item here, and measure it. This one takes 7 ticks of disk that weren't expected.
    actual = Demand { ..ticket.estimate, disk: ticket.estimate.disk + 7 }
    now += actual.processor + actual.disk + actual.graphics
    scheduler.complete(ticket, actual)
  }

  report = scheduler.report(bo)
  Console.print("Bo used {report.used.disk} of disk, and waited {report.total_wait} in all")
  Console.print("Bo's bottleneck is {report.bottleneck?.name else "nothing"}")
}
```

| Module | What it's for |
|-|-|
| `drfq` | The `Scheduler`. Its items can complete in any order. Give each ticket back to the scheduler that issued it, even if the item fails. |
| `drfq/pipeline` | A `Pipeline` takes the items through the three resources in turn. Call `start(resource, now)` when one is free, and `finish(resource, ticks)` when it's done. |
| `drfq/replay` | `run(weights, jobs, depth)` plays a list of jobs through a pipeline in simulated time. |

demo/main.stet shows four artists sharing a server. Build it with
`stet build demo/main.stet -o tmp/demo`, and run `tmp/demo`.

A weight is from 1 to 2^20, and can differ by resource. An item takes up to 2^56 ticks of each
resource, and the clocks hold 2^87 in all. Clients can't be removed, and items can't be canceled.

## Wrong estimates
These are results of tests, with two clients whose items all consume the same and complete in order.
- **To be sure of your share, keep at least `depth` items outstanding** (waiting or in flight).
  Another client's estimates then cost you no more than 2 × `depth` turns over a run.
- **With fewer, another client's wrong estimates can take some of your share.** Whenever you have
  nothing waiting you count as idle, and the turns that you miss aren't made up. At a depth of 8,
  four items outstanding get half of the turns against exact estimates, a third against estimates of
  0, and 22% against a mix of huge ones and zeros.
- You aren't shut out, even with one item: fewer than 3 × `depth` others complete between two of
  yours.
- If both queues are long, your own estimates cost you nothing if they're low, or up to twice too
  high. Ones that are many times too high can cost you turns, and NOTES.md says why.

## Speed
A `Scheduler`'s call takes amortized time that's logarithmic in the number of clients.
bench/main.stet times an item's submission, admission and correction together, which took about:

| Busy clients | 8 | 100 | 10,000 | 1,000,000 |
|-|-|-|-|-|
| Time for an item | 100 ns | 120 ns | 300 ns | 1,000 ns |

## What's proved
These are about each call of the `Scheduler` that returns.
- Submitting puts an item at the back of its client's queue, and an admitted item comes from the
  front. Nothing else changes a queue.
- Admission adds an item's estimate to its client's recorded use, and completion replaces that with
  the ticks consumed, for each resource. Nothing else changes the use that's reported.
- A charge is the largest weighted demand, and a correction never leaves an item cheaper than what
  it consumed. The reported bottleneck is a resource with the largest weighted use.
- A client that had nothing waiting resumes no earlier than the virtual time, which never goes back,
  and no refund takes its clock back before that point.
- A call that's refused because its time went backward changes nothing.
- `admit` and `complete` never allocate.

## What's only tested
- That the heap admits the waiting item with the earliest virtual start, whenever there's room, and
  the waiting times in a report. tests/model.tests compares every step with a plain version.
- That shares come out fair over a run, and that idling or wrong estimates can't shut another client
  out (tests/fairness.tests).
- The pipeline and the replay, including that recorded use equals consumed ticks over a whole run.

Overflow and indexes are checked at run time. An id or a ticket from another scheduler is a caller's
mistake, which may panic or charge the wrong client.
