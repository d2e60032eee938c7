# Reviews

## 2027-01-09, at eceadca

### What I tried
- README.md's three examples in a new project, the demo and the four benchmarks. All work.
- 3,000 random pipeline runs and 3,000 replays, in an optimized build, against a separate model.
  They had pauses, skips, many ties, empty demands, 2^56 ticks, weights up to 2^20, the largest
  depth, times near the largest Int, bad units and times that go back. All 1.3 million answers
  agreed.
- A search of estimates against the limits under "Wrong estimates", with items completing one at a
  time and several at once. Those on another client's estimates held. They need equal weights, which
  README.md doesn't say: against a weight of 100, 100 items complete between two of yours.
- The gaps that README.md and NOTES.md name, which are listed below.

### Bugs
**1. A steady overestimate of up to twice costs its client a lasting part of its share, when items
run side by side.**

- Input: a `Scheduler` with single units and a depth of 8. Ann and then Bo, with weights of 1, each
  submit 120,000 items at time 0. Every item consumes 100 processor ticks. Ann estimates 200, and Bo
  100. Admit until it returns none, complete those eight in order, and repeat 15,000 times.
- Right answer: Ann has at least 59,992 of the 120,000 completions. This meets all the conditions
  under "Wrong estimates" in README.md, which says that such an estimate "costs its own client at
  most `depth` turns".
- What it did: Ann has 45,000. The loss grows with the run: she has 450 of 1,200, and 4,500 of
  12,000. With an estimate of 150 she has 2,750 of 6,000. If a place is refilled after each
  completion, she has 2,999 of 6,000 at an estimate of 200, as promised.

An ordinary replay shows the same loss, and README.md gives no figures for it. Take 16 processors
and the recommended depth of 40, until tick 1,000,000. Both clients have 20,000,000 ticks of jobs at
time 0, which use only the processor and skip the rest. Bo estimates exactly. Ann's share of the
completed ticks is:

| Ann's estimate, over what she consumes | 0.5 | 1 | 1.2 | 2 | 10 |
|-|-|-|-|-|-|
| Both have jobs of 1,000 ticks | 50% | 50% | 48% | 38% | 13% |
| Hers are 10,000, and his 100 | 50% | 50% | 45% | 33% | 9% |

The last row is about what she'd get if overestimates were never corrected. Her recorded use is
right. NOTES.md does limit how far a refund reaches, and an earlier ticket settled that, before
there were several units. So the owner may want the promise changed, and not the scheduler.

### For the owner to decide
These are all as README.md or NOTES.md has them, and could hurt a user.

1. **A pause of no length can wipe out a debt.** At a depth of 1, Ann has a long queue of 3,000-tick
   items. Bo keeps one 100-tick item outstanding, and submits the next once it has completed. All
   estimates are exact, and each gets half of the ticks. If Ann pauses and resumes after every
   completion, before Bo submits, she gets 97%.
2. **A short queue loses its share to low estimates.** At a depth of 8, with items side by side, Bo
   keeps seven 100-tick items outstanding. Against 3,000-tick items that are estimated at 0, he gets
   3% of the ticks, and not half.
3. **The limits on being passed are loose.** After one item of 60,000,000 ticks (a minute, in
   microseconds), Bo's next waits behind 60,000,000 of Ann's that consume nothing. If each of the
   other items comes from a new client, there's no limit: after one 100-tick item, he was still
   waiting when a million such 100-tick items had gone ahead.
4. **A replay with a very large depth takes minutes.** One client has a million jobs at time 0, on
   units (16, 2, 2). They alternate (10, 1, 1000) with (5, 0, 0), which skips the disk and graphics.
   That takes 0.2 s at a depth of 40, 2 s at 2,000 and 328 s at 1,000,000, which someone might pass
   to mean "no limit".
5. **One client can make the scheduler panic.** Estimates of 2^56 ticks that consume one tick each,
   at a depth of 8, overflowed a clock after four minutes.
6. **Another scheduler's ticket can be taken without a word.** It recorded 99 ticks for the wrong
   client, and the scheduler that issued it, at a depth of 1, then admitted nothing.

### What's called proved
In a scratch copy, `stet prove` still passed when the pipeline's `submit` and a processor's start
refused a valid time, and `finish_unit` dropped a completed item. The committed code does none of
those, but only tests would catch them. I found no such gap in the scheduler's rules.

## 2027-01-09, at 51cffd0

This one looks where the review above didn't. The code is the same, so that one's bug is still open.

### What I tried
- Items that are optional, empty, large, or unique and on the heap, since the proofs used simple
  ones. In 300 random pipeline runs, with edits in flight and refused calls, every item that came
  out was intact and came out once. Valgrind found no leak or bad access.
- Misuse from another package. Forging an id or a ticket, completing twice, copying a pipeline and
  editing its scheduler don't compile. The package and a caller both pass `stet release`.
- 330 replays of 5,000 or 200,000 jobs, with up to 8,192 clients and many ties. The answers changed
  only as they should when I sorted the jobs, shifted the times by 2^62, scaled the ticks or the
  weights, renumbered the clients or stopped early.
- The shares of 3 to 12 busy clients, with mixed weights, units and skips, and exact or low
  estimates. They stayed level to within the work that can be in flight.
- The last two tickets' promise that older programs get the same answers. One caller gave the same
  answers over 1,000 random runs at 480ba50, at 779cd45 and now. Pausing added no time that I could
  tell from noise, and completing out of order costs what README.md says.

### Bugs
I found no new one.

### For the owner to decide
None of these breaks a rule, but each could hurt a user. The first three use README.md's server,
with units (16, 2, 2), a depth of 40 and exact estimates.

1. **Processors stand idle when several clients lean on graphics, and more depth hardly helps.** Ann
   has a long queue of 1,000-tick jobs that use only a processor. Each baker has a long queue of
   (10, 10, 1000). Over 10,000,000 ticks the processors are 100% in use with one baker, 50% with two
   and 10% with ten. Ann is held to a baker's share, though nobody else wants the processors.
   README.md says to raise the depth while units stand idle, but at 4,000 the 10% is only 12%.
2. **A preview still waits for a bake whenever bakes are backed up.** Ann queues 1,000 bakes of
   (10, 10, 10000). Bo submits a 5-tick preview that skips the disk and graphics, and another 100
   ticks after each comes back. Each waits about 9,900 ticks beside idle processors, because a bake
   takes the place that the last one freed. He gets 99 in a million ticks, and 9,515 if he's alone.
3. **A pause can come too late for 40 bakes.** Ann queues 100 of those bakes at 0, and is paused at
   1,000. Forty have been admitted by then, so 38 begin on graphics during her pause, and the last
   ends at 200,020. A greater depth lets more through.
4. **A client keeps the memory of its longest queue for good.** 500 clients in turn each submit
   100,000 items, which all complete before the next client begins. That takes 4.4 GiB, against
   13 MiB if one client submits the same batches. README.md says only that clients can't be removed.
5. **A refused `submit` destroys an item that can't be copied.** After `admit(100)`, submitting a
   `unique` item at 99 fails with `ClockWentBack`, and the item's cleanup runs, so there's nothing
   to retry with. README.md says that the call changes nothing, which is true of the scheduler.
6. **Dropped tickets stop the server for everyone.** In a loop like README.md's first example, a
   failure between `admit` and `complete` drops the ticket, and the compiler says nothing. At a
   depth of 3, nothing is admitted after three such failures, and no call frees those places.
7. **A replay that stops early can show no wait at the hardware that's short.** With single units
   and a depth of 6, one job holds graphics for 1,000,000 ticks. Five others queue for it nearly all
   of that time. At `until: 999_999`, their client's wait for graphics is 0.
