# Reviews

## 2027-01-09, at eceadca

### What I tried
- README.md's three examples in a new project, the demo and the four benchmarks. All work.
- 3,000 random pipeline runs and 3,000 replays, in an optimized build, against a separate model.
  They had pauses, skips, many ties, empty demands, 2^56 ticks, weights up to 2^20, the largest
  depth, times near the largest Int, bad units and times that go back. All 1.3 million answers
  agreed.
- A search of estimates against the limits under "Wrong estimates", with items completing one at a
  time and several at once. Those on another client's estimates held. They need equal weights, which
  README.md doesn't say: against a weight of 100, 100 items complete between two of yours.
- The gaps that README.md and NOTES.md name, which are listed below.

### Bugs
**1. A steady overestimate of up to twice costs its client a lasting part of its share, when items
run side by side.**

- Input: a `Scheduler` with single units and a depth of 8. Ann and then Bo, with weights of 1, each
  submit 120,000 items at time 0. Every item consumes 100 processor ticks. Ann estimates 200, and Bo
  100. Admit until it returns none, complete those eight in order, and repeat 15,000 times.
- Right answer: Ann has at least 59,992 of the 120,000 completions. This meets all the conditions
  under "Wrong estimates" in README.md, which says that such an estimate "costs its own client at
  most `depth` turns".
- What it did: Ann has 45,000. The loss grows with the run: she has 450 of 1,200, and 4,500 of
  12,000. With an estimate of 150 she has 2,750 of 6,000. If a place is refilled after each
  completion, she has 2,999 of 6,000 at an estimate of 200, as promised.

An ordinary replay shows the same loss, and README.md gives no figures for it. Take 16 processors
and the recommended depth of 40, until tick 1,000,000. Both clients have 20,000,000 ticks of jobs at
time 0, which use only the processor and skip the rest. Bo estimates exactly. Ann's share of the
completed ticks is:

| Ann's estimate, over what she consumes | 0.5 | 1 | 1.2 | 2 | 10 |
|-|-|-|-|-|-|
| Both have jobs of 1,000 ticks | 50% | 50% | 48% | 38% | 13% |
| Hers are 10,000, and his 100 | 50% | 50% | 45% | 33% | 9% |

The last row is about what she'd get if overestimates were never corrected. Her recorded use is
right. NOTES.md does limit how far a refund reaches, and an earlier ticket settled that, before
there were several units. So the owner may want the promise changed, and not the scheduler.

### For the owner to decide
These are all as README.md or NOTES.md has them, and could hurt a user.

1. **A pause of no length can wipe out a debt.** At a depth of 1, Ann has a long queue of 3,000-tick
   items. Bo keeps one 100-tick item outstanding, and submits the next once it has completed. All
   estimates are exact, and each gets half of the ticks. If Ann pauses and resumes after every
   completion, before Bo submits, she gets 97%.
2. **A short queue loses its share to low estimates.** At a depth of 8, with items side by side, Bo
   keeps seven 100-tick items outstanding. Against 3,000-tick items that are estimated at 0, he gets
   3% of the ticks, and not half.
3. **The limits on being passed are loose.** After one item of 60,000,000 ticks (a minute, in
   microseconds), Bo's next waits behind 60,000,000 of Ann's that consume nothing. If each of the
   other items comes from a new client, there's no limit: after one 100-tick item, he was still
   waiting when a million such 100-tick items had gone ahead.
4. **A replay with a very large depth takes minutes.** One client has a million jobs at time 0, on
   units (16, 2, 2). They alternate (10, 1, 1000) with (5, 0, 0), which skips the disk and graphics.
   That takes 0.2 s at a depth of 40, 2 s at 2,000 and 328 s at 1,000,000, which someone might pass
   to mean "no limit".
5. **One client can make the scheduler panic.** Estimates of 2^56 ticks that consume one tick each,
   at a depth of 8, overflowed a clock after four minutes.
6. **Another scheduler's ticket can be taken without a word.** It recorded 99 ticks for the wrong
   client, and the scheduler that issued it, at a depth of 1, then admitted nothing.

### What's called proved
In a scratch copy, `stet prove` still passed when the pipeline's `submit` and a processor's start
refused a valid time, and `finish_unit` dropped a completed item. The committed code does none of
those, but only tests would catch them. I found no such gap in the scheduler's rules.
