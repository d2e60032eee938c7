# Notes

## Open questions about the spec
None.

## Rules that must always hold
1. The next item admitted is the waiting one with the earliest virtual start, among the clients that
   aren't paused.
2. My items are admitted in the order that I submitted them, each exactly once.
3. An item costs me its largest weighted demand, and a wrong estimate never makes it cheaper. No
   item is free: a demand of no ticks, estimated or consumed, costs what one tick does on the
   resource where my weight times the number of units is greatest.
4. Being idle never builds up credit, and nor does being paused.
5. After corrections, my recorded use of each resource is the ticks that my own items really
   consumed, however items overtake each other, and that may be none.
6. Nobody can shut me out by giving wrong estimates, or with an endless supply of items that consume
   nothing.
7. If I never overestimate, I'm charged for my own items and no more.
8. A unit has one item at a time, and a free one is never refused while an item is ready for it.
9. My item visits each resource that it doesn't skip exactly once, in turn, and never queues at one
   that it skips.
10. While I'm paused, none of my items is admitted, and the others are served just as if I had
    nothing waiting.
11. Pausing and resuming never loses, repeats or reorders my items.
12. An item that I submit at `earliest_time` or later is never refused.
13. The memory kept for me when I have no items doesn't grow with the work that I once had.
14. If my items are alike and my queue is long, estimating up to twice too high costs me no lasting
    share.
15. Nobody can shut me out by overestimating to save up turns.

## Other rules
- Each client has a weight for each resource, and a demand is divided by that weight times the
  resource's units. Rounding may decide a near tie for the bottleneck.
- Each item is charged alone, so a client that alternates disk-heavy and processor-heavy items pays
  for the peak of each.
- The charge for a demand of no ticks affects only the client's place in the queue. Recorded use and
  the bottleneck come from the real ticks.
- The reported waiting time runs from an item's submission to its admission, and leaves out the
  waits between resources.
- A client is idle whenever it's paused or has nothing waiting, even with items in flight. So one
  with a short queue isn't given back the turns that it missed, and can lose nearly all of its
  share.
- A resumed client carries on where it left off in its queue. Its clock is brought up to the virtual
  time like any idle client's, by rule 4, so even the briefest pause can cost it a refund's lead.
- Estimates aren't capped below the 2^56 ticks that a demand can hold. An overestimate can move the
  virtual time on for good, and an overflow of it panics.
- A refunded client goes first, but it can catch up only for so many turns, by rule 15. Each item is
  charged from no earlier than the virtual time as it was one to two rounds of its own client's
  admissions ago. What a refund would give back beyond that is lost.
- A client's round is as many admissions as it has lately had items in flight, and less than the
  `depth` unless that's 1. That's just enough for rule 14. Coming back from being idle or paused
  starts its rounds afresh.
- A refund puts a client's clock where it would be if that estimate had been right, with its later
  items charged from the same points as before. What it would have lost by idling stays lost.
- An underestimate is added to the client's clock in full when the item completes, even if the
  client has been idle since.
- Of two items with the same virtual start, the one that was submitted first is admitted first, even
  if it was held by a pause.
- When nothing is in flight and only paused clients have items waiting, if any do, all debts are
  forgotten, and every client starts level. That includes the paused ones, and a pause can bring it
  about.
- A free disk or graphics unit takes the ready item that was admitted earliest, whichever was ready
  first.
- An estimate of no ticks isn't a skip. Ticks estimated for a skipped resource are charged, and
  corrected like any wrong estimate.
- Within one tick of a replay, the processors' finished jobs move on first. Then the disks finish
  and begin all that they can, and then the graphics engines. Arrivals come next. Admissions come
  last, one at a time, and each goes as far as it can in that tick before the next.
- A replayed job that needs no ticks of a resource that it visits still needs a free unit there.
- A wait for the disk or graphics runs from when a job is ready for it until it begins there. If
  it's still queued when the replay stops, its wait runs to `until`. The wait before admission
  counts only once the job is admitted.
