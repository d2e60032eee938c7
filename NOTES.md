# Notes

## Open questions about the spec
None.

## Rules that must always hold
1. The next item admitted is the waiting one with the earliest virtual start, among the clients that
   aren't paused. They're served just as if a paused client had nothing waiting.
2. My items are admitted in the order that I submitted them, each exactly once, however I'm paused
   and resumed.
3. An item costs me its largest weighted demand, and a wrong estimate never makes it cheaper. No
   item is free: a demand of no ticks, estimated or consumed, costs what one tick does on the
   resource where my weight times the number of units is greatest.
4. If I never overestimate, I'm charged for my own items and no more. If my items are alike and my
   queue is long, estimating up to twice too high costs me no lasting share.
5. Being idle never builds up credit, and nor does being paused.
6. After corrections, my recorded use of each resource is the ticks that my own items really
   consumed, however items overtake each other, and that may be none.
7. Nobody can shut me out by giving wrong estimates, even to save up turns, or with an endless
   supply of items that consume nothing.
8. A unit has one item at a time, and a free one is never refused while an item is ready for it.
9. My item visits each resource that it doesn't skip exactly once, in turn, and never queues at one
   that it skips.
10. An item that I submit at `earliest_time` or later is never refused.
11. The memory kept for me when I have no items doesn't grow with the work that I once had.

## Other rules
- Each item is charged alone, so a client that alternates disk-heavy and processor-heavy items pays
  for the peak of each.
- A refund puts a client's clock where it would be if that estimate had been right, with its later
  items charged from the same points as before. What it would have lost by idling stays lost.
- A refunded client goes first, but each item is charged from no earlier than the virtual time as it
  was one to two rounds of that client's admissions ago. A round is as many admissions as it has
  lately had items in flight, and less than the `depth` unless that's 1.
- Coming back from being idle or paused starts a client's rounds afresh, so even the briefest pause
  can cost it a refund's lead.
- An estimate of no ticks isn't a skip. Ticks estimated for a skipped resource are charged, and
  corrected like any wrong estimate.
- Within one tick of a replay, the processors' finished jobs move on first. Then the disks finish
  and begin all that they can, and then the graphics engines. Arrivals come next. Admissions come
  last, one at a time, and each goes as far as it can in that tick before the next.
- A replayed job that needs no ticks of a resource that it visits still needs a free unit there.
- A replayed job's wait for the disk or graphics runs from when it's ready there until it begins, or
  to `until` if it's still queued when the replay stops.
