# Notes

## Open questions about the spec
- **Should a client with a short queue be protected from others' wrong estimates?** Here it's never
  shut out, but with fewer than `depth` items outstanding it can lose over half of its share
  (README.md has figures). It's idle whenever all its items are in flight, and giving it back the
  turns that it missed would be credit for idling. A least charge for each item would stop a steady
  estimate of 0, but not overestimates that move the virtual time on and are then refunded.
- **Should an estimate be limited to less than 2^56 ticks?** Here it isn't. An overestimate can
  move the virtual time on for good, so about three billion of the largest would overflow it, which
  panics. A caller that takes estimates from people it doesn't trust should cap them.
- **Whose weight is in "weighted demand"?** Here each client has a weight for each resource, and a
  demand is divided by it. One weight for a client, or one for a resource, is a special case.
- **How much of an overestimate comes back?** Recorded use is always corrected in full. The place
  in the queue is given back only as far as the work that was still in flight. Otherwise a client
  could overestimate on purpose, save up its turns and then shut the others out.
- **Does waiting time include the waits between resources?** Here it doesn't. It runs from an
  item's submission to its admission.
- **Is an item charged alone?** Here it is, as in the memoryless form of dominant resource fair
  queueing. A client that alternates disk-heavy and processor-heavy items pays for the peak of each.

## Rules that must always hold
1. The next item admitted is the waiting one with the earliest virtual start.
2. My items are admitted in the order that I submitted them, each exactly once.
3. An item costs me its largest weighted demand, and a wrong estimate never makes it cheaper.
4. Being idle never builds up credit.
5. After corrections, my recorded use of each resource is the ticks that I really consumed.
6. Nobody can shut me out by giving wrong estimates.
7. If I never overestimate, I'm charged for my own items and no more.

## Other rules
- A client is idle whenever it has nothing waiting, even with items in flight. No refund takes it
  back before the virtual time at which it next submitted.
- A refunded client goes first, but its next item is charged from no earlier than the latest virtual
  start that has completed, or the virtual time of one to two `depth`s of admissions ago.
- Nor does a refund take a client back before that point, as it was when an item was admitted, plus
  what that item and the later ones that have completed really cost.
- Of two items with the same virtual start, the one that was submitted first is admitted first.
- When nothing is waiting or in flight, all debts are forgotten, and every client starts level.
- An item that's estimated at no ticks and consumes none costs nothing.
