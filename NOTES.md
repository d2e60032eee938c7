# Notes

## Open questions about the spec
- **Should a client with a short queue be protected from others' wrong estimates?** Here it's never
  shut out, but with fewer than `depth` items outstanding it can lose nearly all of its share: it
  got 1% in place of 49% against long items that were estimated at 0 (README.md has more figures).
  It's idle whenever all its items are in flight, and giving it back the turns that it missed would
  be credit for idling. A limit on the places that one client may hold would help, at the price of
  leaving some empty. A least charge for each item would stop a steady estimate of 0, but not
  overestimates that move the virtual time on and are then refunded.
- **Should an estimate be limited to less than 2^56 ticks?** Here it isn't. An overestimate can
  move the virtual time on for good, and an overflow of it panics. One client, alone on a scheduler,
  did that with six billion of the largest estimates, in under three minutes. A caller that takes
  estimates from people it doesn't trust should cap them.
- **Should an item cost at least one tick?** Here one that's estimated at no ticks and consumes none
  costs nothing, so any number of them go ahead of a client in debt. That matters if ticks are so
  coarse that real work is measured as 0, or if failed items are reported as 0.
- **Whose weight is in "weighted demand"?** Here each client has a weight for each resource, and a
  demand is divided by it. One weight for a client, or one for a resource, is a special case.
- **How much of an overestimate comes back?** Recorded use is always corrected in full. The place
  in the queue is given back only as far as the work that was still in flight. Otherwise a client
  could overestimate on purpose, save up its turns and then shut the others out.
- **Does waiting time include the waits between resources?** Here it doesn't. It runs from an
  item's submission to its admission.
- **Is an item charged alone?** Here it is, as in the memoryless form of dominant resource fair
  queueing. A client that alternates disk-heavy and processor-heavy items pays for the peak of each.

## Rules that must always hold
1. The next item admitted is the waiting one with the earliest virtual start.
2. My items are admitted in the order that I submitted them, each exactly once.
3. An item costs me its largest weighted demand, and a wrong estimate never makes it cheaper.
4. Being idle never builds up credit.
5. After corrections, my recorded use of each resource is the ticks that I really consumed.
6. Nobody can shut me out by giving wrong estimates.
7. If I never overestimate, I'm charged for my own items and no more.

## Other rules
- A client is idle whenever it has nothing waiting, even with items in flight.
- A refunded client goes first, but its next item is charged from no earlier than the latest virtual
  start that has completed, or the virtual time of one to two `depth`s of admissions ago.
- A refund puts a client's clock where it would be if that estimate had been right, with its later
  items charged from the same points as before. What it would have lost by idling stays lost.
- An underestimate is added to the client's clock in full when the item completes, even if the
  client has been idle since.
- Of two items with the same virtual start, the one that was submitted first is admitted first.
- When nothing is waiting or in flight, all debts are forgotten, and every client starts level.
- Within one tick of a replay, completions come first, then arrivals, and then the next admission.
