// How far back one client's refunds can reach.
//
// An item is charged from no earlier than its client's horizon, which is the virtual time as it was
// some of that client's admissions ago. If it trailed by too many, the client could overestimate on
// purpose and save up its turns. But while k of its items are in flight at twice their cost, the
// virtual time can run k items ahead of what it really owes. So it has to trail by k, or the client
// would pay for its own padding.
//
// To save keeping the last k virtual times, it moves in rounds of k admissions. With three items
// always in flight, it trails by three to five:
//
//   Virtual time at each admission   10  20  30 | 40  50  60 | 70
//   Horizon                           0   0   0 | 10  10  10 | 40

import ./resources { Depth, VirtualTime }

pub data Horizon {
  point: VirtualTime = 0,

  // The admissions go in rounds. When one ends, the horizon moves to where that round began.
  round_start: VirtualTime = 0,
  left_in_round: Size = 0,

  // How long a round would be if it began now. It keeps up with the client's items in flight, and
  // falls by no more than one an admission, since that's how fast the client catches up.
  reach: Size = 0,
}

// `virtual_time` and `in_flight` include the item that's being admitted.
pub fn Horizon.after_admission(
  self,
  virtual_time: VirtualTime,
  in_flight: Size,
  depth: Depth,
) -> Horizon {
  claim result.reach == max(@reach - 1, if in_flight < depth { in_flight } else { depth - 1 })

  // The virtual time can't move while every place is taken, so the last one needs no reach.
  next_reach = max(@reach - 1, min(in_flight, depth - 1))
  if @left_in_round > 0 {
    return Horizon { ..self, left_in_round: @left_in_round - 1, reach: next_reach }
  }

  // This item begins a round, which has to last until the client has caught up with `virtual_time`.
  // Only the estimates of earlier items can have pushed that on, so its length is the reach from
  // before this one.
  Horizon {
    point: @round_start,
    round_start: virtual_time,
    left_in_round: max(@reach - 1, 0),
    reach: next_reach,
  }
}

// A client that was idle or paused has nothing to catch up on.
pub fn Horizon.after_waking(self, virtual_time: VirtualTime, in_flight: Size) -> Horizon {
  Horizon { point: virtual_time, round_start: virtual_time, reach: min(@reach, in_flight) }
}
