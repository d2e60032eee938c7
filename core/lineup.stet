// The clients that have work waiting, ordered by the virtual start of each one's next item.
//
// It's a heap that knows where each client is. The prelude's Heap can't move an entry, and a
// correction has to.
import ./resources { VirtualTime }

const arity = 4  // earliest_sibling is written for this number.

// `number` counts submissions, so it breaks a tie in favor of the older item.
pub data Entry { start: VirtualTime, number: Int, client: Size }

// `positions` is indexed by client, and means nothing for one that has no entry.
pub type Lineup { entries: List<Entry> = [], positions: List<Size> = [] }

pub fn Lineup.new() -> Lineup { Lineup {} }

// Makes room for the next client's position.
pub fn Lineup.add_client(edit self) { @positions.push(0) }

pub fn Lineup.first(self) -> Entry? { try @entries.first() }

// Adds the entry of a client that has none.
pub fn Lineup.insert(edit self, entry: Entry) {
  @entries.push(entry)
  @sift_up(@entries.size - 1, entry)
}

pub fn Lineup.remove_first(edit self) {
  last = @entries.pop() else panic("the lineup is empty")
  if not @entries.is_empty() { @sift_down(0, last) }
}

// Replaces the first entry with another for the same client.
pub fn Lineup.replace_first(edit self, entry: Entry) { @sift_down(0, entry) }

// Changes the start of a client that has an entry.
pub fn Lineup.move(edit self, client: Size, start: VirtualTime) {
  at = @positions[client]
  previous = @entries[at]
  entry = Entry { ..previous, start }
  if start < previous.start { @sift_up(at, entry) } else { @sift_down(at, entry) }
}

// This uses & and | because a branch on either half would be hard to predict.
fn Entry.is_before(self, other: Entry) -> Bool {
  claim result == ((@start, @number) < (other.start, other.number))

  (@start < other.start) | ((@start == other.start) & (@number < other.number))
}

// Both sifts move a hole, and write the entry once, where the hole ends up.
fn Lineup.sift_up(edit self, from: Size, entry: Entry) {
  var hole = from
  while hole > 0 {
    parent = (hole - 1) / arity
    if not entry.is_before(@entries[parent]) { break }
    @place(hole, @entries[parent])
    hole = parent
  }

  @place(hole, entry)
}

fn Lineup.sift_down(edit self, from: Size, entry: Entry) {
  var hole = from
  while hole * arity + 1 < @entries.size {
    earliest = earliest_sibling(@entries, hole * arity + 1)
    if not @entries[earliest].is_before(entry) { break }
    @place(hole, @entries[earliest])
    hole = earliest
  }

  @place(hole, entry)
}

// Returns the position of the earliest of the children that begin at `first`.
inline fn earliest_sibling(entries: [Entry], first: Size) -> Size {
  if first + arity > entries.size {
    var earliest = first
    for at in first + 1..entries.size {
      if entries[at].is_before(entries[earliest]) { earliest = at }
    }

    return earliest
  }

  // The next level down is 16 entries, at two to a cache line.
  for line in 0..8 { entries.prefetch(first * arity + 1 + 2 * line) }

  // Any of the four is as likely as another, so they're chosen by arithmetic and not by branches.
  siblings = entries[first..first + arity]
  left = Int(siblings[1].is_before(siblings[0]))
  right = 2 + Int(siblings[3].is_before(siblings[2]))
  first + left + (right - left) * Int(siblings[right].is_before(siblings[left]))
}

fn Lineup.place(edit self, at: Size, entry: Entry) {
  @entries[at] = entry
  @positions[entry.client] = at
}
