// The unpaused clients that have work waiting, ordered by the virtual start of each one's next
// item.
//
// It's a heap that knows where each client is. The prelude's Heap can't move an entry, as a
// correction has to, or remove one, as a pause does.
part proofs/lineup

import ./resources { VirtualTime }

const arity = 4  // earliest_sibling is written for this number.

// The submission number breaks a tie in favor of the older item.
pub data Entry { start: VirtualTime, submission_number: Int, client: Size }

pub type Lineup { slots: Slots = Slots {} }
  claim @slots.is_heap()

// `positions` is indexed by client, and means nothing for one that has no entry. It's apart from
// Lineup because a sift passes through states that aren't heaps.
type Slots { entries: List<Entry> = [], positions: List<Size> = [] }

pub fn Lineup.new() -> Lineup {
  claim result.clients() == 0

  Lineup {}
}

// Makes room for the next client's position.
pub fn Lineup.add_client(edit self) {
  claim @clients() == (old self).clients() + 1 and @entry_of((old self).clients()) is none
  claim every client in 0..(old self).clients() { @entry_of(client) == (old self).entry_of(client) }

  @slots.positions.push(0)
}

pub fn Lineup.first(self) -> Entry? {
  claim never panics
  claim result == @front()
  claim if result is some(first) {
    first.client < @clients() and @entry_of(first.client) == first
  }

  // No entry is earlier, and there's a first if there's any.
  claim every client in 0..@clients() {
    if @entry_of(client) is some(entry) { result is some(first) and not precedes(entry, first) }
  }

  proof root_is_earliest(@slots.entries, @slots.entries.size)
  try @slots.entries.first()
}

pub fn Lineup.is_empty(self) -> Bool {
  claim result == every client in 0..@clients() { @entry_of(client) is none }

  @first() is none
}

// Adds the entry of a client that has none.
pub fn Lineup.insert(edit self, entry: Entry) {
  proved require entry.client < @clients() and @entry_of(entry.client) is none
  claim @changes_only(old self, entry.client, entry)

  @slots.entries.push(entry)
  @slots.sift_up(@slots.entries.size - 1, entry)
}

pub fn Lineup.remove_first(edit self) {
  proved require @front() is not none
  claim never panics
  claim (old self).front() is some(first) and @changes_only(old self, first.client, none)

  last = @slots.entries.pop() else panic("the lineup is empty")
  if not @slots.entries.is_empty() { @slots.sift_down(0, last) }
}

// Removes the entry of a client that has one, wherever it is.
pub fn Lineup.remove(edit self, client: Size) {
  proved require @entry_of(client) is not none
  claim never panics
  claim @changes_only(old self, client, none)

  at = @slots.positions[client]
  removed = @slots.entries[at]
  last = @slots.entries.pop() else panic("the lineup is empty")
  if at == @slots.entries.size { return }

  // The last entry may come from another branch, so it can belong above the hole.
  if last.is_before(removed) { @slots.sift_up(at, last) } else { @slots.sift_down(at, last) }
}

// Replaces the first entry with another for the same client.
pub fn Lineup.replace_first(edit self, entry: Entry) {
  proved require @front() is some(first) and first.client == entry.client
  claim never panics
  claim @changes_only(old self, entry.client, entry)

  @slots.sift_down(0, entry)
}

// Changes the start of a client that has an entry.
pub fn Lineup.move(edit self, client: Size, start: VirtualTime) {
  proved require @entry_of(client) is not none
  claim never panics
  claim (old self).entry_of(client) is some(entry)
    and @changes_only(old self, client, Entry { ..entry, start })

  at = @slots.positions[client]
  previous = @slots.entries[at]
  entry = Entry { ..previous, start }
  if start < previous.start { @slots.sift_up(at, entry) } else { @slots.sift_down(at, entry) }
}

// This uses & and | because a branch on either half would be hard to predict.
fn Entry.is_before(self, other: Entry) -> Bool {
  claim result == ((@start, @submission_number) < (other.start, other.submission_number))

  (@start < other.start)
    | ((@start == other.start) & (@submission_number < other.submission_number))
}

// Both sifts move a hole, and write the entry once, where the hole ends up.
fn Slots.sift_up(edit self, from: Size, entry: Entry) {
  proved require @has_hole(from, entry.client) and fits_above_children(@entries, from, entry)
  claim terminates
  claim @is_heap() and @fills(old self, from, entry)

  var hole = from
  while hole > 0 {
    invariant @has_hole(hole, entry.client) and fits_above_children(@entries, hole, entry)

    // Moving the hole loses nobody else's entry.
    invariant @keeps_entries(old self, from, hole, entry.client)

    parent = (hole - 1) / arity
    if not entry.is_before(@entries[parent]) { break }
    @place(hole, @entries[parent])
    hole = parent
  }

  @place(hole, entry)
}

fn Slots.sift_down(edit self, from: Size, entry: Entry) {
  proved require @has_hole(from, entry.client) and fits_below_parent(@entries, from, entry)
  claim terminates
  claim @is_heap() and @fills(old self, from, entry)

  var hole = from
  while hole * arity + 1 < @entries.size {
    invariant @has_hole(hole, entry.client) and fits_below_parent(@entries, hole, entry)

    // Moving the hole loses nobody else's entry.
    invariant @keeps_entries(old self, from, hole, entry.client)

    earliest = earliest_sibling(@entries, hole * arity + 1)
    if not @entries[earliest].is_before(entry) { break }
    @place(hole, @entries[earliest])
    hole = earliest
  }

  @place(hole, entry)
}

// Returns the position of the earliest of the children that begin at `first`.
inline fn earliest_sibling(entries: [Entry], first: Size) -> Size {
  proved require first < entries.size
  claim first <= result < min(first + arity, entries.size)
  claim every at in first..min(first + arity, entries.size) {
    not precedes(entries[at], entries[result])
  }

  if first + arity > entries.size {
    var earliest = first
    for at in first + 1..entries.size {
      if entries[at].is_before(entries[earliest]) { earliest = at }
    }

    return earliest
  }

  // The next level down is 16 entries, at two to a cache line.
  for line in 0..8 { entries.prefetch(first * arity + 1 + 2 * line) }

  // Any of the four is as likely as another, so they're chosen by arithmetic and not by branches.
  siblings = entries[first..first + arity]
  left = Int(siblings[1].is_before(siblings[0]))
  right = 2 + Int(siblings[3].is_before(siblings[2]))
  first + left + (right - left) * Int(siblings[right].is_before(siblings[left]))
}

fn Slots.place(edit self, at: Size, entry: Entry) {
  @entries[at] = entry
  @positions[entry.client] = at
}

// To its callers, a lineup is just an optional entry for each client.

pub spec fn Lineup.clients(self) -> Int { @slots.positions.size }

pub spec fn Lineup.entry_of(self, client: Int) -> Entry? { @slots.entry_of(client, no_hole) }

pub spec fn Lineup.front(self) -> Entry? { @slots.entries.first() }

pub spec fn Lineup.changes_only(self, before: Lineup, client: Int, entry: Entry?) -> Bool {
  @clients() == before.clients() and @entry_of(client) == entry and every other in 0..@clients() {
    other == client or @entry_of(other) == before.entry_of(other)
  }
}

pub spec fn precedes(a: Entry, b: Entry) -> Bool {
  a.start < b.start or (a.start == b.start and a.submission_number < b.submission_number)
}
