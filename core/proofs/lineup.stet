// What holds of the heap between calls, and during a sift. The entry at the hole means nothing.
part of lineup

const no_hole = -1

spec fn parent_of(at: Int) -> Int { (at - 1) / arity }

spec fn Slots.entry_of(self, client: Int, hole: Int) -> Entry? {
  at = try @positions.get(client)
  entry = try @entries.get(at)
  if at != hole and entry.client == client { entry } else { none }
}

// Each entry is where `positions` says, so no client has two.
spec fn Slots.is_indexed(self, hole: Int) -> Bool {
  every at, entry in @entries {
    at == hole or (entry.client < @positions.size and @positions[entry.client] == at)
  }
}

spec fn is_ordered(entries: [Entry], hole: Int) -> Bool {
  every at in 1..entries.size {
    at == hole or parent_of(at) == hole or not precedes(entries[at], entries[parent_of(at)])
  }
}

spec fn Slots.is_heap(self) -> Bool { @is_indexed(no_hole) and is_ordered(@entries, no_hole) }

spec fn fits_above_children(entries: [Entry], hole: Int, entry: Entry) -> Bool {
  every at in 1..entries.size { parent_of(at) != hole or not precedes(entries[at], entry) }
}

spec fn fits_below_parent(entries: [Entry], hole: Int, entry: Entry) -> Bool {
  hole == 0 or not precedes(entry, entries[parent_of(hole)])
}

// It's a heap but for a hole, which waits for this client's entry.
spec fn Slots.has_hole(self, hole: Int, client: Int) -> Bool {
  0 <= hole < @entries.size
    and 0 <= client < @positions.size
    and @entry_of(client, hole) is none
    and @is_indexed(hole)
    and is_ordered(@entries, hole)
    and (hole == 0 or fits_above_children(@entries, hole, @entries[parent_of(hole)]))
}

// The other clients have the entries that they had before the hole moved.
spec fn Slots.keeps_entries(self, before: Slots, from: Int, hole: Int, client: Int) -> Bool {
  @positions.size == before.positions.size and every other in 0..@positions.size {
    other == client or @entry_of(other, hole) == before.entry_of(other, from)
  }
}

spec fn Slots.fills(self, before: Slots, hole: Int, entry: Entry) -> Bool {
  @entry_of(entry.client, no_hole) == entry and @keeps_entries(before, hole, no_hole, entry.client)
}

proof fn root_is_earliest(entries: [Entry], count: Int) {
  require is_ordered(entries, no_hole), 0 <= count <= entries.size
  claim every at in 0..count { not precedes(entries[at], entries[0]) }

  if count > 0 { root_is_earliest(entries, count - 1) }
}
