// A queue whose room is set aside beforehand. A Deque's push may allocate, and `admit` mustn't.

pub type Ring<T: Plain> { slots: List<T> = [], first: Size = 0, pub readonly count: Size = 0 }
  where count <= slots.size and first <= slots.size

pub fn Ring.new() -> Ring<T> {
  claim result.count == 0

  Ring {}
}

// Makes room for `count` items in all. The spare slots hold `filler`, which is never read.
pub fn Ring.make_room(edit self, count: Size, filler: T) {
  claim identical(@items(), (old self).items())

  if count <= @slots.size { return }
  room = max(count, 2 * @slots.size)
  var slots = List.filled(room, filler)
  for at in 0..@count { slots[at] = @get(at) }
  self = Ring { slots, first: 0, count: @count }
}

pub fn Ring.get(self, at: Size) -> T {
  require at < @count
  claim identical(result, @items()[at])

  @slots[@slot_of(at)]
}

pub fn Ring.set(edit self, at: Size, item: T) {
  require at < @count
  claim identical(@items(), (old self).items().with_item_at(at, item))

  @slots[@slot_of(at)] = item
}

// There has to be room for it.
pub fn Ring.push(edit self, item: T) {
  require @count < @slots.size
  claim identical(@items(), (old self).items() + [item])

  @slots[@slot_of(@count)] = item
  @count += 1
}

// Moves the items on whichever side has fewer, so the first and last are the quickest to remove.
pub fn Ring.remove(edit self, at: Size) {
  require at < @count
  claim identical(@items(), (old self).items().without(at))

  spec before = @items()
  if at > @count / 2 {
    for later in at + 1..@count {
      invariant @count == before.size and every place, item in @items() {
        identical(item, before[if at <= place < later - 1 { place + 1 } else { place }])
      }

      @set(later - 1, @get(later))
    }

    @count -= 1
    return
  }

  for earlier in reverse 0..at {
    invariant @count == before.size and every place, item in @items() {
      identical(item, before[if earlier < place <= at { place - 1 } else { place }])
    }

    @set(earlier + 1, @get(earlier))
  }

  @first = @slot_of(0) + 1
  @count -= 1
}

fn Ring.slot_of(self, at: Size) -> Int {
  if @first + at < @slots.size { @first + at } else { @first + at - @slots.size }
}

pub spec fn Ring.items(self) -> [T] {
  claim result.size == @count

  (@slots[@first..] + @slots[..@first])[..@count]
}
