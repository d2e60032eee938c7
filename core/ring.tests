type Step = push(u8) | set(u8, u8) | remove(u8)

test "a ring holds what a list would, as it wraps and grows" (steps: List<Step>) {
  var ring = Ring<u8>.new(), list = List<u8>()
  for step in steps {
    match step {
      :push(item) => {
        ring.make_room(list.size + 1, filler: 0)
        ring.push(item)
        list.push(item)
      }
      :set(pick, item) => if not list.is_empty() {
        ring.set(pick % list.size, item)
        list[pick % list.size] = item
      }
      :remove(pick) => if not list.is_empty() {
        ring.remove(pick % list.size)
        _ = list.remove(pick % list.size)
      }
    }

    expect List.filled_by(ring.count, at => ring.get(at)) == list
  }
}
