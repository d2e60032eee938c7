// The items that are ready for one resource, which takes the one that was admitted earliest.
//
// Most items get there in the order of their admission, and on single units with no skips they all
// do. Those go in a plain queue, and only one that was overtaken pays for a heap.

// `slot` is where the pipeline keeps the item.
pub data Ready { admission_number: Int, slot: Size }

pub type ReadyQueue { in_order: Deque<Ready> = Deque(), overtaken: Heap<Ready> = Heap() }
  claim every later in 0..@in_order.size {
    every earlier in 0..later {
      @in_order.items()[earlier].admission_number <= @in_order.items()[later].admission_number
    }
  }
  claim is_heap(@overtaken.items(), is_earlier)

pub fn ReadyQueue.new() -> ReadyQueue {
  claim every entry: Ready { result.count(entry) == 0 }

  ReadyQueue {}
}

pub fn ReadyQueue.push(edit self, added: Ready) {
  claim every entry: Ready {
    @count(entry) == (old self).count(entry) + Int(entry == added)
  }

  if @in_order.last() is some(last) and is_earlier(added, last) {
    @overtaken.push(added, is_earlier)
  } else {
    @in_order.push_back(added)
  }
}

// Removes the entry that was admitted earliest.
pub inline fn ReadyQueue.pop(edit self) -> Ready? {
  claim every entry: Ready {
    @count(entry) == (old self).count(entry) - Int(result == entry)
  }

  claim if result is none { identical(self, old self) }
  claim every entry: Ready {
    (old self).count(entry) == 0
      or (result is some(first) and first.admission_number <= entry.admission_number)
  }

  late = @overtaken.peek() else return @in_order.pop_front()
  if @in_order.first() is some(first) and is_earlier(first, late) { return @in_order.pop_front() }
  @overtaken.pop(is_earlier)
}

pub fn ReadyQueue.unordered(self) -> List<Ready> {
  @in_order.map(entry => entry) + @overtaken.unordered()
}

fn is_earlier(a: Ready, b: Ready) -> Bool { a.admission_number < b.admission_number }

// How many times the queue has this entry.
pub spec fn ReadyQueue.count(self, entry: Ready) -> Int {
  claim result >= 0

  @in_order.items().count_of(entry) + @overtaken.items().count_of(entry)
}
