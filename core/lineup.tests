import random

fn lineup_for(clients: Size) -> Lineup {
  var lineup = Lineup()
  for _ in 0..clients { lineup.add_client() }
  lineup
}

fn Lineup.drain(edit self) -> List<Int> {
  var clients = List<Int>()
  while @first() is some(entry) {
    clients.push(entry.client)
    @remove_first()
  }

  clients
}

test "the earliest start is first, and the older item wins a tie" {
  var lineup = lineup_for(3)
  lineup.insert(Entry { start: 5, submission_number: 2, client: 0 })
  lineup.insert(Entry { start: 5, submission_number: 1, client: 1 })
  lineup.insert(Entry { start: 4, submission_number: 3, client: 2 })
  expect lineup.drain() == [2, 1, 0]
}

test "an entry can move either way" {
  var lineup = lineup_for(8)
  for client in 0..8 {
    lineup.insert(Entry { start: client, submission_number: client, client })
  }

  lineup.move(6, -1)
  lineup.move(0, 100)
  expect lineup.drain() == [6, 1, 2, 3, 4, 5, 7, 0]
}

test "any entry can be removed, and the rest keep their order" {
  // The last entry is on an early branch, so it has to rise if it fills a hole on a late one.
  starts = [0, 50, 1, 60, 70, 51, 52, 53, 54, 2, 3, 4, 5]
  var lineup = lineup_for(starts.size)
  for client, start in starts {
    lineup.insert(Entry { start, submission_number: client, client })
  }

  removed = each(0..starts.size)
  lineup.remove(removed)
  order = [0, 2, 9, 10, 11, 12, 1, 5, 6, 7, 8, 3, 4]
  expect lineup.drain() == order.filter(client => client != removed)
}

test "it agrees with a list that's searched for its minimum" {
  clients = each(1, 2, 5, 6, 22, 150)
  var rng = random.new(each(1, 2, 3)), lineup = lineup_for(clients), plain = List<Entry>()
  for submission_number in 0..1500 {
    // There are few enough starts for ties to be common, in both halves of an i128.
    start = i128(rng.below(4)) * (1 << 62) * 4 + rng.below(8)
    client = rng.below(clients)
    if rng.below(3) > 0 {
      if plain.find_where(entry => entry.client == client) is some(at) {
        lineup.move(client, start)
        plain[at].start = start
      } else {
        lineup.insert(Entry { start, submission_number, client })
        plain.push(Entry { start, submission_number, client })
      }
    } else if rng.below(3) == 0 and plain.find_where(entry => entry.client == client) is some(at) {
      lineup.remove(client)
      _ = plain.remove(at)
    } else if plain.find_min_by(entry => (entry.start, entry.submission_number)) is some(at) {
      if rng.below(2) == 0 {
        lineup.remove_first()
        _ = plain.remove(at)
      } else {
        plain[at] = Entry { ..plain[at], start, submission_number }
        lineup.replace_first(plain[at])
      }
    }

    expect lineup.first() == plain.min_by(entry => (entry.start, entry.submission_number))
  }

  expect lineup.drain()
    == plain.sorted_by(entry => (entry.start, entry.submission_number)).map(e => e.client)
}
