// One client's queue, account and totals, and what each of the scheduler's calls does to them.
import ./account { Account }
import ./horizon { Horizon }
import ./lineup { Entry, Lineup }
import ./resources { Demand, Depth, Skips, Time, Units, VirtualTime, Weights }

pub data Waiting<T: Owned> {
  item: T,
  estimate: Demand,
  skips: Skips,
  submission_number: Int,
  submitted_at: Time,
}

// An item that has just left its client's queue.
pub data Admitted<T: Owned> {
  item: T,
  estimate: Demand,
  skips: Skips,
  waited: Time,
  charge_index: Size,
}

pub type Client<T: Owned> {
  pub readonly account: Account,
  pub readonly horizon: Horizon = Horizon {},
  pub readonly queue: Deque<Waiting<T>>,

  // The most items that it has had at once, waiting or in flight, since it last gave back its room.
  room: Size = 0,

  pub is_paused: Bool = false,
  pub readonly in_flight: Size = 0,
  pub readonly completed: Int = 0,
  pub readonly total_wait: i128 = 0,
  pub readonly longest_wait: Time = 0,
}

pub fn Client.new(weights: Weights, units: Units) -> Client<T> {
  Client { account: Account(weights, units), queue: Deque() }
}

// An idle client has nothing to admit, and isn't in the lineup. It may have items in flight.
pub fn Client.is_idle(self) -> Bool { @queue.is_empty() or @is_paused }

// Where its oldest item stands in the lineup. `index` is the client's own.
pub fn Client.next_entry(self, index: Size) -> Entry? {
  submission_number = try @queue.first()?.submission_number
  Entry { start: @account.clock.start, submission_number, client: index }
}

// Brings a client that's no longer idle up to the present, and puts its oldest item in the lineup.
// It's inline so that a submission doesn't pay for a call.
pub inline fn Client.come_back(
  edit self,
  index: Size,
  submission_number: Int,
  virtual_time: VirtualTime,
  edit lineup: Lineup,
) {
  proved require index < lineup.clients() and lineup.entry_of(index) is none

  @account.wake(virtual_time)
  @horizon = @horizon.after_waking(virtual_time, @in_flight)
  lineup.insert(Entry { start: @account.clock.start, submission_number, client: index })
}

pub fn Client.enqueue(edit self, take waiting: Waiting<T>, depth: Depth) {
  @make_room(depth)
  @queue.push_back(waiting)
}

// Takes its oldest item, and charges that item's estimate.
pub fn Client.admit(edit self, virtual_time: VirtualTime, depth: Depth, now: Time) -> Admitted<T> {
  Waiting { item, estimate, skips, submitted_at, .. } =
    @queue.pop_front() else panic("a client in the lineup has an item")
  @in_flight += 1
  @horizon = @horizon.after_admission(virtual_time, @in_flight, depth)
  charge_index = @account.charge(estimate, @horizon.point)
  waited = now - submitted_at
  @total_wait += waited
  @longest_wait = max(@longest_wait, waited)
  Admitted { item, estimate, skips, waited, charge_index }
}

pub fn Client.complete(edit self, charge_index: Size, estimate: Demand, actual: Demand) {
  @account.correct(charge_index, estimate, actual)
  @in_flight -= 1
  @completed += 1
  if @in_flight == 0 and @queue.is_empty() { @give_back_room() }
}

// Room for one more item is made when it's submitted, so that `admit` needn't allocate.
fn Client.make_room(edit self, depth: Depth) {
  @room = max(@room, @in_flight + @queue.size + 1)
  @account.make_room(min(@room, depth))
}

// A client with no items keeps its room only if it's for this many at most. That saves one with a
// short queue from allocating for each item.
const spare_room = 16

fn Client.give_back_room(edit self) {
  if @room <= spare_room { return }
  @queue = Deque()
  @account.free_room()
  @room = 0
}
