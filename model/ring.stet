// A queue of limited size, which can lose any number of its newest items at once. A Deque would
// have to pop them one by one, and would hold up a tick whenever it grew.

pub type Capacity = Int where 1 <= it <= 1 << 48

pub type Ring<T: Plain> {
  pub readonly capacity: Capacity,
  pub readonly size: Size = 0,
  // These are added as they're first needed, so a queue that's seldom used takes little memory.
  slots: List<T> = [],
  first_slot: Size = 0,
  // The items, from the oldest to the newest, which only the claims read.
  pub readonly items: ProofOnly<List<T>> = proof_only([]),
}
  claim @items.size == @size <= @capacity and @first_slot < @capacity
  claim @slots.size == @capacity or @first_slot + @size <= @slots.size < @capacity
  claim every at, item in @items { identical(@slots[wrap(@first_slot + at, @capacity)], item) }

fn wrap(position: Int, capacity: Capacity) -> Int {
  if position < capacity { position } else { position - capacity }
}

pub fn Ring.new(capacity: Capacity) -> Ring<T> {
  claim result.capacity == capacity and result.items.size == 0

  Ring { capacity }
}

pub fn Ring.item(self, at: Size) -> T {
  proved require at < @size

  claim identical(result, @items[at])

  @slots[wrap(@first_slot + at, @capacity)]
}

pub fn Ring.push(edit self, item: T) {
  proved require @size < @capacity

  claim identical(@items, old @items + [item]) and @capacity == old @capacity

  slot = wrap(@first_slot + @size, @capacity)
  if slot == @slots.size { @slots.push(item) } else { @slots[slot] = item }
  @size += 1
  @items = proof_only(@items + [item])
}

pub fn Ring.drop_oldest(edit self) {
  proved require @size > 0

  claim identical(@items, (old @items)[1..]) and @capacity == old @capacity

  @first_slot = wrap(@first_slot + 1, @capacity)
  @size -= 1
  @items = proof_only(@items[1..])
}

pub fn Ring.keep_oldest(edit self, count: Size) {
  proved require count <= @size

  claim identical(@items, (old @items)[..count]) and @capacity == old @capacity

  @size = count
  @items = proof_only(@items[..count])
}
