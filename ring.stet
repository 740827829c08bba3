// A ring buffer of fixed capacity. It knows nothing of locks, waiting or closing.

must only panic explicitly

pub type Capacity = Size where it >= 1

const stretch = 64  // how many slots `Ring.warm_up` covers at a time

// The oldest item is at `head`, and the rest follow it, wrapping around at the end of `slots`.
pub type Ring<T: Plain> { slots: List<T>, head: Size, pub readonly size: Size }
  where head < slots.size, size <= slots.size

// `blank` fills the slots until they're first used, and is never given out.
pub fn Ring.new(capacity: Capacity, blank: T) -> Ring<T> {
  claim result.capacity() == capacity and result.size == 0

  Ring { slots: List.filled(capacity, blank), head: 0, size: 0 }
}

pub fn Ring.capacity(self) -> Size { @slots.size }

// The items, oldest first.
pub spec fn Ring.items(self) -> [T] {
  claim result.size == @size

  (@slots[@head..] + @slots[..@head])[..@size]
}

// Adds an item, or returns false if the ring is full.
pub fn Ring.push(edit self, item: T) -> Bool {
  claim result == (old @size < @capacity()) and @capacity() == (old self).capacity()
  claim identical(@items(), if result { (old self).items() + [item] } else { (old self).items() })
  claim never allocates

  if @size == @slots.size { return false }
  @slots[@slot_of(@size)] = item
  @size += 1
  @warm_up(1)
  true
}

// Removes the oldest item, or returns none if the ring is empty.
pub fn Ring.pop(edit self) -> T? {
  claim (result is none) == (old @size == 0) and @capacity() == (old self).capacity()
  claim identical(
    (old self).items(),
    if result is some(item) { [item] + @items() } else { @items() },
  )
  claim never allocates

  if @size == 0 { return none }
  item = @slots[@head]
  @head = @slot_of(1)
  @size -= 1
  item
}

// Adds as many of `batch`'s first items as fit, and returns how many that was.
pub fn Ring.push_many(edit self, batch: [T]) -> Size {
  claim result == min(batch.size, @capacity() - old @size) and @capacity() == (old self).capacity()
  claim identical(@items(), (old self).items() + batch[..result])
  claim never allocates

  count = min(batch.size, @slots.size - @size)
  tail = @slot_of(@size)
  before_wrap = min(count, @slots.size - tail)
  @slots[tail..tail + before_wrap].copy_from(batch[..before_wrap])
  @slots[..count - before_wrap].copy_from(batch[before_wrap..count])
  @size += count
  @warm_up(count)
  count
}

// Moves as many of the oldest items as fit to the start of `buffer`, and returns how many that was.
pub fn Ring.pop_many(edit self, edit buffer: [T]) -> Size {
  claim result == min(buffer.size, old @size) and @capacity() == (old self).capacity()
  claim identical((old self).items(), buffer[..result] + @items())
  claim identical(buffer[result..], (old buffer)[result..])
  claim never allocates

  count = min(buffer.size, @size)
  before_wrap = min(count, @slots.size - @head)
  buffer[..before_wrap].copy_from(@slots[@head..@head + before_wrap])
  buffer[before_wrap..count].copy_from(@slots[..count - before_wrap])
  @head = @slot_of(count)
  @size -= count
  count
}

// A consumer's core has read the free slots, so the first write to each cache line has to wait for
// that core, and the lock can't be released until it's done. So when the `added` newest items have
// begun a stretch of slots, this writes to the free ones in the rest of it, and those waits
// overlap. A prefetch wouldn't do, since it only gets a line for reading.
inline fn Ring.warm_up(edit self, added: Size) {
  claim identical(@items(), (old self).items()) and @capacity() == (old self).capacity()

  tail = @slot_of(@size)
  if tail == 0 or (tail - 1) % stretch >= added { return }
  free = min(@slots.size - tail, @slots.size - @size)
  count = min(free, stretch - 1 - (tail - 1) % stretch)
  newest = @slots[tail - 1]
  @slots[tail..tail + count].fill(newest)
}

// Returns the slot that's `offset` places after the head. Subtracting is cheaper than `%`, and
// unlike a mask it allows any capacity.
fn Ring.slot_of(self, offset: Size) -> Size {
  require offset <= @slots.size

  at = @head + offset
  if at < @slots.size { at } else { at - @slots.size }
}
