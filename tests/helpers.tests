// What the tests of endings and of reopening share.
import boundedqueue { Capacity, Outcome, ProducerCount, Queue }
import sim
import tasks

pub locked port Numbers = Queue<Int>

pub fn queue_of(capacity: Capacity, producers: ProducerCount = 1) -> Queue<Int> {
  sim.set_max_delay(0ms)  // This makes the simulated times exact.
  Queue<Int>.new(capacity, -1, producers)
}

// Returns the result of `call`, and how long it took.
pub fn timed<R: Owned>(call: fn() -> R) -> (R, Duration) {
  start = Clock.monotonic()
  result = call()
  (result, Clock.monotonic() - start)
}

pub fn after<R: Owned>(delay: Duration, call: fn() -> R) -> R {
  _ = tasks.sleep(delay)
  call()
}

pub fn push_now(items: [Int]) {
  for item in items { expect boundedqueue.push(Numbers, item, 0s) == :done }
}

pub fn pop_now(expected: [Int]) {
  for item in expected { expect boundedqueue.pop(Numbers, 0s) == :ok(item) }
}

// Returns the counts in the order accepted, queued, in hand, placed, reclaimed.
pub fn ledger() -> (Int, Int, Int, Int, Int) {
  counts = Numbers.ledger()
  (counts.accepted, counts.queued, counts.in_hand, counts.placed, counts.reclaimed)
}

// Reclaims into a buffer of three zeros, and returns the count and the whole buffer.
pub fn reclaim() -> (Int, [Int; 3]) {
  var buffer = [0; 3]
  count = boundedqueue.reclaim(Numbers, edit buffer)
  (count, buffer)
}

// Waits for placement, and returns the outcome and how long it took.
pub fn timed_wait(timeout: Duration = forever) -> (Outcome, Duration) {
  timed(() => boundedqueue.wait_for_placement(Numbers, timeout))
}
