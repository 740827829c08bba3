// What the queue's simulated tests share, both here and in the folder above.
import boundedqueue { Capacity, Moved, Outcome, ProducerCount, Queue, Slide }
import sim
import tasks

pub locked port Numbers = Queue<Int>

pub fn queue_of(capacity: Capacity, producers: ProducerCount = 1) -> Queue<Int> {
  sim.set_max_delay(0ms)  // This makes the simulated times exact.
  Queue<Int>.new(capacity, -1, producers)
}

// Returns the result of `call`, and how long it took.
pub fn timed<R: Owned>(call: fn() -> R) -> (R, Duration) {
  start = Clock.monotonic()
  result = call()
  (result, Clock.monotonic() - start)
}

pub fn after<R: Owned>(delay: Duration, call: fn() -> R) -> R {
  _ = tasks.sleep(delay)
  call()
}

// Pushes these items, which have to get in without waiting.
pub fn push_now(items: [Int]) {
  for item in items { expect boundedqueue.push(Numbers, item, 0s) == :done }
}

// Pops these items, which have to be the oldest that are queued.
pub fn pop_now(expected: [Int]) {
  for item in expected { expect next_item() == item }
}

// Pops an item that has to be there already, and returns it.
pub fn next_item() -> Int {
  :ok(item) = boundedqueue.pop(Numbers, 0s) else panic("the queue should have had an item")
  item
}

// The five pushes and pops.
pub type Call = push | push_batch | pop | pop_batch | pop_some

// Gives every call the shape of a batch, so that tests can mix them. `push` and `pop` use just the
// first of `items`.
pub fn make(
  call: Call,
  edit items: [Int],
  timeout: Duration = forever,
  slide: Slide? = none,
) -> Moved {
  match call {
    :push => {
      outcome = boundedqueue.push(Numbers, items[0], timeout, slide)
      Moved { count: Int(outcome is :done), outcome }
    }
    :push_batch => boundedqueue.push_batch(Numbers, items, timeout, slide)
    :pop => match boundedqueue.pop(Numbers, timeout, slide) {
      :ok(item) => {
        items[0] = item
        Moved { count: 1, outcome: :done }
      }
      :closed => Moved { count: 0, outcome: :closed }
      :aborted => Moved { count: 0, outcome: :aborted }
      :timed_out => Moved { count: 0, outcome: :timed_out }
      :canceled => Moved { count: 0, outcome: :canceled }
    }
    :pop_batch => boundedqueue.pop_batch(Numbers, edit items, timeout, slide)
    :pop_some => boundedqueue.pop_some(Numbers, edit items, timeout, slide)
  }
}

// Returns the counts in the order accepted, queued, in hand, placed, reclaimed.
pub fn ledger() -> (Int, Int, Int, Int, Int) {
  counts = Numbers.ledger()
  (counts.accepted, counts.queued, counts.in_hand, counts.placed, counts.reclaimed)
}

// Reclaims into a buffer of three zeros, and returns the count and the whole buffer.
pub fn reclaim() -> (Int, [Int; 3]) {
  var buffer = [0; 3]
  count = boundedqueue.reclaim(Numbers, edit buffer)
  (count, buffer)
}

// Waits for placement, and returns the outcome and how long it took.
pub fn timed_wait(timeout: Duration = forever) -> (Outcome, Duration) {
  timed(() => boundedqueue.wait_for_placement(Numbers, timeout))
}
