// How a scan ends: producers sign off, and items are placed, or else reclaimed after an abort.
import boundedqueue { Capacity, ProducerCount, Queue }
import sim
import tasks

locked port Numbers = Queue<Int>

fn queue_of(capacity: Capacity, producers: ProducerCount = 1) -> Queue<Int> {
  sim.set_max_delay(0ms)  // This makes the simulated times exact.
  Queue<Int>.new(capacity, -1, producers)
}

// Returns the result of `call`, and how long it took.
fn timed<R: Owned>(call: fn() -> R) -> (R, Duration) {
  start = Clock.monotonic()
  result = call()
  (result, Clock.monotonic() - start)
}

fn after<R: Owned>(delay: Duration, call: fn() -> R) -> R {
  _ = tasks.sleep(delay)
  call()
}

fn push_now(items: [Int]) {
  for item in items { expect boundedqueue.push(Numbers, item, 0s) == :done }
}

fn pop_now(expected: [Int]) {
  for item in expected { expect boundedqueue.pop(Numbers, 0s) == :ok(item) }
}

// Returns the counts in the order accepted, queued, in hand, placed, reclaimed.
fn ledger() -> (Int, Int, Int, Int, Int) {
  counts = Numbers.ledger()
  (counts.accepted, counts.queued, counts.in_hand, counts.placed, counts.reclaimed)
}

test "the last of three sign-offs closes the queue" with Numbers = queue_of(4, producers: 3) {
  push_now([1])
  for _ in 0..2 { Numbers.sign_off() }
  expect not Numbers.is_closed()
  push_now([2])
  pop_now([1, 2])
  (popped, _) = tasks.all(
    () => timed(() => boundedqueue.pop(Numbers)),
    () => after(1s, () => Numbers.sign_off()),
  )

  expect popped == (:closed, 1s)
  Numbers.sign_off()
  expect Numbers.is_closed() and ledger() == (2, 0, 2, 0, 0)
}

test "a queue has one producer by default" with Numbers = Queue<Int>.new(2, -1) {
  push_now([1])
  Numbers.sign_off()
  expect boundedqueue.push(Numbers, 2) == :closed
  pop_now([1])
}

test "a close needs no sign-offs, and none undoes it" with Numbers = queue_of(2, producers: 3) {
  Numbers.close()
  for _ in 0..5 {
    expect Numbers.is_closed()
    Numbers.sign_off()
  }
}

test "items in hand take no room, and no more than those can be reported"
    with Numbers = queue_of(2) {
  push_now([1, 2])
  pop_now([1, 2])
  push_now([3, 4])
  expect not Numbers.report_placed(each(3, -1, Int.max_value(), Int.min_value()))
  expect ledger() == (4, 2, 2, 0, 0)
  expect Numbers.report_placed(0) and Numbers.report_placed(2)
  expect ledger() == (4, 2, 0, 2, 0)
}

test "every kind of pop puts its items in hand, even if it's cut short" with Numbers = queue_of(8) {
  var buffer = [0; 3]
  push_now([1, 2, 3, 4, 5, 6])
  pop_now([1])
  expect boundedqueue.pop_some(Numbers, edit buffer).count == 3
  expect boundedqueue.pop_batch(Numbers, edit buffer, 1s).outcome == :timed_out
  expect ledger() == (6, 0, 6, 0, 0)
  Numbers.close()
  expect Numbers.report_placed(4) and ledger() == (6, 0, 2, 4, 0)
}
