// What a caller sees of the five pushes and pops, on one thread.
import ./tests/helpers { Numbers, after, queue_of, timed }

test "items leave in the order they entered" with Numbers = queue_of(3) {
  for n in 1..=3 { expect push(Numbers, n) == :done }
  expect Numbers.size() == 3 and Numbers.capacity() == 3
  for n in 1..=3 { expect pop(Numbers) == :ok(n) }
  expect Numbers.size() == 0
}

locked port Optionals = Queue<Int?>

test "an item may be none, or equal to the blank" with Optionals = Queue<Int?>.new(2, blank: 7) {
  expect push(Optionals, none) == :done and push(Optionals, 7) == :done
  Optionals.close()
  expect pop(Optionals) == :ok(none) and pop(Optionals) == :ok(7) and pop(Optionals) == :closed
  expect Optionals.ledger().in_hand == 2
}

test "a producer waits until there's room" with Numbers = queue_of(1) {
  expect push(Numbers, 1) == :done
  (pushed, popped) =
    tasks.all(() => timed(() => push(Numbers, 2)), () => after(5s, () => pop(Numbers)))
  expect pushed == (:done, 5s) and popped == :ok(1)
  expect pop(Numbers) == :ok(2)
}

test "a consumer waits until there's an item" with Numbers = queue_of(1) {
  (popped, _) = tasks.all(() => timed(() => pop(Numbers)), () => after(5s, () => push(Numbers, 7)))
  expect popped == (:ok(7), 5s)
}

test "a call gives up at its timeout, and changes nothing" with Numbers = queue_of(1) {
  timeout = each(-1s, 0s, 1ms, 2h)
  expect timed(() => pop(Numbers, timeout)) == (:timed_out, max(timeout, 0s))
  expect push(Numbers, 1, timeout) == :done
  expect timed(() => push(Numbers, 2, timeout)) == (:timed_out, max(timeout, 0s))
  expect pop(Numbers, timeout) == :ok(1)
  expect Numbers.size() == 0
}

test "a timeout is rounded up to a whole millisecond" with Numbers = queue_of(1) {
  expect timed(() => pop(Numbers, 1us)) == (:timed_out, 1ms)
  expect push(Numbers, 1) == :done
  expect timed(() => push(Numbers, 2, 1.5ms)) == (:timed_out, 2ms)
  expect timed(() => wait_for_placement(Numbers, 1.5ms)) == (:timed_out, 2ms)
}

test "a waiter that gives up doesn't leave another asleep" with Numbers = queue_of(1) {
  (impatient, patient, _) = tasks.all(
    () => pop(Numbers, 1s),
    () => timed(() => pop(Numbers)),
    () => after(2s, () => push(Numbers, 7)),
  )

  expect impatient == :timed_out and patient == (:ok(7), 2s)
}

test "a cancel ends a wait, and isn't taken for a timeout" with Numbers = queue_of(1) {
  expect tasks.cancel_when(() => pop(Numbers, 1h), () => { _ = tasks.sleep(1s) }) == :canceled
  expect push(Numbers, 1) == :done
  expect tasks.within(1s, () => push(Numbers, 2, 1h)) == :cut_short(:canceled)
  expect Numbers.size() == 1
}

test "a call's own timeout isn't taken for a deadline around it" with Numbers = queue_of(1) {
  expect tasks.within(1h, () => pop(Numbers, 1s)) == :whole(:timed_out)
}

test "a canceled task moves nothing, even if it could" with Numbers = queue_of(2) {
  expect push(Numbers, 1) == :done
  expect tasks.limit_waits(1s, () => after(2s, () => push(Numbers, 2))) == :canceled
  expect tasks.limit_waits(1s, () => after(2s, () => pop(Numbers))) == :canceled
  expect Numbers.size() == 1
}

test "a closed queue refuses new items, and gives out the rest" with Numbers = queue_of(3) {
  expect push(Numbers, 1) == :done and push(Numbers, 2) == :done
  expect not Numbers.is_closed()
  for _ in 0..each(1, 2) { Numbers.close() }
  expect Numbers.is_closed()
  expect push(Numbers, 3) == :closed
  expect pop(Numbers) == :ok(1) and pop(Numbers) == :ok(2)
  expect pop(Numbers) == :closed and pop(Numbers, 0s) == :closed
}

test "closing wakes every waiting consumer" with Numbers = queue_of(1) {
  (results, _) = tasks.all(
    () => tasks.map_index(3, _ => timed(() => pop(Numbers))),
    () => after(1s, () => Numbers.close()),
  )

  expect results == [(:closed, 1s), (:closed, 1s), (:closed, 1s)]
}

test "closing wakes every waiting producer, and takes none of their items"
    with Numbers = queue_of(1) {
  expect push(Numbers, 7) == :done
  (results, _) = tasks.all(
    () => tasks.map_index(3, n => timed(() => push(Numbers, n))),
    () => after(1s, () => Numbers.close()),
  )

  expect results == [(:closed, 1s), (:closed, 1s), (:closed, 1s)]
  expect pop(Numbers) == :ok(7) and pop(Numbers) == :closed
}

test "a batch may be larger than the queue" with Numbers = queue_of(each(1, 2, 3, 7)) {
  var buffer = [0; 7]
  (popped, pushed) = tasks.all(
    () => pop_batch(Numbers, edit buffer),
    () => push_batch(Numbers, [1, 2, 3, 4, 5, 6, 7]),
  )

  expect pushed == Moved { count: 7, outcome: :done } and popped == pushed
  expect buffer == [1, 2, 3, 4, 5, 6, 7]
}

type Interruption = timeout | close | cancel

// Runs `call` with the timeout to use, interrupts it after 10 s, and returns the count that it
// gave.
fn count_when_interrupted(interruption: Interruption, call: fn(Duration) -> Moved) -> Size {
  (moved, time) = timed(() => match interruption {
    :timeout => call(10s)
    :close => tasks.all(() => call(forever), () => after(10s, () => Numbers.close())).0
    :cancel => tasks.limit_waits(10s, () => call(forever))
  })

  expect time == 10s
  expect moved.outcome == match interruption {
    :timeout => :timed_out
    :close => :closed
    :cancel => :canceled
  }

  moved.count
}

// In these two tests the batch moves on at 3 s and at 6 s, which mustn't restart its timeout.
test "a push that's cut short says how many items got in" with Numbers = queue_of(2) {
  (count, early) = tasks.all(
    () => count_when_interrupted(
      each(Interruption.all),
      timeout => push_batch(Numbers, [1, 2, 3, 4, 5, 6], timeout),
    ),
    () => List.filled_by(2, _ => after(3s, () => pop(Numbers))),
  )

  expect count == 4
  expect early == [:ok(1), :ok(2)]
  expect pop(Numbers) == :ok(3) and pop(Numbers) == :ok(4) and Numbers.size() == 0
}

test "a pop that's cut short says how many items it got" with Numbers = queue_of(2) {
  var buffer = [0; 4]
  (count, _) = tasks.all(
    () => count_when_interrupted(
      each(Interruption.all),
      timeout => pop_batch(Numbers, edit buffer, timeout),
    ),
    () => for n in 1..=2 { expect after(3s, () => push(Numbers, n)) == :done },
  )

  expect count == 2 and buffer == [1, 2, 0, 0] and Numbers.size() == 0
}

test "pop_some waits for one item, and not for a full buffer" with Numbers = queue_of(8) {
  var buffer = [0; 4]
  (popped, _) = tasks.all(
    () => timed(() => pop_some(Numbers, edit buffer)),
    () => after(1s, () => push_batch(Numbers, [1, 2])),
  )

  expect popped == (Moved { count: 2, outcome: :done }, 1s) and buffer == [1, 2, 0, 0]
  expect count_when_interrupted(
    each(Interruption.all),
    timeout => pop_some(Numbers, edit buffer, timeout),
  ) == 0
}

test "pop_some drains a closed queue before it says that it's closed" with Numbers = queue_of(8) {
  var buffer = [0; 2]
  expect push_batch(Numbers, [1, 2, 3]).outcome == :done
  Numbers.close()
  expect pop_some(Numbers, edit buffer) == Moved { count: 2, outcome: :done } and buffer == [1, 2]
  expect pop_some(Numbers, edit buffer) == Moved { count: 1, outcome: :done } and buffer[0] == 3
  expect pop_some(Numbers, edit buffer) == Moved { count: 0, outcome: :closed }
}

test "one batch wakes as many waiters as it can serve" with Numbers = queue_of(3) {
  (popped, _) = tasks.all(
    () => tasks.map_index(3, _ => pop(Numbers)),
    () => after(1s, () => push_batch(Numbers, [1, 2, 3])),
  )

  for n in 1..=3 { expect popped.has(:ok(n)) }

  var buffer = [0; 3]
  expect push_batch(Numbers, [1, 2, 3]).outcome == :done
  (_, pushed) = tasks.all(
    () => after(1s, () => pop_batch(Numbers, edit buffer)),
    () => tasks.map_index(3, n => push(Numbers, n)),
  )

  expect pushed == [:done, :done, :done]
}

test "an empty batch never waits" with Numbers = queue_of(1) {
  var buffer = List<Int>()
  expect pop_batch(Numbers, edit buffer) == Moved { count: 0, outcome: :done }
  expect push(Numbers, 1) == :done
  expect push_batch(Numbers, []) == Moved { count: 0, outcome: :done }
  Numbers.close()
  expect push_batch(Numbers, []) == Moved { count: 0, outcome: :closed }
  expect pop_batch(Numbers, edit buffer) == Moved { count: 0, outcome: :done }
}
