// How a scan ends: producers sign off, and items are placed, or else reclaimed after an abort.
import boundedqueue { Moved, Outcome, Queue }
import tasks
import ./helpers { Numbers, after, ledger, pop_now, push_now, queue_of, reclaim, timed, timed_wait }

test "the last of three sign-offs closes the queue" with Numbers = queue_of(4, producers: 3) {
  push_now([1])
  for _ in 0..2 { Numbers.sign_off() }
  expect not Numbers.is_closed()
  push_now([2])
  pop_now([1, 2])
  (popped, _) = tasks.all(
    () => timed(() => boundedqueue.pop(Numbers)),
    () => after(1s, () => Numbers.sign_off()),
  )

  expect popped == (:closed, 1s)
  Numbers.sign_off()
  expect Numbers.is_closed() and ledger() == (2, 0, 2, 0, 0)
}

test "a queue has one producer by default" with Numbers = Queue<Int>.new(2, -1) {
  push_now([1])
  Numbers.sign_off()
  expect boundedqueue.push(Numbers, 2) == :closed
  pop_now([1])
}

test "a close needs no sign-offs, and none undoes it" with Numbers = queue_of(2, producers: 3) {
  Numbers.close()
  for _ in 0..5 {
    expect Numbers.is_closed()
    Numbers.sign_off()
  }
}

test "items in hand take no room, and no more than those can be reported"
    with Numbers = queue_of(2) {
  expect timed_wait(0s) == (:done, 0s)
  push_now([1, 2])
  pop_now([1, 2])
  push_now([3, 4])
  expect not Numbers.report_placed(each(3, -1, Int.max_value(), Int.min_value()))
  expect ledger() == (4, 2, 2, 0, 0)
  expect Numbers.report_placed(0) and Numbers.report_placed(2)
  expect ledger() == (4, 2, 0, 2, 0)
  expect timed_wait(50ms) == (:timed_out, 50ms)
}

test "every kind of pop puts its items in hand, even if it's cut short" with Numbers = queue_of(8) {
  var buffer = [0; 3]
  push_now([1, 2, 3, 4, 5, 6])
  pop_now([1])
  expect boundedqueue.pop_some(Numbers, edit buffer).count == 3
  expect boundedqueue.pop_batch(Numbers, edit buffer, 1s).outcome == :timed_out
  expect ledger() == (6, 0, 6, 0, 0)
  Numbers.close()
  expect Numbers.report_placed(4) and ledger() == (6, 0, 2, 4, 0)
}

fn expect_every_call_to_be_aborted() {
  var buffer = [0; 2]
  nothing = Moved { count: 0, outcome: :aborted }
  for timeout in [0s, forever] {
    expect boundedqueue.push(Numbers, 7, timeout) == :aborted
    expect boundedqueue.pop(Numbers, timeout) == :aborted
    expect boundedqueue.pop_some(Numbers, edit buffer, timeout) == nothing
    expect timed_wait(timeout) == (:aborted, 0s)
    for size in [0, 2] {
      expect boundedqueue.push_batch(Numbers, buffer[..size], timeout) == nothing
      expect boundedqueue.pop_batch(Numbers, edit buffer[..size], timeout) == nothing
    }
  }

  expect buffer == [0, 0]
}

test "an abort stops a batch, and what's queued can be reclaimed" with Numbers = queue_of(4) {
  (waited, pushed, _) = tasks.all(
    () => after(2s, () => timed_wait()),
    () => timed(() => boundedqueue.push_batch(Numbers, List.filled_by(10, n => n + 1))),
    () => {
      after(1s, () => pop_now([1, 2]))
      expect after(2s, () => Numbers.abort()) and not Numbers.abort()
    },
  )

  expect pushed == (Moved { count: 6, outcome: :aborted }, 3s) and waited == (:aborted, 1s)
  expect Numbers.is_closed()
  expect_every_call_to_be_aborted()
  Numbers.close()
  expect_every_call_to_be_aborted()
  expect reclaim() == (3, [3, 4, 5])
  expect reclaim() == (1, [6, 0, 0])
  expect reclaim() == (0, [0, 0, 0])
  expect Numbers.report_placed(2) and ledger() == (6, 0, 0, 2, 4)
  expect_every_call_to_be_aborted()
}

test "a consumer that's woken, and aborted before it runs, takes no more"
    with Numbers = queue_of(4) {
  var buffer = [0; 5]
  push_now([1, 2])
  (popped, _) = tasks.all(
    () => boundedqueue.pop_batch(Numbers, edit buffer),
    () => after(1s, () => {
      expect ledger() == (2, 0, 2, 0, 0)
      push_now([3])
      expect Numbers.abort()
    }),
  )

  expect popped == Moved { count: 2, outcome: :aborted } and buffer == [1, 2, 0, 0, 0]
  expect reclaim() == (1, [3, 0, 0])
}

test "an open queue with nothing in it can be aborted, which wakes every consumer"
    with Numbers = queue_of(1) {
  (popped, _) = tasks.all(
    () => tasks.map_index(3, _ => timed(() => boundedqueue.pop(Numbers))),
    () => after(1s, () => Numbers.abort()),
  )

  expect popped == [(:aborted, 1s), (:aborted, 1s), (:aborted, 1s)]
  expect_every_call_to_be_aborted()
}

test "a closed queue can be aborted until its last item is placed" with Numbers = queue_of(1) {
  push_now([1])
  pop_now([1])
  Numbers.close()
  if each(false, true) {
    expect Numbers.report_placed(1) and not Numbers.abort()
    expect boundedqueue.pop(Numbers) == :closed
  } else {
    expect Numbers.abort() and Numbers.report_placed(1)
    expect_every_call_to_be_aborted()
  }
}

test "a canceled task can clean up" with Numbers = queue_of(4) {
  push_now([1, 2, 3])
  Numbers.close()
  expect reclaim() == (0, [0, 0, 0])
  popped = tasks.cancel_when(
    () => {
      pop_now([1])
      expect tasks.sleep(1h) == :canceled
      expect Numbers.report_placed(1) and Numbers.abort() and reclaim() == (2, [2, 3, 0])
      expect ledger() == (3, 0, 0, 1, 2)
      boundedqueue.pop(Numbers)
    },
    () => { _ = tasks.sleep(1s) },
  )

  expect popped == :canceled and ledger() == (3, 0, 0, 1, 2)
}

test "a canceled producer can sign off" with Numbers = queue_of(1) {
  tasks.cancel_when(() => after(1h, () => Numbers.sign_off()), () => { _ = tasks.sleep(1s) })
  expect Numbers.is_closed()
}

test "a wait for placement outlasts a close, and ends at the last report"
    with Numbers = queue_of(4) {
  push_now([1, 2, 3])
  (canceled, waited, _) = tasks.all(
    () => tasks.cancel_when(() => timed_wait(), () => { _ = tasks.sleep(1s) }),
    () => tasks.map_index(2, _ => timed_wait()),
    () => {
      after(2s, () => Numbers.close())
      after(1s, () => pop_now([1, 2, 3]))
      expect after(1s, () => Numbers.report_placed(2))
      expect after(1s, () => Numbers.report_placed(1))
    },
  )

  expect canceled == (:canceled, 1s) and waited == [(:done, 5s), (:done, 5s)]
  expect not Numbers.abort() and boundedqueue.pop(Numbers) == :closed
  expect timed_wait() == (:done, 0s)
}

// Waits for one item in hand. After a second, `steps` runs to its end before the waiter can.
fn wait_through(steps: fn()) -> (Outcome, Duration) {
  push_now([1])
  pop_now([1])
  tasks.all(() => timed_wait(), () => after(1s, () => steps())).0
}

test "a waiter that runs late hasn't missed its moment" with Numbers = queue_of(4) {
  aborts = each(false, true)
  waited = wait_through(() => {
    expect Numbers.report_placed(1)
    push_now([9])
    if aborts { expect Numbers.abort() }
  })

  expect waited == (:done, 1s) and ledger() == (2, 1, 0, 1, 0)
  expect timed_wait(1h) == if aborts { (:aborted, 0s) } else { (:timed_out, 1h) }
}

test "a last report just after an abort is too late" with Numbers = queue_of(4) {
  expect wait_through(() => { expect Numbers.abort() and Numbers.report_placed(1) })
    == (:aborted, 1s)
}

test "items that come during a wait have to be placed too" with Numbers = queue_of(4) {
  waited = wait_through(() => {
    push_now([9])
    expect Numbers.report_placed(1)
    pop_now([9])
    expect after(1s, () => Numbers.report_placed(1))
  })

  expect waited == (:done, 2s)
}

test "a wait for placement that gives up says why, and leaves nobody asleep"
    with Numbers = queue_of(4) {
  waited = wait_through(() => {
    for timeout in [-1s, 0s] { expect timed_wait(timeout) == (:timed_out, 0s) }
    expect tasks.within(1h, () => timed_wait(1s)) == :whole((:timed_out, 1s))
    expect tasks.within(1s, () => timed_wait(1h)) == :cut_short((:canceled, 1s))
    expect Numbers.report_placed(1)
  })

  expect waited == (:done, 3s)
}
