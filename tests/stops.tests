// What a call leaves behind if it's stopped as it waits, so that it never returns, or if
// it panics.
import boundedqueue { reopen }
import sim
import tasks
import ./helpers { Numbers, after, ledger, pop_now, push_now, queue_of, reclaim, timed_wait }

// Runs `work` in an isolated call, in which another task panics 5 ms later.
fn stop_as_it_waits(work: concurrent fn()) {
  sim.allow_panics(1)
  tasks.isolated(() => {
    _ = tasks.all(() => work(), () => after<()>(5ms, () => panic("a bug")))
  }) catch tasks.StopReport(_) {}

  expect sim.panic_count() == 1
}

test "a pop_batch that's stopped leaves its items in hand" with Numbers = queue_of(8) {
  push_now([1, 2, 3])
  stop_as_it_waits(() => {
    var buffer = [0; 8]
    _ = boundedqueue.pop_batch(Numbers, edit buffer)
  })

  expect ledger() == (3, 0, 3, 0, 0) and timed_wait(1s) == (:timed_out, 1s)
  Numbers.close()
  expect not reopen(Numbers)
  expect Numbers.abort() and reclaim() == (0, [0, 0, 0]) and ledger() == (3, 0, 3, 0, 0)
}

test "pop and pop_some hold nothing while they wait" with Numbers = queue_of(8) {
  takes_one = each(false, true)
  push_now([1, 2, 3])
  stop_as_it_waits(() => {
    var buffer = [0; 8]
    loop {
      count = if takes_one {
        Int(boundedqueue.pop(Numbers) is :ok(_))
      } else {
        boundedqueue.pop_some(Numbers, edit buffer).count
      }

      expect count > 0 and Numbers.report_placed(count)
    }
  })

  expect ledger() == (3, 0, 0, 3, 0)
  Numbers.close()
  expect reopen(Numbers)
}

test "a push that's stopped leaves the items that had got in, and adds no more"
    with Numbers = queue_of(3) {
  push_now([1])
  stop_as_it_waits(() => {
    _ = tasks.all(
      () => boundedqueue.push_batch(Numbers, [2, 3, 4]),
      () => after(1ms, () => boundedqueue.push(Numbers, 5)),
    )
  })

  pop_now([1, 2, 3])
  expect boundedqueue.pop(Numbers, 1s) == :timed_out and ledger() == (3, 0, 3, 0, 0)
}

test "pop_some panics at an empty buffer, and leaves the queue as it was"
    with Numbers = queue_of(2) {
  sim.allow_panics(1)
  push_now([5])
  tasks.isolated(() => {
    var buffer = List<Int>()
    _ = boundedqueue.pop_some(Numbers, edit buffer)
  }) catch tasks.StopReport(_) {}

  expect sim.panic_count() == 1 and ledger() == (1, 1, 0, 0, 0)
  pop_now([5])
}
