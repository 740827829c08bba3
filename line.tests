// Returns what a caller that won't watch is told, at an open queue with this much available.
fn look(edit line: Line, edit waiter: Waiter, available: Size) -> Advice {
  waiter.watch.stop()
  line.advise(edit waiter, Sight { available, capacity: 1, is_closed: false, steps: 0 })
}

fn sleep(edit line: Line, edit waiter: Waiter) {
  expect look(edit line, edit waiter, 0) is :sleep(_)
}

// Counts on copies, so that the waiter doesn't leave the line as it goes.
fn times_given_way(line: Line, waiter: Waiter) -> Int {
  var own_line = copy line, own = copy waiter, count = 0
  while look(edit own_line, edit own, 1) is :give_way { count += 1 }
  count
}

test "a waiter gives way no less often than one that has waited longer, and at most 33 times" (
  start: Wakes,
  gaps: [Wakes; 3],
) {
  var line = Line { ..Line.new(), wakes: start }, waiters = [Waiter.new(); 3]
  for n, gap in gaps {
    sleep(edit line, edit waiters[n])
    line.wakes +%= gap / 4 + 1  // The count may wrap.
  }

  for edit waiter in waiters { sleep(edit line, edit waiter) }
  line.wake_sleepers()

  counts = waiters.map(waiter => times_given_way(line, waiter))
  var leaver = Waiter.new(), leaver_count = 0
  while line.leave(edit leaver, 1) is :give_way { leaver_count += 1 }
  expect 0 == counts[0] < counts[1] <= counts[2] < leaver_count <= 33
}

test "a waiter keeps its place when it sleeps again, and loses it when it leaves" {
  var line = Line.new(), first = Waiter.new(), second = Waiter.new()
  sleep(edit line, edit first)
  line.wake_sleepers()
  sleep(edit line, edit second)
  sleep(edit line, edit first)
  line.wake_sleepers()
  expect look(edit line, edit second, 1) is :give_way and look(edit line, edit first, 1) is :go

  sleep(edit line, edit first)
  sleep(edit line, edit second)
  line.wake_sleepers()
  expect look(edit line, edit first, 1) is :give_way and look(edit line, edit second, 1) is :go
}
