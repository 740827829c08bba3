// Checks how scans end on Stet's real runtime, in ways that a simulated test can't.

import boundedqueue { Queue }
import tasks

locked port Numbers = Queue<Int>

// A call lets the other tasks on its thread run every few milliseconds, though never in a simulated
// test. The waiter here never sleeps, so the push comes inside a call that began at an empty queue.
fn check_that_a_yield_hides_no_moment() {
  with Numbers = Queue<Int>.new(1, 0) {
    _ = tasks.all(
      () => while Numbers.size() == 0 {
        if boundedqueue.wait_for_placement(Numbers, 0s) != :done { panic("a moment was missed") }
      },
      () => {
        _ = tasks.sleep(1ms)
        boundedqueue.push(Numbers, 7)
      },
    )
  }
}

fn main() { check_that_a_yield_hides_no_moment() }
