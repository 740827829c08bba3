// Checks that calls keep to the slide that they name, in races that need Stet's real runtime.

import boundedqueue { Queue }
import cores
import tasks

locked port Numbers = Queue<Int>

// The scanner reopens at once, so now and then the stitcher is between two pops as its slide ends.
// If it missed that, it would wait for good.
fn check_that_a_stitcher_sees_its_slide_close() {
  with Numbers = Queue<Int>.new(4, 0) {
    cores.each(2, thread => if thread == 0 {
      for tile in 0..8 {
        if boundedqueue.push(Numbers, tile) != :done { panic("a push gave up") }
      }

      Numbers.sign_off()
      if boundedqueue.wait_for_placement(Numbers) != :done { panic("a wait gave up") }
      if not boundedqueue.reopen(Numbers) { panic("a reopening was refused") }
    } else {
      for tile in 0..8 {
        if boundedqueue.pop(Numbers, slide: 1) != :ok(tile) { panic("a tile didn't come") }
        if not Numbers.report_placed(1) { panic("a report was refused") }
      }

      if boundedqueue.pop(Numbers, slide: 1) != :closed { panic("a close was missed") }
    })
  }
}

// The first task never sleeps, so the reopening comes inside a pop, as it lets other tasks run.
fn check_that_a_yield_takes_no_pop_into_the_next_slide() {
  with Numbers = Queue<Int>.new(1, 0) {
    Numbers.close()
    _ = tasks.all(
      () => while Numbers.is_closed() {
        if boundedqueue.pop(Numbers, 0s, slide: 1) != :closed { panic("a pop left its slide") }
      },
      () => {
        _ = tasks.sleep(1ms)
        if not boundedqueue.reopen(Numbers) { panic("a reopening was refused") }
        boundedqueue.push(Numbers, 9)
      },
    )

    if boundedqueue.pop(Numbers, 0s) != :ok(9) { panic("the next slide lost its tile") }
  }
}

fn main() {
  for _ in 0..3000 { check_that_a_stitcher_sees_its_slide_close() }
  for _ in 0..20 { check_that_a_yield_takes_no_pop_into_the_next_slide() }
}
