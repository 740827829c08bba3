// Checks that one queue goes from slide to slide on Stet's real runtime. heap_log.sh runs it too,
// so it mustn't allocate much, as real_slides.stet does for its thousands of queues.

import boundedqueue { Queue }
import cores
import tasks

locked port Numbers = Queue<Int>

// The same threads take a queue through a tray of slides. Whoever can reopens it, so that often
// comes before the scanner has woken from its wait. An abort then stops the stitchers.
fn check_that_one_queue_takes_a_tray() {
  with Numbers = Queue<Int>.new(2, 0) {
    cores.each(3, thread => if thread == 0 {
      for _ in 0..20_000 { scan_and_reopen([1, 2, 3]) }
      if not Numbers.abort() { panic("the last abort was refused") }
    } else {
      loop {
        popped = boundedqueue.pop(Numbers)
        if popped is :aborted { break }
        if popped is :ok(_) and not Numbers.report_placed(1) { panic("a report was refused") }
        _ = boundedqueue.reopen(Numbers)
      }
    })
  }
}

fn scan_and_reopen(items: [Int]) {
  if boundedqueue.push_batch(Numbers, items).outcome != :done { panic("a push gave up") }
  if Numbers.ledger().accepted != items.size { panic("a slide has {Numbers.ledger()}") }
  Numbers.sign_off()
  if boundedqueue.wait_for_placement(Numbers) != :done { panic("a wait gave up") }
  _ = boundedqueue.reopen(Numbers)
}

fn check_that_a_canceled_task_can_keep_reopening() {
  with Numbers = Queue<Int>.new(1, 0) {
    tasks.cancel_when(
      () => {
        if tasks.sleep(1h) != :canceled { panic("no cancel came") }
        for _ in 0..5000 {
          slide = Numbers.current_slide()
          Numbers.sign_off()
          if not (Numbers.sign_off_slide(slide) and Numbers.close_slide(slide)) {
            panic("a call for the queue's own slide was refused")
          }

          if not boundedqueue.reopen(Numbers) { panic("a reopening was refused") }
        }
      },
      () => { _ = tasks.sleep(1ms) },
    )
  }
}

fn main() {
  check_that_one_queue_takes_a_tray()
  check_that_a_canceled_task_can_keep_reopening()
}
