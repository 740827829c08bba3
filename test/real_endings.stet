// Checks how scans end on Stet's real runtime, in ways that a simulated test can't. heap_log.sh
// runs it too, so it mustn't allocate much.

import boundedqueue { Queue }
import cores
import tasks

locked port Numbers = Queue<Int>

// A call lets the other tasks on its thread run every few milliseconds, though never in a simulated
// test. The waiter here never sleeps, so the push comes inside a call that began at an empty queue.
fn check_that_a_yield_hides_no_moment() {
  with Numbers = Queue<Int>.new(1, 0) {
    _ = tasks.all(
      () => while Numbers.size() == 0 {
        if boundedqueue.wait_for_placement(Numbers, 0s) != :done { panic("a moment was missed") }
      },
      () => {
        _ = tasks.sleep(1ms)
        boundedqueue.push(Numbers, 7)
      },
    )
  }
}

// Three scanners each wait for every item that they send. A lost wake would leave one asleep.
fn check_that_waits_end_with_their_items_placed() {
  rounds = 20_000
  with Numbers = Queue<Int>.new(2, 0, producers: 3) {
    cores.each(5, thread => if thread < 3 {
      for _ in 0..rounds {
        if boundedqueue.push(Numbers, 7) != :done { panic("a push gave up") }
        accepted = Numbers.ledger().accepted
        if boundedqueue.wait_for_placement(Numbers) != :done { panic("a wait gave up") }
        if Numbers.ledger().placed < accepted { panic("a wait ended too soon") }
      }

      Numbers.sign_off()
    } else {
      while boundedqueue.pop(Numbers) is :ok(_) {
        if not Numbers.report_placed(1) { panic("a report was refused") }
      }
    })

    if Numbers.ledger().placed != 3 * rounds { panic("the scan ended with {Numbers.ledger()}") }
  }
}

// Stet stops a canceled task that goes on to wait 1,000 times. These make many more calls than that
// to clean up, and compete for the lock.
fn check_that_canceled_tasks_can_clean_up() {
  with Numbers = Queue<Int>.new(5000, 0, producers: 3) {
    for _ in 0..5000 { _ = boundedqueue.push(Numbers, 7) }
    cores.each(3, _ => tasks.cancel_when(() => clean_up(), () => { _ = tasks.sleep(1ms) }))
    if Numbers.ledger().reclaimed != 5000 { panic("the cleanup ended with {Numbers.ledger()}") }
  }
}

fn clean_up() {
  if tasks.sleep(1h) != :canceled { panic("no cancel came") }
  Numbers.sign_off()
  _ = Numbers.abort()
  var buffer = [0]
  for _ in 0..5000 {
    _ = boundedqueue.reclaim(Numbers, edit buffer)
    if not Numbers.report_placed(Numbers.ledger().in_hand) { panic("a report was refused") }
  }
}

fn main() {
  check_that_a_yield_hides_no_moment()
  check_that_waits_end_with_their_items_placed()
  check_that_canceled_tasks_can_clean_up()
}
