// Checks on real threads that watchers keep the queue's rules. They only stay for long under
// traffic that's far heavier than a simulated test's.

import boundedqueue { Queue }
import cores
import tasks

locked port Numbers = Queue<Int>
locked port Arrivals = Counter { add, count }

type Counter { total: Int = 0 }

fn Counter.add(edit self) { @total += 1 }

fn Counter.count(self) -> Int { @total }

const consumers = 12
const last_item = -1

// A flood has some consumers watching and others asleep. It ends with one last item for each, and a
// consumer stops at that. The queue is never closed, so a lost wake would leave one asleep.
fn check_that_every_sleeper_is_woken(flood: Int) {
  with Numbers = Queue<Int>.new(1024, 0) {
    cores.each(1 + consumers, thread => if thread == 0 {
      for n in 0..flood + consumers {
        if boundedqueue.push(Numbers, if n < flood { n } else { last_item }) != :done {
          panic("a push gave up")
        }
      }
    } else {
      while boundedqueue.pop(Numbers) != :ok(last_item) {}
    })
  }
}

// The flood goes on until each consumer has had its share, so it would never end if one of them
// were starved.
fn check_that_nobody_is_starved() {
  with Numbers = Queue<Int>.new(1024, 0), Arrivals = Counter {} {
    cores.each(1 + consumers, thread => if thread == 0 {
      while boundedqueue.push(Numbers, 7) == :done {}
    } else {
      var count = 0
      while boundedqueue.pop(Numbers) is :ok(_) {
        count += 1
        if count == 2000 {
          Arrivals.add()
          if Arrivals.count() == consumers { Numbers.close() }
        }
      }
    })
  }
}

// A batch that's far too large to finish goes from watch to watch, and may never sleep. One of the
// two ways to limit it has to stop it.
fn check_that_a_busy_call_gives_up(timeout: Duration, deadline: Duration) {
  batch = List.filled(2_000_000, 7)
  with Numbers = Queue<Int>.new(64, 0) {
    cores.each(2, thread => if thread == 0 {
      moved = tasks.limit_waits(deadline, () => boundedqueue.push_batch(Numbers, batch, timeout))
      expected: boundedqueue.Outcome = if timeout < deadline { :timed_out } else { :canceled }
      if moved.outcome != expected { panic("a batch ended with {moved.outcome}") }
      Numbers.close()
    } else {
      while boundedqueue.pop(Numbers) is :ok(_) {}
    })
  }
}

// Such a batch also has to let the other tasks on its thread run, or none of them could cancel it.
// Each of its turns takes about a millisecond, so it should stop long before it's half done.
fn check_that_a_busy_call_shares_its_thread() {
  batch = List.filled(5_000_000, 7)
  with Numbers = Queue<Int>.new(20_000, 0) {
    cores.each(2, thread => if thread == 0 {
      moved = tasks.cancel_when(
        () => boundedqueue.push_batch(Numbers, batch),
        () => { _ = tasks.sleep(2ms) },
      )

      if moved.outcome != :canceled or moved.count > batch.size / 2 {
        panic("a batch that should have been canceled ended with {moved}")
      }

      Numbers.close()
    } else {
      while boundedqueue.pop(Numbers) is :ok(_) {}
    })
  }
}

fn main() {
  for _ in 0..100 { check_that_every_sleeper_is_woken(Random.below(50_000)) }
  check_that_nobody_is_starved()
  check_that_a_busy_call_gives_up(timeout: 2ms, deadline: 1h)
  check_that_a_busy_call_gives_up(timeout: 1h, deadline: 2ms)
  for _ in 0..10 { check_that_a_busy_call_shares_its_thread() }
}
