// Checks that tasks take turns on a real thread that's crowded with others. When more than about a
// thousand wakes are waiting for a thread, Stet resumes its tasks in the order that they started.

import boundedqueue { Queue }
import cores
import tasks
import /tests/turn_log { TurnLog, Turns }

const waiters = 4
const servings = 200

type Side = scanners | stitchers

locked port Tiles = Queue<Int>

fn keep_calling(side: Side, waiter: Int) {
  match side {
    :scanners => while boundedqueue.push(Tiles, waiter) == :done { Turns.note_end(waiter) }
    :stitchers => while boundedqueue.pop(Tiles) is :ok(_) { Turns.note_end(waiter) }
  }
}

// The first key keeps the thread busy for a while, so that the wakes of the rest pile up.
fn run_crowded_thread(side: Side, keys: [tasks.Notify], busy: Duration) {
  _ = tasks.race(
    () => tasks.each_index(waiters, waiter => keep_calling(side, waiter)),
    () => tasks.each_index(keys.size, k => {
      while keys[k].wait() is :woke {}
    }),
    () => while keys[0].wait() is :woke {
      start = Clock.monotonic()
      while Clock.monotonic() - start < busy {}
    },
  )
}

fn serve(side: Side, keys: [tasks.Notify]) {
  for serving in 1..=servings {
    _ = tasks.sleep(10ms)
    keys[0].wake_all()
    _ = tasks.sleep(1ms)
    for key in keys { key.wake_all() }
    Turns.begin_serving()
    match side {
      :scanners => _ = boundedqueue.pop(Tiles)
      :stitchers => _ = boundedqueue.push(Tiles, 7)
    }

    // However busy the machine is, the waiters get to run before the next serving.
    while Turns.count_ends() < serving and tasks.sleep(1ms) is :woke {}
    if Turns.longest_wait() >= 2 * waiters { panic("a waiter was passed over") }
  }

  Tiles.close()
}

fn check_that_a_crowd_starves_nobody(side: Side, crowd: Size, busy: Duration) {
  keys = List.filled_by(crowd, _ => tasks.Notify.new())
  with Tiles = Queue<Int>.new(1, 0), Turns = TurnLog.new(waiters) {
    if side is :scanners { _ = boundedqueue.push(Tiles, 7) }
    cores.each(2, thread => if thread == 0 {
      run_crowded_thread(side, keys, busy)
    } else {
      serve(side, keys)
    })
  }
}

fn main() {
  for side in Side.all {
    for (crowd, busy) in [(1100, 5ms), (10_000, 5ms), (10_000, 0s)] {
      check_that_a_crowd_starves_nobody(side, crowd, busy)
    }
  }
}
