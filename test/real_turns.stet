// Checks that the tasks of a real thread take turns. That relies on `tasks.sleep(0s)` letting the
// thread's other ready tasks run, which the simulated tests only imitate.

import boundedqueue { Queue }
import cores
import tasks
import /tests/turn_log { TurnLog, Turns }

const scanners = 4
const servings = 200

locked port Tiles = Queue<Int>
locked port Orders = Queue<Int>
locked port Receipts = Queue<Int>

fn scan(scanner: Int) {
  if scanner == 0 {
    _ = boundedqueue.push_batch(Tiles, List.filled(2 * servings, scanner))
  } else {
    while boundedqueue.push(Tiles, scanner) == :done {}
  }
}

// Orders a serving whenever the scanners have all had time to run. It shares their thread, so that
// holds however busy the machine is.
fn order_servings() {
  for serving in 1..=servings {
    while Tiles.size() == 0 and tasks.sleep(1ms) is :woke {}
    _ = tasks.sleep(1ms)
    _ = boundedqueue.push(Orders, serving)
    _ = boundedqueue.pop(Receipts)
  }

  Orders.close()
}

fn stitch() {
  while boundedqueue.pop(Orders) is :ok(serving) and boundedqueue.pop(Tiles) is :ok(scanner) {
    Turns.begin_serving()
    Turns.note_end(scanner)
    if Turns.longest_wait() >= 2 * scanners { panic("a scanner was passed over") }
    _ = boundedqueue.push(Receipts, serving)
  }

  Tiles.close()
}

fn run_scanners() {
  _ = tasks.all(() => tasks.each_index(scanners, scan), order_servings)
}

fn check_that_servings_are_shared(is_apart: Bool) {
  with Tiles = Queue<Int>.new(1, 0),
      Orders = Queue<Int>.new(1, 0),
      Receipts = Queue<Int>.new(1, 0),
      Turns = TurnLog.new(scanners) {
    if is_apart {
      cores.each(2, thread => if thread == 0 { run_scanners() } else { stitch() })
    } else {
      _ = tasks.all(run_scanners, stitch)
    }
  }
}

// In a flood the scanners may never sleep. It goes on until each has had its share, so it would
// never end if one of them were starved.
fn check_that_a_flood_starves_nobody() {
  with Tiles = Queue<Int>.new(16, 0) {
    cores.each(2, thread => if thread == 0 {
      tasks.each_index(scanners, scanner => {
        while boundedqueue.push(Tiles, scanner) == :done {}
      })
    } else {
      var shares = [0; scanners]
      while shares.any(share => share < 2000) and boundedqueue.pop(Tiles) is :ok(scanner) {
        shares[scanner] += 1
      }

      Tiles.close()
    })
  }
}

// The hasty scanners time out one after another, so that one of them does at every serving.
fn check_that_timeouts_starve_no_patient_scanner(hasty: Int) {
  pace = 2ms
  with Tiles = Queue<Int>.new(1, 0) {
    _ = tasks.all(
      () => {
        for _ in 0..50 {
          _ = tasks.sleep(pace)
          _ = boundedqueue.pop(Tiles)
        }

        Tiles.close()
      },
      () => tasks.each_index(hasty, scanner => {
        _ = tasks.sleep(pace * scanner)
        while boundedqueue.push(Tiles, scanner, pace * hasty) != :closed {}
      }),
      () => {
        _ = tasks.sleep(pace * 10)
        if boundedqueue.push(Tiles, hasty) != :done { panic("a patient scanner never got in") }
      },
    )
  }
}

fn main() {
  for is_apart in [true, false] { check_that_servings_are_shared(is_apart) }
  check_that_a_flood_starves_nobody()
  for hasty in 1..=4 { check_that_timeouts_starve_no_patient_scanner(hasty) }
}
