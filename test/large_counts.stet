// Passes more than 2³² items through a queue, and checks that the ledger and a wait stay exact.

import boundedqueue { Ledger, Queue }

locked port Marks = Queue<u8>

const capacity = 1 << 16
const total = (1 << 32) + capacity

fn check_ledger(expected: Ledger) {
  if Marks.ledger() != expected { panic("the ledger is {Marks.ledger()}, and not {expected}") }
}

fn main() {
  var batch = List.filled(capacity, u8(7))
  with Marks = Queue<u8>.new(capacity, 0) {
    for _ in 0..total / capacity {
      _ = boundedqueue.push_batch(Marks, batch, 0s)
      _ = boundedqueue.pop_batch(Marks, edit batch, 0s)
    }

    check_ledger(Ledger { accepted: total, queued: 0, in_hand: total, placed: 0, reclaimed: 0 })

    // This leaves just 2³² in hand, which a 32-bit count would take for none.
    _ = Marks.report_placed(capacity)
    if boundedqueue.wait_for_placement(Marks, 0s) != :timed_out { panic("a wait ended too soon") }
    _ = Marks.report_placed(1 << 32)
    if boundedqueue.wait_for_placement(Marks, 0s) != :done { panic("a wait didn't end") }

    _ = boundedqueue.push_batch(Marks, batch[..5], 0s)
    _ = Marks.abort()
    _ = boundedqueue.reclaim(Marks, edit batch[..3])
    check_ledger(Ledger { accepted: total + 5, queued: 2, in_hand: 0, placed: total, reclaimed: 3 })
  }
}
