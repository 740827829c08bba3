// A caller that rules out panics can use every call, and slice by the count that it gets.
// importer.sh proves this file from outside the package.

must not panic

import boundedqueue { Queue }

locked port Numbers = Queue<Int>

fn main() -> u8 {
  // The sizes are random so that no proof can rely on them.
  batch = List.filled(Random.below(6), 7)
  var buffer = List.filled(batch.size + 1 + Random.below(3), 0)
  with Numbers = Queue<Int>.new(2, blank: 0) {
    for number in 1..=2 { _ = boundedqueue.push(Numbers, number, 1s) }
    if boundedqueue.pop(Numbers, 1s) != :ok(1) { return 1 }
    rest = boundedqueue.pop_some(Numbers, edit buffer, 1s)
    if buffer[..rest.count] != [2] { return 1 }

    pushed = boundedqueue.push_batch(Numbers, batch, 1ms)
    popped = boundedqueue.pop_batch(Numbers, edit buffer, 1ms)
    if pushed.count != min(batch.size, 2) { return 1 }
    if buffer[..popped.count] != batch[..pushed.count] { return 1 }
    if not Numbers.report_placed(Numbers.ledger().in_hand) { return 1 }
    if boundedqueue.wait_for_placement(Numbers, 1s) != :done { return 1 }
    Numbers.close()
    if not boundedqueue.reopen(Numbers, producers: 1 + Random.below(3)) { return 1 }

    slide = Numbers.current_slide()
    _ = boundedqueue.push(Numbers, 3, 1s, slide)
    Numbers.sign_off()
    if Numbers.close_slide(1) or not Numbers.sign_off_slide(slide) { return 1 }
    if not Numbers.abort() { return 1 }
    reclaimed = boundedqueue.reclaim(Numbers, edit buffer)
    if buffer[..reclaimed] == [3] { 0 } else { 1 }
  }
}
