// One thread sends a thousand numbers through a queue of 16, and two others add them up.

import boundedqueue { Queue }
import cores

locked port Numbers = Queue<Int>

fn produce() {
  for number in 1..=1000 {
    outcome = boundedqueue.push(Numbers, number, timeout: 10s)
    if outcome != :done {
      Log.line("stopped at {number}: {outcome}")
      break
    }
  }

  Numbers.close()
}

fn consume() {
  var buffer = [0; 8], total = 0
  loop {
    moved = boundedqueue.pop_some(Numbers, edit buffer)
    total += buffer[..moved.count].sum()
    if moved.outcome != :done { break }
  }

  Console.print("my share adds up to {total}")
}

fn main() {
  with Numbers = Queue<Int>.new(16, blank: 0) {
    cores.each(3, thread => if thread == 0 { produce() } else { consume() })
  }
}
