// Tasks on one thread that wait on the same side share what comes, and nothing is held back for
// them.
import boundedqueue { Moved, Outcome }
import cores
import tasks
import ./helpers { Call, Numbers, after, make, next_item, queue_of, timed }
import ./turn_log { TurnLog, Turns }

const filler = -2

fn fill() {
  while Numbers.size() < Numbers.capacity() { expect boundedqueue.push(Numbers, filler) == :done }
}

fn timed_push(item: Int, timeout: Duration = forever) -> (Outcome, Duration) {
  timed(() => boundedqueue.push(Numbers, item, timeout))
}

fn pop_each_millisecond(count: Size) -> List<Int> {
  List.filled_by(count, _ => after(1ms, next_item))
}

// Where the other side runs, compared with the waiters.
type ServerThread = shared | own

fn run_both(server_thread: ServerThread, waiters: concurrent fn(), server: concurrent fn()) {
  match server_thread {
    :shared => _ = tasks.all(() => waiters(), () => server())
    :own => cores.each(2, thread => if thread == 0 { waiters() } else { server() })
  }
}

test "four scanners on one thread all keep going" with Numbers = queue_of(16) {
  fill()
  run_both(
    each(ServerThread.all),
    () => tasks.each_index(4, scanner => {
      var count = 0, outcome = boundedqueue.push(Numbers, scanner, 200ms)
      while outcome == :done {
        count += 1
        outcome = boundedqueue.push(Numbers, scanner, 200ms)
      }

      expect outcome == :closed and count >= 120
    }),
    () => {
      _ = pop_each_millisecond(1000)
      Numbers.close()
    },
  )
}

test "three kinds of consumer on one thread share the items" with Numbers = queue_of(16) {
  (shares, _) = tasks.all(
    () => tasks.map([Call.pop, :pop_batch, :pop_some], call => {
      var buffer = [0; 8], share = List<Int>()
      loop {
        moved = make(call, edit buffer, 200ms)
        share.extend(buffer[..moved.count])
        if moved.outcome == :closed { return share }
        expect moved.outcome == :done
      }
    }),
    () => {
      for n in 1..=600 {
        expect after(1ms, () => boundedqueue.push(Numbers, n)) == :done
      }

      Numbers.close()
    },
  )

  expect shares.flatten().sorted() == List.filled_by(600, n => n + 1)
  for share in shares {
    for first in 1..=595 { expect share.any(n => first <= n < first + 6) }
  }
}

test "a long batch doesn't keep the turn" with Numbers = queue_of(2) {
  fill()
  batch = List.filled_by(1000, n => n + 1)
  (moved, (outcome, waited), popped) = tasks.all(
    () => boundedqueue.push_batch(Numbers, batch),
    () => after(0s, () => timed_push(0, 50ms)),
    () => pop_each_millisecond(1003),
  )

  expect outcome == :done and waited < 5ms
  expect moved == Moved { count: 1000, outcome: :done } and popped.filter(n => n > 0) == batch
}

test "a waiter that's canceled as its turn comes holds nobody up" with Numbers = queue_of(1) {
  fill()
  (first, others, popped) = tasks.all(
    () => tasks.cancel_when(() => timed_push(1), () => { _ = after(1s, next_item) }),
    () => tasks.map([2, 3], n => timed_push(n)),
    () => List.filled_by(2, _ => after(2s, next_item)),
  )

  expect first == (:canceled, 1s)
  expect others.has((:done, 1s)) and others.has((:done, 2s))
  expect popped.sorted() == [2, 3] and Numbers.size() == 0
}

test "room for every waiter serves them all at once" with Numbers = queue_of(4) {
  fill()
  var buffer = [0; 4]
  (moved, pushed) = tasks.all(
    () => after(1s, () => boundedqueue.pop_batch(Numbers, edit buffer)),
    () => tasks.map_index(4, n => timed_push(n)),
  )

  expect moved.count == 4 and pushed.all(push => push == (:done, 1s))
}

test "room isn't held back for a waiter" with Numbers = queue_of(1) {
  fill()
  (waiter, _) = tasks.all(
    () => timed_push(1),
    () => {
      expect after(1s, next_item) == filler
      expect timed_push(2, each(0s, forever)) == (:done, 0s)
      expect after(1s, next_item) == 2
    },
  )

  expect waiter == (:done, 2s)
}

type Few = Int where 1 <= it <= 4
type Side = producers | consumers
type PushCall = Call where it is :push | :push_batch
type PopCall = Call where it is :pop | :pop_batch | :pop_some

// A size of none is a batch that never ends. A caller with a timeout calls again when it runs out,
// and its milliseconds are few enough to end just as a serving comes.
data Caller { push_call: PushCall, pop_call: PopCall, size: Few?, timeout: Few? }

// How the other side lets the waiting tasks run between two servings.
table Server | thread: ServerThread | rest: Duration {
  yielding   | :shared              | 0s
  quick      | :shared              | 1ms
  slow       | :shared              | 2ms
  distant    | :own                 | 1ms
}

type Callers = List<Caller> where 2 <= it.size <= 5

const servings = 40

// Makes a caller's call until the queue is closed. A producer's items say which task pushed them,
// and a consumer's say which serving brought them.
fn keep_calling(side: Side, task: Int, caller: Caller) {
  var items = List.filled(caller.size else 1000, task)
  timeout = if caller.timeout is some(count) { 1ms * count } else { forever }
  loop {
    outcome = match side {
      :producers => make(caller.push_call, edit items, timeout).outcome
      :consumers => {
        moved = make(caller.pop_call, edit items, timeout)
        for serving in items[..moved.count] { Turns.note_end_in(task, serving) }
        moved.outcome
      }
    }

    if outcome is :closed { return }
    if outcome is :timed_out { Turns.note_end(task) }
  }
}

fn serve(side: Side, amounts: [Few], rest: Duration) {
  var made_room = List<Int>()  // the servings that the producers' queued items got in by
  _ = tasks.sleep(1ms)
  for serving in 1..=servings {
    Turns.begin_serving()
    start = Clock.monotonic()
    var items = List.filled(min(amounts[serving % amounts.size], Numbers.capacity()), serving)
    if side is :producers {
      expect boundedqueue.pop_batch(Numbers, edit items).outcome == :done
      made_room.grow_by(items.size, serving)
      for task in items.filter(item => item != filler) {
        Turns.note_end_in(task, made_room.remove(0))
      }
    } else {
      expect boundedqueue.push_batch(Numbers, items).outcome == :done
    }

    expect Clock.monotonic() == start  // Nobody has slept through the last serving.
    _ = tasks.sleep(rest)
  }

  Numbers.close()
  while boundedqueue.pop(Numbers) is :ok(task) {
    if task != filler and side is :producers { Turns.note_end_in(task, made_room.remove(0)) }
  }
}

test "each of n tasks that keep waiting moves an item in any 2n servings" (
  side: Side,
  capacity: Few,
  callers: Callers,
  server: Server,
  amounts: [Few; 3],
  awaits_placement: Bool,
  is_second_slide: Bool,
) {
  with Numbers = queue_of(capacity), Turns = TurnLog.new(callers.size) {
    if is_second_slide {
      Numbers.close()
      expect boundedqueue.reopen(Numbers)
    }

    if side is :producers { fill() }
    run_both(
      server.thread,
      () => tasks.each_index(callers.size + Int(awaits_placement), task => if task < callers.size {
        keep_calling(side, task, callers[task])
      } else {
        // This task is on neither side, so it takes nobody's turn.
        expect after(5ms, () => boundedqueue.wait_for_placement(Numbers, 1s)) == :timed_out
      }),
      () => serve(side, amounts, server.rest),
    )

    expect Turns.longest_wait() < 2 * callers.size
  }
}
