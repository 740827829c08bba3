// Tasks on one thread take turns, in whatever order it resumes them, and whatever the callers on
// other threads do. Here no wake of the queue's own arrives. The test wakes each task itself.
import sim
import tasks
import ./boundedqueue { Side, Slide }
import ./line { Advice, Waiter }
import ./tests/helpers { Numbers, queue_of }
import ./tests/meddling { Meddled, Meddler }
import ./tests/turn_log { TurnLog, Turns }

// Has one task sleep on a key of its own.
type Rerouted { key: tasks.Notify }

Rerouted is Meddler {
  fn advise(self, side: Side, slide: Slide, edit waiter: Waiter) -> Advice {
    advice = Numbers.advise(side, slide, edit waiter)
    if advice is :sleep(_) { :sleep(@key) } else { advice }
  }
}

fn keep_calling(side: Side, key: tasks.Notify, timeout: Duration, note_end: fn()) {
  with Meddler = Rerouted { key }, Numbers = Meddled {} {
    while not Numbers.is_closed() {
      match side {
        :producers => _ = boundedqueue.push(Numbers, 7, timeout)
        :consumers => _ = boundedqueue.pop(Numbers, timeout)
      }

      note_end()
    }
  }
}

fn serve(side: Side) {
  match side {
    :producers => expect boundedqueue.pop(Numbers, 0s) is :ok(_)
    :consumers => expect boundedqueue.push(Numbers, 7, 0s) == :done
  }
}

// Wakes these keys in order, and lets their tasks run until they're all waiting again.
fn resume(keys: [tasks.Notify]) {
  for key in keys { key.wake_all() }
  _ = tasks.sleep(1ms)
}

// How a caller on another thread, who began to wait first, keeps up with the tasks.
// - `slow`: it always runs just after them, and so gets nothing.
// - `stalled`: it never runs again.
// - `quick`: it takes an extra serving before each of theirs.
type Rival = absent | slow | stalled | quick

type Few = Int where 1 <= it <= 4

// The tasks are resumed in the order of their `places`, which take turns from one serving to the
// next. A timeout's milliseconds are few enough to end just as a serving comes.
data Caller { places: [u8; 2], timeout: Few? }

type Callers = List<Caller> where 2 <= it.size <= 6

fn give_servings(
  side: Side,
  callers: Callers,
  keys: [tasks.Notify],
  rival: Rival,
  rival_key: tasks.Notify,
  needless_wakes: [Bool; 3],
) {
  _ = tasks.sleep(2ms)
  for serving in 0..40 {
    order = List
      .filled_by(callers.size, task => task)
      .sorted_by(task => callers[task].places[serving % 2])
    in_order = order.map(task => keys[task])
    if needless_wakes[serving % 3] { resume(in_order) }
    if rival is :quick {
      serve(side)
      resume([rival_key])
    }

    Turns.begin_serving()
    serve(side)
    resume(in_order)
    expect Numbers.size() == Int(side is :producers)  // Nothing is held back for the rival.
    if rival is :slow { resume([rival_key]) }
  }

  Numbers.close()
  resume(keys + [rival_key])
}

// Each of n tasks has to move an item in any 2n servings.
fn check_turns(side: Side, callers: Callers, rival: Rival, needless_wakes: [Bool; 3]) {
  keys = List.filled_by(callers.size, _ => tasks.Notify.new())
  rival_key = tasks.Notify.new()
  with Numbers = queue_of(1), Turns = TurnLog.new(callers.size) {
    if side is :producers { serve(:consumers) }
    _ = tasks.all(
      () => if rival is not :absent {
        keep_calling(side, rival_key, forever, () => {})
      },
      () => tasks.each_index(callers.size, task => {
        _ = tasks.sleep(1ms)
        timeout = if callers[task].timeout is some(count) { 1ms * count } else { forever }
        keep_calling(side, keys[task], timeout, () => Turns.note_end(task))
      }),
      () => give_servings(side, callers, keys, rival, rival_key, needless_wakes),
    )

    expect Turns.longest_wait() < 2 * callers.size
  }
}

test "producers take turns in whatever order they're resumed" (
  callers: Callers,
  rival: Rival,
  needless_wakes: [Bool; 3],
) {
  check_turns(:producers, callers, rival, needless_wakes)
}

test "consumers take turns in whatever order they're resumed" (
  callers: Callers,
  rival: Rival,
  needless_wakes: [Bool; 3],
) {
  check_turns(:consumers, callers, rival, needless_wakes)
}

// Returns how often a consumer that's woken for an item gives way before it takes it.
fn times_given_way() -> Int {
  (popped, looks) = tasks.all(
    () => boundedqueue.pop(Numbers),
    () => {
      _ = tasks.sleep(1ms)
      serve(:consumers)
      Numbers.advise.calls.size
    },
  )

  expect popped == :ok(7)
  Numbers.advise.calls.size - looks - 1
}

type Ending = timeout | cancel | stop

test "a waiter that has gone keeps nobody giving way" with Numbers = queue_of(1) {
  sim.allow_panics(1)
  ending = each(Ending.all)
  key = tasks.Notify.new()
  _ = tasks.all(
    () => {
      _ = tasks.sleep(1ms)
      serve(:consumers)
      serve(:producers)
      resume([key])
      expect times_given_way() > 0
    },
    () => with Meddler = Rerouted { key }, Numbers = Meddled {} {
      match ending {
        :timeout => _ = boundedqueue.pop(Numbers, 1s)
        :cancel => _ = tasks.limit_waits(1s, () => boundedqueue.pop(Numbers))
        :stop => tasks.isolated(() => {
          _ = tasks.all(
            () => boundedqueue.pop(Numbers),
            () => {
              _ = tasks.sleep(1s)
              panic("stop")
            },
          )
        }) catch tasks.StopReport(_) {}
      }
    },
  )

  expect times_given_way() == 0
}

test "a caller that's canceled as it gives way takes nothing" with Numbers = queue_of(1) {
  var stalled = Waiter.new()
  for _ in 0..2 {
    stalled.watch.stop()
    expect Numbers.advise(:consumers, 1, edit stalled) is :sleep(_)
    serve(:consumers)
    serve(:producers)
  }

  popped = tasks.cancel_when(
    () => boundedqueue.pop(Numbers),
    () => {
      _ = tasks.sleep(1ms)
      serve(:consumers)
      _ = tasks.sleep(0s)
      expect Numbers.advise.calls.last()?.result is some(:give_way)
    },
  )

  expect popped == :canceled and Numbers.size() == 1
}
