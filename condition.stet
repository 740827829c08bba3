// A condition variable, to be kept under the lock of the state that it's about.

import tasks
import ./pacing { Pacer, Sight, Waiter }

// What a blocked caller does next: make another attempt, spin and look again, or sleep on a key and
// look again.
pub type Advice = go | watch | sleep(tasks.Notify)

// `has_waiters` is true if anyone has been told to sleep since the last wake. A waiter that gives
// up leaves it set, which costs one needless wake, so a caller that's stopped has nothing to undo.
pub type Condition {
  pub readonly key: tasks.Notify,
  pub readonly has_waiters: Bool = false,
  pacer: Pacer,
}

pub fn Condition.new() -> Condition { Condition { key: tasks.Notify.new(), pacer: Pacer.new() } }

// Gives a blocked caller one look. The pacer may have it watch, but has no say in who sleeps or is
// woken.
pub fn Condition.advise(edit self, edit waiter: Waiter, sight: Sight) -> Advice {
  @pacer.plan(edit waiter, sight)
  if waiter.is_watching() { return :watch }
  if sight.available > 0 or sight.is_closed { return :go }
  @has_waiters = true
  :sleep(@key)
}

// Wakes everyone who is asleep, and costs only a test if nobody is. Waking just one wouldn't do,
// since a batch may serve many, and the one that's woken may be canceled before it takes its turn.
pub fn Condition.wake_waiters(edit self) {
  if not @has_waiters { return }
  @has_waiters = false
  wake_all_on(@key)
}

// The queue's claims name this function, since they can't ask about the calls of std/tasks.
fn wake_all_on(key: tasks.Notify) { key.wake_all() }
