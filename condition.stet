// A condition variable, to be kept under the lock of the state that it's about.

import tasks

// `has_waiters` is true if anyone has been told to wait since the last wake. A waiter that gives up
// leaves it set, which costs one needless wake, so a task that's stopped has nothing to undo.
pub type Condition { pub readonly key: tasks.Notify, pub readonly has_waiters: Bool }

pub fn Condition.new() -> Condition { Condition { key: tasks.Notify.new(), has_waiters: false } }

// Notes that the caller is about to sleep, and returns the key to sleep on.
pub fn Condition.add_waiter(edit self) -> tasks.Notify {
  @has_waiters = true
  @key
}

// Wakes everyone who is waiting, and costs only a test if nobody is. Waking just one wouldn't do,
// since a batch may serve many, and the one that's woken may be canceled before it takes its turn.
pub fn Condition.wake_waiters(edit self) {
  if not @has_waiters { return }
  @has_waiters = false
  wake_all_on(@key)
}

// The queue's claims name this function, since they can't ask about the calls of std/tasks.
fn wake_all_on(key: tasks.Notify) { key.wake_all() }
