// A condition variable, to be kept under the lock of the state that it's about.

import tasks

// `has_waiters` is true if anyone has been told to sleep since the last wake. A waiter that gives
// up leaves it set, which costs one needless wake, so a caller that's stopped has nothing to undo.
pub type Condition { pub readonly key: tasks.Notify, pub readonly has_waiters: Bool = false }

pub fn Condition.new() -> Condition { Condition { key: tasks.Notify.new() } }

// Notes that a caller is about to sleep, and returns the key for it to sleep on.
pub fn Condition.add_waiter(edit self) -> tasks.Notify {
  @has_waiters = true
  @key
}

// Wakes everyone who is asleep, and costs only a test if nobody is. Waking just one wouldn't do,
// since a batch may serve many, and the one that's woken may be canceled before it takes its turn.
//
// The wake is sent at once, under the lock. On one CPU that's slow, since the woken thread takes
// the CPU and spins for a lock whose holder can't run. But if the wake were put off, a caller
// that's stopped before it's sent would leave others asleep.
pub fn Condition.wake_waiters(edit self) {
  if not @has_waiters { return }
  @has_waiters = false
  wake_all_on(@key)
}

// Whether the waiters from before a step are either still noted, or have been woken by it.
pub spec fn Condition.keeps_or_wakes(self, earlier: Condition) -> Bool {
  @key == earlier.key and (@has_waiters or earlier.woke_everyone())
}

// Whether a step sent a wake to any waiters that this had before it.
pub spec fn Condition.woke_everyone(self) -> Bool { not @has_waiters or wake_all_on(@key) called }

// Claims name this function, since they can't ask about the calls of std/tasks.
fn wake_all_on(key: tasks.Notify) { key.wake_all() }
