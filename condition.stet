// A condition variable, to be kept under the lock of the state that it's about.

import tasks
import ./pacing { Pacer, Sight, Waiter }

// What a blocked caller does next: make another attempt, spin and look again, or sleep on a key and
// look again.
pub type Advice = go | watch | sleep(tasks.Notify)

// `has_waiters` is true if anyone has been told to sleep since the last wake. A waiter that gives
// up leaves it set, which costs one needless wake, so a sleeper that's stopped has nothing to undo.
//
// While there's a `standby`, a change wakes nobody. That caller is awake and keeps looking, and it
// sends the wake when it leaves.
pub type Condition {
  pub readonly key: tasks.Notify,
  pub readonly has_waiters: Bool = false,
  standby: Standby? = none,
  pacer: Pacer,
}

// A standby never waits, so it will look again unless its unit of work is stopped, as by a limit on
// CPU time. Then `alarm` wakes a sleeper, whose look dismisses it.
type Standby { unit: tasks.UnitId, alarm: tasks.EndWake }

pub fn Condition.new() -> Condition { Condition { key: tasks.Notify.new(), pacer: Pacer.new() } }

pub fn Condition.has_standby(self) -> Bool { @standby is not none }

// Gives a blocked caller one look. The pacer may have it watch, but has no say in who sleeps or is
// woken.
pub fn Condition.advise(edit self, edit waiter: Waiter, sight: Sight) -> Advice {
  was_standby = waiter.role is :standby
  if not was_standby and @standby is some(other) and other.unit.has_ended() {
    @dismiss_standby(sight)
  }

  @pacer.plan(edit waiter, sight, @has_standby())
  is_standby = waiter.role is :standby
  if was_standby and not is_standby { @dismiss_standby(sight) }
  if is_standby and not was_standby {
    @standby = Standby { unit: tasks.current_unit(), alarm: @key.wake_one_at_end() }
  }

  if waiter.is_watching() { return :watch }
  if sight.available > 0 or sight.is_closed { return :go }
  @has_waiters = true
  :sleep(@key)
}

fn Condition.dismiss_standby(edit self, sight: Sight) {
  if @standby is some(standby) { standby.alarm.cancel() }
  @standby = none
  if sight.available > 0 { @wake_waiters() }
}

// Says that there's something for the waiters, and costs only a test if nobody is asleep.
pub fn Condition.signal(edit self) {
  if @has_waiters and not @has_standby() { @wake_waiters() }
}

// Wakes everyone who is asleep. Waking just one wouldn't do, since a batch may serve many, and the
// one that's woken may be canceled before it takes its turn.
pub fn Condition.wake_waiters(edit self) {
  if not @has_waiters { return }
  @has_waiters = false
  wake_all_on(@key)
}

// The queue's claims name this function, since they can't ask about the calls of std/tasks.
fn wake_all_on(key: tasks.Notify) { key.wake_all() }
