// A condition variable, to be kept under the lock of the state that it's about.
//
// Its sleepers on one thread take turns, which its `line` sees to. That's cheapest if they're
// resumed in the right order, so that none has to give way. A thread usually resumes its tasks in
// the order that their keys were woken, and those of one key in the order that they fell asleep. So
// a caller begins on the `back` key, and moves to the `front` one if it's woken and finds nothing
// left. Those who were passed over keep their order, ahead of whoever was served.

import tasks
import ./line { Line, Place }
import ./pacing { Pacer, Sight, Waiter }

// What a blocked caller does next: make another attempt, or look again after it has spun, let the
// other tasks on its thread run, or slept on a key.
pub type Advice = go | watch | give_way | sleep(tasks.Notify)

// `has_waiters` is true if anyone has been told to sleep since the last wake. A waiter that gives
// up leaves it set, which costs one needless wake, so a caller that's stopped has nothing to undo.
pub type Condition {
  pub readonly front: tasks.Notify,
  pub readonly back: tasks.Notify,
  pub readonly has_waiters: Bool = false,
  pacer: Pacer,
  line: Line,
}

pub fn Condition.new() -> Condition {
  Condition {
    front: tasks.Notify.new(),
    back: tasks.Notify.new(),
    pacer: Pacer.new(),
    line: Line.new(),
  }
}

// Gives a blocked caller one look. The pacer may have it watch, but has no say in who sleeps or is
// woken.
pub fn Condition.advise(edit self, edit waiter: Waiter, edit place: Place, sight: Sight) -> Advice {
  // Nobody begins a watch behind a sleeper, who may share its thread and so never get there first.
  if @has_waiters and not waiter.is_watching() { waiter.stop_watching() }
  @pacer.plan(edit waiter, sight)
  if waiter.is_watching() { return :watch }
  if sight.available == 0 and not sight.is_closed {
    @line.join(edit place)
    return :sleep(@add_waiter(waiter.was_woken))
  }

  if not sight.is_closed and place.is_in_line() and @line.gives_way(edit place) { return :give_way }
  @line.leave(edit place)
  :go
}

// Takes a caller whose wait was cut short out of the line, and returns whether it should give way
// and ask again before its last attempt.
//
// A caller whose time runs out just as room or items come is resumed ahead of the sleepers that
// they woke. It lets those go first, or one whose timeout kept time with the other side would take
// it all. To give way when there's nothing to have could put it ahead of the next wake instead.
pub fn Condition.give_up(edit self, edit place: Place, available: Size) -> Bool {
  @line.leave(edit place)
  available > 0 and @line.gives_way(edit place)
}

// Notes that a caller is about to sleep, and returns the key for it to sleep on.
pub fn Condition.add_waiter(edit self, was_woken: Bool = false) -> tasks.Notify {
  @has_waiters = true
  if was_woken { @front } else { @back }
}

// Wakes everyone who is asleep, and costs only a test if nobody is. Waking just one wouldn't do,
// since a batch may serve many, and the one that's woken may be canceled before it takes its turn.
pub fn Condition.wake_waiters(edit self) {
  claim before wake_all_on(key) { key == old @front or wake_all_on(old @front) called }

  if not @has_waiters { return }
  @has_waiters = false
  @line.note_wake()
  wake_all_on(@front)
  wake_all_on(@back)
}

// The queue's claims name this function, since they can't ask about the calls of std/tasks.
fn wake_all_on(key: tasks.Notify) { key.wake_all() }
