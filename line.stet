// The blocked callers on one side of a queue, and what each of them should do next.
//
// **Giving way keeps the rule** that the tasks of a thread take turns, in whatever order it resumes
// them. A line can't list its waiters without allocating, and can't tell which of them share a
// thread. So it only notes the one that has waited longest, and each caller keeps its own `Waiter`.
// One that finds room or items *gives way* if the longest is ahead of it: it lets the other tasks
// on its thread run, and looks again. It's never asleep for that, and nothing is held back.
//
// The longest waiter may be on a thread that's slow to run it, and then the tasks here still need
// an order. So each gives way once, and once more for each binary digit by which its wait is
// shorter. A task that's being passed over soon has more digits than those that are served, and
// goes first.
//
// **The two conditions only save time,** as the pacer does. A thread usually resumes its tasks in
// the order that their keys were woken, and those of one key in the order that they fell asleep. So
// a caller first sleeps at the `back`, and moves to the `front` if it's woken and finds nothing
// left. Then the longest waiter usually runs first, and nobody has to give way.

import tasks
import ./condition { Condition }
import ./pacing { Pacer, Sight, Watch }

// What a blocked caller does next: make another attempt, or look again after it has spun, let the
// other tasks on its thread run, or slept on a key.
pub type Advice = go | watch | give_way | sleep(tasks.Notify)

// A wait is measured in the wakes that its side has been sent. Their count wraps around.
type Wakes = u32

// All of one caller's state, from an attempt that's blocked to its next.
pub type Waiter {
  pub watch: Watch = Watch.new(),
  since: Wakes? = none,  // when it joined the line, which it does as it first sleeps
  // How often it has given way since it last slept, which is at most once and once for each digit.
  pub readonly yields: u8 where it <= 33 = 0,
}

pub fn Waiter.new() -> Waiter { Waiter {} }

pub fn Waiter.is_in_line(self) -> Bool { @since is not none }

// A caller that's stopped can't leave the line, so `unit` lets the others tell that it has gone.
type Longest { since: Wakes, unit: tasks.UnitId }

// When the longest waiter leaves, nobody is noted until the others go back to sleep. So one serving
// may go to any of them, which is no worse than if it had stayed for its turn.
pub type Line {
  pub readonly front: Condition,
  pub readonly back: Condition,
  pacer: Pacer = Pacer.new(),
  wakes: Wakes = 0,
  longest: Longest? = none,
}

pub fn Line.new() -> Line { Line { front: Condition.new(), back: Condition.new() } }

// Answers one look. The pacer may have a caller watch, but has no say in who sleeps or is woken.
pub fn Line.advise(edit self, edit waiter: Waiter, sight: Sight) -> Advice {
  // Nobody begins a watch behind a sleeper, who may share its thread and so never get there first.
  if @has_sleepers() and not waiter.watch.is_on() { waiter.watch.stop() }
  @pacer.plan(edit waiter.watch, sight)
  if waiter.watch.is_on() { return :watch }
  if not sight.is_closed {
    if sight.available == 0 { return :sleep(@join(edit waiter)) }
    if waiter.since is some(since) and @is_outranked(@wait_since(since), waiter.yields) {
      return waiter.give_way()
    }
  }

  @remove(edit waiter)
  :go
}

// Takes a caller whose wait was cut short out of the line. It's told to go, or to give way and call
// this again.
//
// A caller whose time runs out just as room or items come is resumed ahead of the sleepers that
// they woke. It lets those go first, or one whose timeout kept time with the other side would take
// it all. So it gives way once in any case, and then as the newest of waiters would. To give way
// when there's nothing to have could put it ahead of the next wake instead.
pub fn Line.leave(edit self, edit waiter: Waiter, available: Size) -> Advice {
  @remove(edit waiter)
  if available > 0 and (waiter.yields == 0 or @is_outranked(0, waiter.yields)) {
    return waiter.give_way()
  }

  :go
}

// Wakes everyone who is asleep, and those at the front first.
pub fn Line.wake_sleepers(edit self) {
  claim before condition.wake_all_on(key) {
    key == (old @front).key or (old @front).woke_everyone()
  }

  if not @has_sleepers() { return }
  @wakes +%= 1
  @front.wake_waiters()
  @back.wake_waiters()
}

fn Line.has_sleepers(self) -> Bool { @front.has_waiters or @back.has_waiters }

// Gives a place to a caller that's about to sleep, or lets it keep the one that it has, and returns
// its key. It's only noted as the longest once it has been passed over, so a caller that's alone on
// its side costs next to nothing.
fn Line.join(edit self, edit waiter: Waiter) -> tasks.Notify {
  waiter.yields = 0
  since = waiter.since else {
    waiter.since = @wakes
    return @back.add_waiter()
  }

  most = if @longest is some(longest) { @wait_since(longest.since) } else { 0 }
  if @wait_since(since) > most { @longest = Longest { since, unit: tasks.current_unit() } }
  @front.add_waiter()
}

fn Line.remove(edit self, edit waiter: Waiter) {
  since = waiter.since else return
  waiter.since = none
  waiter.yields = 0
  if @longest is some(longest) and longest.since == since { @longest = none }
}

// Whether a caller that has waited this long, and has given way `yields` times, should do so again.
// It forgets a longest waiter that has been stopped.
fn Line.is_outranked(edit self, wait: Wakes, yields: u8) -> Bool {
  claim if result { yields <= 32 }

  longest = @longest else return false
  most = @wait_since(longest.since)
  if wait >= most or yields > wait.leading_zeros() - most.leading_zeros() { return false }
  if longest.unit.has_ended() {
    @longest = none
    return false
  }

  true
}

fn Line.wait_since(self, since: Wakes) -> Wakes { @wakes -% since }

fn Waiter.give_way(edit self) -> Advice {
  require @yields <= 32

  @yields += 1
  :give_way
}

// These say of both conditions what condition.stet's say of one.
pub spec fn Line.has_waiters(self) -> Bool { @front.has_waiters or @back.has_waiters }

pub spec fn Line.keeps_or_wakes(self, earlier: Line) -> Bool {
  @front.keeps_or_wakes(earlier.front) and @back.keeps_or_wakes(earlier.back)
}

pub spec fn Line.woke_everyone(self) -> Bool { @front.woke_everyone() and @back.woke_everyone() }
