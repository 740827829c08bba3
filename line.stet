// Keeps the turns of one side's waiters, in whatever order a thread resumes them.
//
// A line can't list its waiters without allocating, and can't tell which of them share a thread. So
// it only notes the one that has waited longest, and each caller keeps its own `Place`. A waiter
// that finds room or items *gives way* if that one is ahead of it: it lets the other tasks on its
// thread run, and looks again. It's never asleep for that, and nothing is held back.
//
// The longest waiter may be on a thread that's slow to run it, and then the tasks here still need
// an order. So each gives way once, and once more for each binary digit by which its wait is
// shorter. A task that's being passed over soon has more digits than those that are served, and
// goes first.

import tasks

// A wait is measured in the wakes that its side has been sent. Their count wraps around.
type Wakes = u32

// `since` is none until a caller sleeps, and again once it leaves the line. `yields` is how often
// it has given way since it last slept, which is at most once and once for each digit.
pub type Place { since: Wakes? = none, pub readonly yields: u8 where it <= 33 = 0 }

pub fn Place.new() -> Place { Place {} }

pub fn Place.is_in_line(self) -> Bool { @since is not none }

// A caller that's stopped can't leave the line, so `unit` lets the others tell that it has gone.
type Longest { since: Wakes, unit: tasks.UnitId }

// When the longest waiter leaves, nobody is noted until the others go back to sleep. So one serving
// may go to any of them, which is no worse than if it had stayed for its turn.
pub type Line { wakes: Wakes = 0, longest: Longest? = none }

pub fn Line.new() -> Line { Line {} }

pub fn Line.note_wake(edit self) { @wakes +%= 1 }

// Gives a place to a caller that's about to sleep, or lets it keep the one that it has. It's only
// noted once it has been passed over, so a caller that's alone on its side costs next to nothing.
pub fn Line.join(edit self, edit place: Place) {
  since = place.since else @wakes
  place = Place { since }
  most = if @longest is some(longest) { @wait_since(longest.since) } else { 0 }
  if @wait_since(since) > most { @longest = Longest { since, unit: tasks.current_unit() } }
}

pub fn Line.leave(edit self, edit place: Place) {
  since = place.since else return
  place = Place {}
  if @longest is some(longest) and longest.since == since { @longest = none }
}

// Returns whether a caller should give way, and counts it if so. One that isn't in line is behind
// all who are, and always gives way once.
pub fn Line.gives_way(edit self, edit place: Place) -> Bool {
  if place.is_in_line() or place.yields > 0 {
    longest = @longest else return false
    (own, most) = (@wait_since(place.since else @wakes), @wait_since(longest.since))
    if own >= most or place.yields > own.leading_zeros() - most.leading_zeros() { return false }
    if longest.unit.has_ended() {
      @longest = none
      return false
    }
  }

  place.yields += 1
  true
}

fn Line.wait_since(self, since: Wakes) -> Wakes { @wakes -% since }
