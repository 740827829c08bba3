// Decides whether a blocked caller *watches* the queue for a while before it sleeps, and how often
// it looks. A bad choice here only costs time.
//
// A step under the lock takes several times as long when cores compete for it, and a sleep and its
// wake take as long as hundreds of steps. So a watcher stays awake, and stays out of the way while
// the other side has a *burst*, in which it takes steps about as fast as the lock allows. Under a
// heavy load the sides then take turns, and each fills or drains the whole queue undisturbed.
// Without watching, bench/scans.stet takes about half as long again.
//
// Each caller watches only for itself, and nobody waits on a watcher. Any number may watch at once,
// since one that slept instead would have to be woken at the very next turn.
//
// Times are rough nanoseconds, which `Watch.spin` counts out. To read the clock, this package
// would need another grant from each of its users.

must only panic explicitly

const shortest_pause = 500      // Each look takes the lock from a caller that has work to do.
const longest_pause = 30_000    // This is about how long a wake takes to arrive.
const burst_gap = 250           // the longest average time between the steps of a burst
const burst_steps = 5           // the fewest steps that are taken for a burst
const longest_silence = 20_000  // A watcher sleeps if the queue stands still for this long.
const most_misses = 13

// A watcher holds up the other tasks on its thread, so it stops once its pauses add up to this. Its
// looks take time on top of that.
const longest_watch = 500_000

type Pause = Int where shortest_pause <= it <= longest_pause

// What a caller sees at a look. `available` is the room for a producer, or the items for a
// consumer. `steps` counts the steps of both sides that moved items, and wraps around.
pub data Sight { available: Size, capacity: Size, is_closed: Bool, steps: u32 }
  where available <= capacity

// A caller is `blocked` until its first look. Once it's `off_duty`, as any that sleeps is, it goes
// if it can, and otherwise sleeps.
pub type Role = blocked | watching | off_duty

// Whether one caller is watching, and what it has seen so far.
pub type Watch {
  pub readonly role: Role = :blocked,
  pause: Pause = shortest_pause,  // before its next look
  watched: Size = 0,              // all of its pauses so far, up to the longest watch
  last_moved: Size = 0,           // what `watched` was when it last saw that a step had been taken
  seen_available: Size = 0,
  seen_steps: u32 = 0,
  pub readonly must_stop: Bool = false,
}

pub fn Watch.new() -> Watch { Watch {} }

pub fn Watch.is_on(self) -> Bool { @role is :watching }

// Has the next look end the watch.
pub fn Watch.stop(edit self) { @must_stop = true }

// Passes the time until the next look, without touching any memory that cores share.
pub fn Watch.spin(edit self) {
  // Stet has no instruction for this. Each square root has to wait for the last, which takes about
  // 8 ns and leaves the rest of the core to its other hardware thread.
  var elapsed = 0.0
  for _ in 0..@pause.ceil_div(8) { elapsed = (elapsed * elapsed).sqrt() + 8.0 }

  // If this added `@pause`, the compiler would drop the loop.
  @watched = min(@watched + elapsed.to_int_clamped(0, longest_pause), longest_watch)
}

// What one side of a queue has learned from its watchers. Its fields are narrow so that a look
// touches few cache lines while it holds the lock.
pub type Pacer {
  // A look that finds a burst sets this to 2, and any other lowers it. So a burst survives one
  // stumble, such as the one that a look itself causes.
  heat: u8 where it <= 2 = 0,
  // Watching is wasted if traffic is light, or if the other side needs this thread or its core. So
  // each miss in a row doubles the number of blocked calls that don't try it.
  misses: u8 where it <= most_misses = 0,
  skips: u32 = 0,
  // How long a burst takes for a thousand items. A measurement is often too slow, since it includes
  // a change of turns, so this falls to a faster one at once, and only creeps up.
  time_per_thousand: u32 where it <= 1000 * longest_pause = 1000 * burst_gap,
}

pub fn Pacer.new() -> Pacer { Pacer {} }

// Gives a caller its role until its next look, and its pause if that's to watch.
pub fn Pacer.plan(edit self, edit watch: Watch, sight: Sight) {
  if sight.steps != watch.seen_steps { watch.last_moved = watch.watched }
  pause: Pause? = if sight.is_closed or watch.must_stop or watch.watched >= longest_watch {
    none
  } else {
    match watch.role {
      // A sleeper that's woken gets to make an attempt even in a burst, so that it isn't starved.
      :off_duty if sight.available > 0 => none
      :blocked | :off_duty => @first_pause(sight)
      :watching => @next_pause(watch, sight)
    }
  }

  if pause is some(time) {
    watch.role = :watching
    watch.pause = time
    watch.seen_available = sight.available
    watch.seen_steps = sight.steps
  } else {
    watch = Watch { role: :off_duty }
  }
}

fn Pacer.first_pause(edit self, sight: Sight) -> Pause? {
  if sight.available == sight.capacity or (sight.available > 0 and @heat == 0) { return none }
  if @skips > 0 {
    @skips -= 1
    return none
  }

  if @heat > 0 { @time_to_end_of_burst(sight) } else { shortest_pause }
}

fn Pacer.next_pause(edit self, watch: Watch, sight: Sight) -> Pause? {
  if watch.steps_since_look(sight) > 0 { @misses = 0 }
  if sight.available == sight.capacity {
    // If it saw none of the burst, it came late, and there's no telling by how much.
    if watch.seen_available == 0 { @time_per_thousand -= @time_per_thousand / 16 }
    return none
  }

  is_burst = watch.sees_burst(sight)
  @heat = if is_burst { 2 } else { @heat.saturating_sub(1) }
  if sight.available == 0 {
    silence = watch.watched - watch.last_moved
    if silence < longest_silence { return max(shortest_pause, silence / 4) }
    @note_miss()
    return none
  }

  if not is_burst {
    return if @heat > 0 { shortest_pause } else { none }
  }

  gain = sight.available - watch.seen_available
  if gain <= 0 { return longest_pause }  // Another caller on this side is having the turn.
  @time_per_thousand = u32(min(1000 * watch.pause / gain, Int(@time_per_thousand) * 9 / 8 + 1))
  @time_to_end_of_burst(sight)
}

fn Pacer.note_miss(edit self) {
  @misses = min(@misses + 1, most_misses)
  @skips = (1 << @misses) / 8
}

fn Watch.steps_since_look(self, sight: Sight) -> Int { sight.steps -% @seen_steps }

fn Watch.sees_burst(self, sight: Sight) -> Bool {
  steps = @steps_since_look(sight)
  steps >= burst_steps and steps * burst_gap >= @pause
}

// Estimates when a burst will have filled or drained the queue. It aims a little late, since a look
// that comes early slows the burst, and has to be repeated.
fn Pacer.time_to_end_of_burst(self, sight: Sight) -> Pause {
  left = sight.capacity - sight.available
  Int(min(i128(left) * @time_per_thousand / 1000 + shortest_pause, longest_pause))
}
