const capacity = 1000

fn sight(available: Size, steps: u32) -> Sight {
  Sight { available, capacity, is_closed: false, steps }
}

// Returns a caller that has just been blocked, and has had its first look.
fn blocked_at(edit pacer: Pacer, steps: u32 = 0) -> Watch {
  var watch = Watch.new()
  pacer.plan(edit watch, sight(0, steps))
  watch
}

// Stands for a spin and the look that follows it, and returns whether the caller is still watching.
fn looks_again(edit pacer: Pacer, edit watch: Watch, seen: Sight) -> Bool {
  watch.watched += watch.pause
  pacer.plan(edit watch, seen)
  watch.is_on()
}

test "a spin counts at least its pause" {
  var watch = Watch { pause: each(shortest_pause, 1001, longest_pause) }
  watch.spin()
  expect watch.pause <= watch.watched < watch.pause + 8
}

test "a watcher goes at its first look if an item comes by itself" {
  var pacer = Pacer.new(), watch = blocked_at(edit pacer)
  expect watch.is_on()
  expect not looks_again(edit pacer, edit watch, sight(1, 1))
  expect blocked_at(edit pacer, 1).is_on()
}

test "a watcher waits out a burst, and looks again about when it should end" {
  start: u32 = each(0, 0xffff_fff0)  // The count of steps may wrap.
  var pacer = Pacer.new(), watch = blocked_at(edit pacer, start)
  expect looks_again(edit pacer, edit watch, sight(40, start +% 40))
  expect watch.pause == 12_500
  expect not looks_again(edit pacer, edit watch, sight(capacity, start +% capacity))
}

test "a side learns how long a burst takes, and then looks about once in each" {
  item_time = each(8, 25)
  var pacer = Pacer.new(), steps: u32 = 0, looks = 0, time = 0
  for _ in 0..100 {
    var watch = blocked_at(edit pacer, steps), elapsed = 0
    loop {
      elapsed += watch.pause
      looks += 1
      items = min(elapsed / item_time, capacity)
      if not looks_again(edit pacer, edit watch, sight(items, steps + u32(items))) { break }
    }

    expect elapsed >= capacity * item_time
    time += elapsed
    steps += capacity
  }

  expect looks < 200 and time < 110 * capacity * item_time
}

test "a watcher goes soon after a burst stops short" {
  var pacer = Pacer.new(), watch = blocked_at(edit pacer)
  expect looks_again(edit pacer, edit watch, sight(40, 40))
  expect looks_again(edit pacer, edit watch, sight(41, 41)) and watch.pause == shortest_pause
  expect not looks_again(edit pacer, edit watch, sight(41, 41))
}

test "a close, a cancel or the longest watch ends a watch even in a burst" {
  var pacer = Pacer.new(), watch = blocked_at(edit pacer), seen = sight(40, 40)
  match each(0..3) {
    0 => seen.is_closed = true
    1 => watch.stop()
    else => watch.watched = longest_watch
  }

  expect not looks_again(edit pacer, edit watch, seen)
}

type Stride = u32 where it <= 500
type Available = Size where it < capacity

// Returns the nanoseconds that a caller spins for, if it sees these changes over and over. Each is
// the steps that were taken since its last look, and what's available after them.
fn length_of_watch(changes: [(Stride, Available)]) -> Int {
  var pacer = Pacer.new(), watch = blocked_at(edit pacer), steps: u32 = 0, looks = 0, time = 0
  while watch.is_on() {
    time += watch.pause
    watch.spin()
    (stride, available) = changes[looks % changes.size]
    steps += stride
    looks += 1
    pacer.plan(edit watch, sight(available, steps))
  }

  time
}

// These two give the owner's limit as a number, so that they fail if `longest_watch` moves.
test "a watcher sits out an endless burst for about half a millisecond" {
  expect 500_000 <= length_of_watch([(500, 40)]) <= 530_000
}

test "no traffic keeps a caller spinning for longer" (changes: [(Stride, Available); 3]) {
  expect length_of_watch(changes) <= 530_000
}

test "a side whose watches are wasted seldom makes one, until one pays" {
  var pacer = Pacer.new(), watched = 0
  for _ in 0..10_000 {
    var watch = blocked_at(edit pacer)
    while watch.is_on() { _ = looks_again(edit pacer, edit watch, sight(0, 0)) }
    watched += watch.watched
  }

  expect watched / 10_000 < 60

  var watch = blocked_at(edit pacer)
  while not watch.is_on() { watch = blocked_at(edit pacer) }
  expect not looks_again(edit pacer, edit watch, sight(1, 1))
  expect pacer.misses == 0 and blocked_at(edit pacer, 1).is_on()
}

test "a watcher that never looks again doesn't keep others from watching" {
  var pacer = Pacer.new()
  for _ in 0..3 { expect blocked_at(edit pacer).is_on() }
}

test "in a burst, a caller that was woken goes, and any other watches" {
  was_woken = each(false, true)
  var pacer = Pacer { heat: 2 }
  var watch = Watch { role: if was_woken { :off_duty } else { :blocked } }
  pacer.plan(edit watch, sight(40, 40))
  expect watch.is_on() != was_woken
}
