const capacity = 1000

fn sight(available: Size, steps: u32) -> Sight {
  Sight { available, capacity, is_closed: false, steps }
}

// Returns a caller that has just been blocked, and has had its first look.
fn blocked_at(edit pacer: Pacer, steps: u32 = 0) -> Waiter {
  var waiter = Waiter.new()
  pacer.plan(edit waiter, sight(0, steps), has_standby: false)
  waiter
}

// Stands for a spin and the look that follows it, and returns whether the caller is still watching.
fn looks_again(edit pacer: Pacer, edit waiter: Waiter, seen: Sight) -> Bool {
  waiter.watched += waiter.pause
  pacer.plan(edit waiter, seen, has_standby: waiter.role is :standby)
  waiter.is_watching()
}

test "a spin counts at least its pause" {
  var waiter = Waiter { pause: each(shortest_pause, 1001, longest_pause) }
  waiter.spin()
  expect waiter.pause <= waiter.watched < waiter.pause + 8
}

test "a lead goes at its first look if an item comes by itself" {
  var pacer = Pacer.new(), lead = blocked_at(edit pacer)
  expect lead.role == :lead
  expect not looks_again(edit pacer, edit lead, sight(1, 1))
  expect blocked_at(edit pacer, 1).role == :lead
}

test "a lead waits out a burst, and looks again about when it should end" {
  start: u32 = each(0, 0xffff_fff0)  // The count of steps may wrap.
  var pacer = Pacer.new(), lead = blocked_at(edit pacer, start)
  expect looks_again(edit pacer, edit lead, sight(40, start +% 40))
  expect lead.pause == 12_500
  expect not looks_again(edit pacer, edit lead, sight(capacity, start +% capacity))
}

test "a side learns how long a burst takes, and then looks about once in each" {
  item_time = each(8, 25)
  var pacer = Pacer.new(), steps: u32 = 0, looks = 0, time = 0
  for _ in 0..100 {
    var lead = blocked_at(edit pacer, steps), elapsed = 0
    loop {
      elapsed += lead.pause
      looks += 1
      items = min(elapsed / item_time, capacity)
      if not looks_again(edit pacer, edit lead, sight(items, steps + u32(items))) { break }
    }

    expect elapsed >= capacity * item_time
    time += elapsed
    steps += capacity
  }

  expect looks < 200 and time < 110 * capacity * item_time
}

test "a lead goes soon after a burst stops short" {
  var pacer = Pacer.new(), lead = blocked_at(edit pacer)
  expect looks_again(edit pacer, edit lead, sight(40, 40))
  expect looks_again(edit pacer, edit lead, sight(41, 41)) and lead.pause == shortest_pause
  expect not looks_again(edit pacer, edit lead, sight(41, 41))
}

test "a close, a cancel or the longest watch ends a watch even in a burst" {
  var pacer = Pacer.new(), lead = blocked_at(edit pacer), seen = sight(40, 40)
  match each(0..3) {
    0 => seen.is_closed = true
    1 => lead.stop_watching()
    else => lead.watched = longest_watch
  }

  expect not looks_again(edit pacer, edit lead, seen)
}

test "a side whose watches are wasted seldom makes one, until one pays" {
  var pacer = Pacer.new(), watched = 0
  for _ in 0..10_000 {
    var waiter = blocked_at(edit pacer)
    while waiter.is_watching() { _ = looks_again(edit pacer, edit waiter, sight(0, 0)) }
    watched += waiter.watched
  }

  expect watched / 10_000 < 60

  var lead = blocked_at(edit pacer)
  while not lead.is_watching() { lead = blocked_at(edit pacer) }
  expect not looks_again(edit pacer, edit lead, sight(1, 1))
  expect pacer.misses == 0 and blocked_at(edit pacer, 1).is_watching()
}

fn new_standby(edit pacer: Pacer) -> Waiter {
  _ = blocked_at(edit pacer)
  standby = blocked_at(edit pacer)
  expect standby.role == :standby
  standby
}

// Returns how long a standby watches, if it finds `steps` more steps at each look.
fn time_on_standby(steps: u32, is_caught_up: Bool) -> Int {
  var pacer = Pacer.new(), standby = new_standby(edit pacer), time = 0
  loop {
    time += standby.pause
    if is_caught_up { pacer.blocks +%= 1 }
    if not looks_again(edit pacer, edit standby, sight(1, standby.seen_steps + steps)) { break }
  }

  time
}

test "a standby leaves at its first look if traffic is slow" {
  expect time_on_standby(each(0, 5), each(false, true)) == longest_pause
}

test "a standby joins in if its side is falling behind" {
  expect time_on_standby(20, is_caught_up: false) == longest_lag
}

test "a standby stays for the longest watch if it couldn't help" {
  (steps, is_caught_up) = each((u32(20), true), (u32(1000), false))
  expect longest_watch <= time_on_standby(steps, is_caught_up) < longest_watch + longest_pause
}

test "a third caller doesn't watch, and once it's woken it goes even in a burst" {
  var pacer = Pacer { heat: 2 }, third = Waiter.new()
  _ = new_standby(edit pacer)
  pacer.plan(edit third, sight(0, 0), has_standby: true)
  expect not third.is_watching()
  expect not looks_again(edit pacer, edit third, sight(40, 40))
}
