// Measures how long tasks wait for their turns, in servings. This isn't a .tests file, since the
// scripts in test/ use it too.

pub locked port Turns = TurnLog { begin_serving, note_end, note_end_in, count_ends, longest_wait }

// Servings count from 1. `ends` has a task and a serving for each time that one of that task's
// waits ended, by a move or by a timeout.
pub type TurnLog { task_count: Size, serving: Int = 0, ends: Set<(Int, Int)> = Set() }

pub fn TurnLog.new(task_count: Size) -> TurnLog { TurnLog { task_count } }

fn TurnLog.begin_serving(edit self) { @serving += 1 }

fn TurnLog.note_end(edit self, task: Int) { @note_end_in(task, @serving) }

fn TurnLog.note_end_in(edit self, task: Int, serving: Int) { @ends.add((task, serving)) }

fn TurnLog.count_ends(self) -> Size { @ends.size }

// Returns the most servings in a row that any task has waited through, and moved nothing in.
fn TurnLog.longest_wait(self) -> Int {
  var longest = 0
  for task in 0..@task_count {
    var wait = 0
    for serving in 1..=@serving {
      wait = if @ends.has((task, serving)) { 0 } else { wait + 1 }
      longest = max(longest, wait)
    }
  }

  longest
}

test "a wait counts at the start, in the middle or at the end" {
  var log = TurnLog.new(2)
  missed = each([1, 2, 3], [2, 3, 4], [3, 4, 5])
  for serving in 1..=5 {
    log.begin_serving()
    log.note_end(0)
    if not missed.has(serving) { log.note_end(1) }
  }

  expect log.longest_wait() == 3
}
