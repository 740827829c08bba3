// How a caller keeps its calls to the slide that it's working on.
import boundedqueue { reopen }
import tasks
import ./helpers { Numbers, after, queue_of }

// A tile's number is that of its slide.
fn scan_two_slides() {
  for slide in 1..=2 {
    expect boundedqueue.push(Numbers, slide) == :done
    Numbers.sign_off()
    expect boundedqueue.wait_for_placement(Numbers) == :done
    _ = reopen(Numbers, producers: 2)
  }
}

// Returns the tiles that one slide gives out before it closes.
fn stitch() -> List<Int> {
  var tiles = List<Int>()
  while boundedqueue.pop(Numbers) is :ok(tile) {
    tiles.push(tile)
    expect Numbers.report_placed(1)
  }

  tiles
}

test "a scanner that's ahead of another puts no tile in the wrong slide"
    with Numbers = queue_of(4, producers: 2) {
  _ = tasks.all(
    () => { expect stitch() == [1, 1] },
    scan_two_slides,
    () => after(20ms, scan_two_slides),
  )
}
