// One scanner and two stitchers take a tray of two slides through one queue.

import boundedqueue { Queue, Slide }
import cores
import tasks

const slides = 2

locked port Tiles = Queue<Int>

fn scan_tray() {
  for slide in 1..=slides {
    if not scan(slide) {
      _ = Tiles.abort()  // This stops the stitchers.
      return
    }

    Console.print("slide {slide}: {Tiles.ledger().placed} tiles placed")
    if slide < slides and not boundedqueue.reopen(Tiles) { return }
  }
}

// Returns true once all of the slide's tiles are placed.
fn scan(slide: Slide) -> Bool {
  for tile in 0..500 * slide {
    if boundedqueue.push(Tiles, tile, timeout: 10s, slide: slide) != :done { return false }
  }

  Tiles.sign_off_slide(slide) and boundedqueue.wait_for_placement(Tiles, timeout: 10s) == :done
}

fn stitch_tray() {
  var tiles = [0; 8]
  for slide in 1..=slides {
    if not wait_for_slide(slide) { return }
    loop {
      moved = boundedqueue.pop_some(Tiles, edit tiles, slide: slide)
      if moved.outcome != :done { break }

      // A real stitcher would place `tiles[..moved.count]` here.
      if not Tiles.report_placed(moved.count) { panic("a tile was reported twice") }
    }
  }
}

// The queue turns away a caller that's early, so it has to poll. Returns false if it should stop.
fn wait_for_slide(slide: Slide) -> Bool {
  while Tiles.current_slide() < slide {
    if boundedqueue.wait_for_placement(Tiles, timeout: 0s) == :aborted { return false }
    if tasks.sleep(1ms) != :woke { return false }
  }

  true
}

fn main() {
  with Tiles = Queue<Int>.new(16, blank: 0, producers: 1) {
    cores.each(3, thread => if thread == 0 { scan_tray() } else { stitch_tray() })
  }
}
