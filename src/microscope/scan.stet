// Runs the scanners and the stitchers, each on a thread of its own, with one queue between them.

import boundedqueue { Queue }
import cli
import cores
import ./slide { Tally, Tile, blank_tile }

// A program can have 256 threads, and each side may use half of them.
type Threads = Int where 1 <= it <= 128
type Count = u32 where it >= 1

// Scans a simulated microscope slide, and stitches its tiles on other threads.
pub data Setup {
  rows: Count = 2000,      // rows of tiles on the slide
  columns: Count = 2000,   // tiles in each row
  scanners: Threads = 1,   // threads that produce tiles
  stitchers: Threads = 3,  // threads that place them
  capacity: Count = 4096,  // tiles that the queue holds
  batch: Count = 256,      // tiles that a thread moves at a time
  effort: u32 = 100,       // rounds of work to stitch a tile
}

pub Setup is cli.Cli

pub data Report {
  scanned: Tally = Tally {},
  stitched: Tally = Tally {},
  out_of_order: Int = 0,  // tiles that reached a stitcher after a later one from the same scanner
  mosaic: u64 = 0,  // a digest of the stitchers' work, which only the slide and the effort change
  holdups: Int = 0,  // times that a scanner had to wait for room
}

pub fn Report.is_intact(self) -> Bool { @stitched == @scanned and @out_of_order == 0 }

locked port Tiles = Queue<Tile>
locked port Results = Collector { finish_scanner, finish_stitcher, report }

pub fn run(setup: Setup) -> Report {
  with Tiles = Queue<Tile>.new(setup.capacity, blank_tile, producers: setup.scanners),
      Results = Collector {} {
    cores.each(setup.scanners + setup.stitchers, thread => {
      if thread < setup.scanners { scan(setup, u8(thread)) } else { stitch(setup) }
    })

    Results.report()
  }
}

// Scans this scanner's share of the rows, as fast as the queue lets it, and stays until they're
// placed.
fn scan(setup: Setup, scanner: u8) {
  var scanned = Tally {}, holdups = 0
  var batch = List.filled(setup.batch, blank_tile), size = 0
  for row in Int(scanner)..Int(setup.rows) by setup.scanners {
    for column in 0..setup.columns {
      batch[size] = Tile { row: u32(row), column, scanner }
      scanned.add(batch[size])
      size += 1
      if size == batch.size {
        send(batch, edit holdups)
        size = 0
      }
    }
  }

  send(batch[..size], edit holdups)
  Tiles.sign_off()
  if boundedqueue.wait_for_placement(Tiles) != :done { panic("nothing cancels a scan") }
  Results.finish_scanner(scanned, holdups)
}

// Tries without waiting first, so that it can count the times when the stitchers hold it up.
fn send(batch: [Tile], edit holdups: Int) {
  at_once = boundedqueue.push_batch(Tiles, batch, timeout: 0s)
  if at_once.outcome == :done { return }

  holdups += 1
  rest = boundedqueue.push_batch(Tiles, batch[at_once.count..])
  if rest.outcome != :done {
    panic("nothing closes or cancels a scan before its scanners end")
  }
}

// Places tiles until the queue is closed and empty.
fn stitch(setup: Setup) {
  var stitched = Tally {}, out_of_order = 0, mosaic: u64 = 0
  var batch = List.filled(setup.batch, blank_tile)
  var latest_by_scanner = List<Tile?>.filled(setup.scanners, none)
  loop {
    moved = boundedqueue.pop_some(Tiles, edit batch)
    if moved.outcome != :done { break }

    for tile in batch[..moved.count] {
      edit latest = latest_by_scanner[tile.scanner]
      if latest is some(earlier) and not tile.is_scanned_after(earlier) { out_of_order += 1 }
      latest = tile
      stitched.add(tile)
      mosaic +%= tile.align(setup.effort)
    }

    if not Tiles.report_placed(moved.count) { panic("a stitcher only reports tiles in its hand") }
  }

  Results.finish_stitcher(stitched, out_of_order, mosaic)
}

// Adds up the threads' results as each one ends.
type Collector { total: Report = Report {} }

fn Collector.finish_scanner(edit self, scanned: Tally, holdups: Int) {
  @total.scanned.merge(scanned)
  @total.holdups += holdups
}

fn Collector.finish_stitcher(edit self, stitched: Tally, out_of_order: Int, mosaic: u64) {
  @total.stitched.merge(stitched)
  @total.out_of_order += out_of_order
  @total.mosaic +%= mosaic
}

fn Collector.report(self) -> Report { @total }
