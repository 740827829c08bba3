// Runs the scanners and the stitchers, each on a thread of its own, with one queue between them.

import boundedqueue { Moved, Queue, Total }
import cli
import cores
import ./slide { Tally, Tile, blank_tile }

// A program can have 256 threads, and each side may use half of them.
type Threads = Int where 1 <= it <= 128
type Count = u32 where it >= 1

// Scans a simulated microscope slide, and stitches its tiles on other threads.
pub data Setup {
  rows: Count = 2000,          // rows of tiles on the slide
  columns: Count = 2000,       // tiles in each row
  scanners: Threads = 1,       // threads that produce tiles
  stitchers: Threads = 3,      // threads that place them
  capacity: Count = 4096,      // tiles that the queue holds
  batch: Count = 256,          // tiles that a thread moves at a time
  effort: u32 = 100,           // rounds of work to stitch a tile
  abort_after: Total? = none,  // abort the scan once at least this many tiles are placed
}

pub Setup is cli.Cli

pub data Report {
  scanned: Tally = Tally {},  // tiles that the queue accepted
  stitched: Tally = Tally {},
  reclaimed: Tally? = none,  // none unless the scan was aborted
  out_of_order: Int = 0,  // tiles that reached a stitcher after a later one from the same scanner
  mosaic: u64 = 0,  // a digest of the stitchers' work, which only the slide and the effort change
  holdups: Int = 0,  // times that a scanner had to wait for room
}

pub fn Report.is_intact(self) -> Bool {
  var received = @stitched
  if @reclaimed is some(reclaimed) { received.merge(reclaimed) }
  received == @scanned and @out_of_order == 0
}

locked port Tiles = Queue<Tile>
locked port Results = Collector { finish_scanner, finish_stitcher, finish_reclaiming, report }

pub fn run(setup: Setup) -> Report {
  with Tiles = Queue<Tile>.new(setup.capacity, blank_tile, producers: setup.scanners),
      Results = Collector {} {
    cores.each(setup.scanners + setup.stitchers, thread => {
      if thread < setup.scanners { scan(setup, u8(thread)) } else { stitch(setup) }
    })

    Results.report()
  }
}

// Scans this scanner's share of the slide, and stays until it's placed or the scan is aborted.
fn scan(setup: Setup, scanner: u8) {
  var scanned = Tally {}, holdups = 0
  send_rows(setup, scanner, edit scanned, edit holdups)
  Tiles.sign_off()
  if boundedqueue.wait_for_placement(Tiles) is not :done | :aborted {
    panic("nothing cancels a scan")
  }

  Results.finish_scanner(scanned, holdups)
}

// Sends this scanner's share of the rows as fast as the queue lets it, and stops at an abort.
fn send_rows(setup: Setup, scanner: u8, edit scanned: Tally, edit holdups: Int) {
  var batch = List.filled(setup.batch, blank_tile), size = 0
  for row in Int(scanner)..Int(setup.rows) by setup.scanners {
    for column in 0..setup.columns {
      batch[size] = Tile { row: u32(row), column, scanner }
      size += 1
      if size == batch.size {
        if not send(batch, edit scanned, edit holdups) { return }
        size = 0
      }
    }
  }

  _ = send(batch[..size], edit scanned, edit holdups)
}

// Tries without waiting first, so that it can count the times when the stitchers hold it up.
// Returns false if the scan is aborted.
fn send(batch: [Tile], edit scanned: Tally, edit holdups: Int) -> Bool {
  var moved = boundedqueue.push_batch(Tiles, batch, timeout: 0s)
  if moved.outcome == :timed_out {
    holdups += 1
    rest = boundedqueue.push_batch(Tiles, batch[moved.count..])
    moved = Moved { count: moved.count + rest.count, outcome: rest.outcome }
  }

  if moved.outcome is not :done | :aborted {
    panic("nothing closes or cancels a scan before its scanners end")
  }

  for tile in batch[..moved.count] { scanned.add(tile) }
  moved.outcome == :done
}

// Places tiles until the queue is closed and empty, or aborted.
fn stitch(setup: Setup) {
  var stitched = Tally {}, mosaic: u64 = 0
  var batch = List.filled(setup.batch, blank_tile), order = OrderCheck.new(setup.scanners)
  loop {
    if setup.abort_after is some(enough) and Tiles.ledger().placed >= enough and Tiles.abort() {
      Results.finish_reclaiming(reclaim_all(edit batch, edit order))
    }

    moved = boundedqueue.pop_some(Tiles, edit batch)
    if moved.outcome != :done { break }

    for tile in batch[..moved.count] {
      order.note(tile)
      stitched.add(tile)
      mosaic +%= tile.align(setup.effort)
    }

    if not Tiles.report_placed(moved.count) { panic("a stitcher only reports tiles in its hand") }
  }

  Results.finish_stitcher(stitched, order.late_tiles, mosaic)
}

// Empties an aborted queue. A real stitcher would give the tiles' slots back to their pool.
fn reclaim_all(edit batch: [Tile], edit order: OrderCheck) -> Tally {
  var reclaimed = Tally {}
  loop {
    count = boundedqueue.reclaim(Tiles, edit batch)
    if count == 0 { return reclaimed }

    for tile in batch[..count] {
      order.note(tile)
      reclaimed.add(tile)
    }
  }
}

// Counts the tiles that reach one stitcher after a later one from the same scanner.
type OrderCheck { latest_by_scanner: List<Tile?>, late_tiles: Int = 0 }

fn OrderCheck.new(scanners: Threads) -> OrderCheck {
  OrderCheck { latest_by_scanner: List<Tile?>.filled(scanners, none) }
}

fn OrderCheck.note(edit self, tile: Tile) {
  edit latest = @latest_by_scanner[tile.scanner]
  if latest is some(earlier) and not tile.is_scanned_after(earlier) { @late_tiles += 1 }
  latest = tile
}

// Adds up the threads' results as each one ends.
type Collector { total: Report = Report {} }

fn Collector.finish_scanner(edit self, scanned: Tally, holdups: Int) {
  @total.scanned.merge(scanned)
  @total.holdups += holdups
}

fn Collector.finish_stitcher(edit self, stitched: Tally, out_of_order: Int, mosaic: u64) {
  @total.stitched.merge(stitched)
  @total.out_of_order += out_of_order
  @total.mosaic +%= mosaic
}

// Only the stitcher whose abort was accepted calls this.
fn Collector.finish_reclaiming(edit self, reclaimed: Tally) { @total.reclaimed = reclaimed }

fn Collector.report(self) -> Report { @total }
