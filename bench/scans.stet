// Times whole-slide scans through one queue, as an ordinary caller would make them. With no options
// it runs nine: three sets of threads, each with three sizes of batch.

import boundedqueue { Moved, Queue }
import cli
import cores

type Threads = Int where 1 <= it <= 128
type Count = u32 where it >= 1

// Times the queue on simulated slide scans, and exits with 1 if a tile is lost or out of order.
data Options {
  scanners: Threads? = none,    // threads that push tiles, in place of 1, 4 and 2
  stitchers: Threads? = none,   // threads that pop them, in place of 3, 4 and 32
  batch: Count? = none,         // tiles that a call moves, in place of 1, 16 and 256
  tiles: u32 = 4_000_000,       // tiles in each scan
  capacity: Count = 1024,       // tiles that the queue holds
  effort: u32 = 1,              // rounds of work to stitch a tile
  whole_batches: Bool = false,  // pop with pop_batch, and not with pop_some
}

Options is cli.Cli

data Scan { scanners: Threads, stitchers: Threads, batch: Count }

// Sixteen bytes. `number` counts the tiles of one scanner.
data Tile { number: u32, scanner: u32, pixels: u64 }

const blank = Tile { number: 0, scanner: 0, pixels: 0 }
const timeout = 5s

locked port Tiles = Queue<Tile>
locked port Auditor = Audit { finish_scanner, finish_stitcher, is_balanced }

fn main() -> u8 {
  options = cli.read<Options>("scans") catch e { return cli.report(e) }
  var total = 0s
  for scan in scans_for(options) {
    start = Clock.monotonic()
    is_intact = run(scan, options)
    elapsed = Clock.monotonic() - start
    total += elapsed
    name = "{scan.scanners} to {scan.stitchers}, by {scan.batch}"
    Console.print("{name.pad_end(18)} {elapsed.float_seconds().to_fixed(3)} s")
    if not is_intact {
      Log.line("tiles were lost, repeated or out of order")
      return 1
    }
  }

  Console.print("{"in all".pad_end(18)} {total.float_seconds().to_fixed(3)} s")
  Console.print("every tile arrived once, and in order")
  0
}

fn scans_for(options: Options) -> List<Scan> {
  usual: List<(Threads, Threads)> = [(1, 3), (4, 4), (2, 32)]
  batches: List<Count> = [1, 16, 256]
  var scans = List<Scan>()
  for (scanners, stitchers) in usual {
    for batch in batches {
      scans.push_unique(Scan {
        scanners: options.scanners else scanners,
        stitchers: options.stitchers else stitchers,
        batch: options.batch else batch,
      })
    }
  }

  scans
}

// Returns whether every tile arrived once and in order.
fn run(scan: Scan, options: Options) -> Bool {
  with Tiles = Queue<Tile>.new(options.capacity, blank),
      Auditor = Audit { scanners_left: scan.scanners } {
    cores.each(scan.scanners + scan.stitchers, thread => {
      if thread < scan.scanners { send(scan, options, thread) } else { stitch(scan, options) }
    })

    Auditor.is_balanced()
  }
}

fn send(scan: Scan, options: Options, scanner: Int) {
  share = (Int(options.tiles) + scanner) / scan.scanners
  var batch = List.filled(scan.batch, blank), sent = Tally {}
  while sent.count < share {
    size = min(batch.size, share - sent.count)
    for edit tile in batch[..size] {
      pixels = mix((u64(scanner) << 32) | u64(sent.count))
      tile = Tile { number: u32(sent.count), scanner: u32(scanner), pixels }
      sent.add(tile)
    }

    outcome = if scan.batch == 1 {
      boundedqueue.push(Tiles, batch[0], timeout)
    } else {
      boundedqueue.push_batch(Tiles, batch[..size], timeout).outcome
    }

    if outcome != :done { panic("a scanner gave up: {outcome}") }
  }

  if Auditor.finish_scanner(sent) { Tiles.close() }
}

fn stitch(scan: Scan, options: Options) {
  var batch = List.filled(scan.batch, blank), placed = Tally {}, mosaic: u64 = 0
  var next_by_scanner = List.filled(scan.scanners, 0), is_in_order = true
  loop {
    moved = receive(edit batch, options.whole_batches)
    for tile in batch[..moved.count] {
      if tile.number < next_by_scanner[tile.scanner] { is_in_order = false }
      next_by_scanner[tile.scanner] = Int(tile.number) + 1
      placed.add(tile)
      for _ in 0..options.effort { mosaic = mix(mosaic ^ tile.pixels) }
    }

    // A stitcher that times out only had nothing to do.
    if moved.outcome is :closed | :canceled { break }
  }

  Auditor.finish_stitcher(placed, mosaic, is_in_order)
}

fn receive(edit batch: [Tile], whole_batches: Bool) -> Moved {
  if batch.size > 1 {
    if whole_batches { return boundedqueue.pop_batch(Tiles, edit batch, timeout) }
    return boundedqueue.pop_some(Tiles, edit batch, timeout)
  }

  match boundedqueue.pop(Tiles, timeout) {
    :ok(tile) => {
      batch[0] = tile
      Moved { count: 1, outcome: :done }
    }
    :closed => Moved { count: 0, outcome: :closed }
    :aborted => Moved { count: 0, outcome: :aborted }
    :timed_out => Moved { count: 0, outcome: :timed_out }
    :canceled => Moved { count: 0, outcome: :canceled }
  }
}

fn mix(input: u64) -> u64 {
  bits = (input ^ (input >> 30)) *% 0xbf58_476d_1ce4_e5b9
  bits ^ (bits >> 27)
}

data Tally { count: Int = 0, checksum: u64 = 0 }

fn Tally.add(edit self, tile: Tile) {
  @count += 1
  @checksum +%= tile.pixels
}

fn Tally.merge(edit self, other: Tally) {
  @count += other.count
  @checksum +%= other.checksum
}

// `mosaic` is only kept so that the compiler can't drop the stitchers' work.
type Audit {
  scanners_left: Int,
  sent: Tally = Tally {},
  placed: Tally = Tally {},
  mosaic: u64 = 0,
  is_in_order: Bool = true,
}

// Returns true for the last scanner to finish.
fn Audit.finish_scanner(edit self, sent: Tally) -> Bool {
  @sent.merge(sent)
  @scanners_left -= 1
  @scanners_left == 0
}

fn Audit.finish_stitcher(edit self, placed: Tally, mosaic: u64, is_in_order: Bool) {
  @placed.merge(placed)
  @mosaic ^= mosaic
  @is_in_order = @is_in_order and is_in_order
}

fn Audit.is_balanced(self) -> Bool { @placed == @sent and @is_in_order }
