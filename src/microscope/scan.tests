import tasks

type Few = Int where 1 <= it <= 4

test "every tile is stitched, however the work is divided" (
  scanners: Few,
  stitchers: Few,
  capacity: Few,
  batch: Few,
) {
  setup = Setup {
    rows: 3,
    columns: 5,
    scanners,
    stitchers,
    capacity: u32(capacity),
    batch: u32(batch),
    effort: 2,
  }

  var mosaic: u64 = 0
  for row in 0..setup.rows {
    for column in 0..setup.columns { mosaic +%= Tile { row, column, scanner: 0 }.align(2) }
  }

  report = simulate(only: [], () => run(setup))
  expect report.is_intact() and report.stitched.count == 15 and report.mosaic == mosaic
}

type Threshold = Int where 0 <= it <= 16

test "every tile that's accepted is stitched or reclaimed, whenever the abort comes" (
  scanners: Few,
  stitchers: Few,
  capacity: Few,
  batch: Few,
  abort_after: Threshold,
) {
  setup = Setup {
    rows: 3,
    columns: 5,
    scanners,
    stitchers,
    capacity: u32(capacity),
    batch: u32(batch),
    abort_after,
  }

  report = simulate(only: [], () => run(setup))
  expect report.is_intact()
  if report.reclaimed is some(reclaimed) {
    expect report.stitched.count >= abort_after and reclaimed.count <= capacity
  } else {
    expect report.stitched.count == 15
  }

  // Each stitcher places at most one batch before it sees that enough are placed.
  expect report.stitched.count
    <= if abort_after == 0 { 0 } else { abort_after - 1 + stitchers * batch }
}

test "a scanner is held up only if the queue fills" {
  expect run(Setup { rows: 2, columns: 4, capacity: 8, batch: 4 }).holdups == 0
  expect run(Setup { rows: 2, columns: 4, capacity: 3, batch: 4 }).holdups == 2
}

test "an abort isn't a holdup" with Tiles = Queue<Tile>.new(1, blank_tile), Results = Collector {} {
  expect Tiles.abort()
  scan(Setup {}, 0)
  expect Results.report() == Report {}
}

test "a scanner signs off, and then stays until its tiles are placed"
    with Tiles = Queue<Tile>.new(8, blank_tile), Results = Collector {} {
  setup = Setup { rows: 2, columns: 3 }
  _ = tasks.all(
    () => {
      scan(setup, 0)
      expect Tiles.ledger().placed == 6
    },
    () => {
      _ = tasks.sleep(1h)
      expect Tiles.is_closed() and Tiles.size() == 6
      stitch(setup)
    },
  )
}

// Returns the report for a scan of columns 0 to 2, where the stitcher gets `columns`.
fn report_on_delivery(columns: [u32], setup: Setup) -> Report {
  var scanned = Tally {}
  for column in 0..u32(3) { scanned.add(Tile { ..blank_tile, column }) }

  with Tiles = Queue<Tile>.new(8, blank_tile), Results = Collector {} {
    _ = boundedqueue.push_batch(Tiles, columns.map(column => Tile { ..blank_tile, column }))
    Results.finish_scanner(scanned, 0)
    Tiles.close()
    stitch(setup)
    Results.report()
  }
}

test "the report notices a tile that's lost, repeated, replaced or late" {
  setup = each(Setup {}, Setup { abort_after: 0 }, Setup { batch: 1, abort_after: 2 })
  expect report_on_delivery([0, 1, 2], setup).is_intact()
  expect not report_on_delivery([0, 2], setup).is_intact()
  expect not report_on_delivery([0, 1, 1, 2], setup).is_intact()
  expect not report_on_delivery([0, 1, 3], setup).is_intact()
  expect not report_on_delivery([0, 2, 1], setup).is_intact()
}
