import ./slide { Tally }

fn tiles(count: Int) -> Tally { Tally { count, checksum: u64(count) } }

test "a run whose check fails exits with 1, even if it was aborted" {
  expect conclude(Report { scanned: tiles(3), stitched: tiles(3) }, 1s) == 0
  lossy = Report { scanned: tiles(3), stitched: tiles(1) }
  expect conclude(lossy, 1s) == 1
  expect conclude(Report { ..lossy, reclaimed: tiles(2) }, 1s) == 3
  expect conclude(Report { ..lossy, reclaimed: tiles(each(0, 1, 3)) }, 1s) == 1
}
