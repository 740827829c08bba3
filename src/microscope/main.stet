// The package's demo: a slide scanner that's held to the pace of its stitching threads.

import cli
import ./scan { Report, Setup }

fn main() -> u8 {
  setup = cli.read<Setup>("microscope") catch e { return cli.report(e) }
  start = Clock.monotonic()
  report = scan.run(setup)
  conclude(report, Clock.monotonic() - start)
}

// Prints the report, and returns the exit code.
fn conclude(report: Report, elapsed: Duration) -> u8 {
  was_aborted = report.reclaimed is not none
  Console.print("scanned   {report.scanned.count.with_commas()} tiles")
  Console.print(
    "stitched  {report.stitched.count.with_commas()} tiles in {elapsed.float_seconds().to_fixed(3)} s"
  )
  if report.reclaimed is some(tiles) {
    Console.print("reclaimed {tiles.count.with_commas()} tiles")
  }

  Console.print("held up   {report.holdups.with_commas()} times by a full queue")
  if not was_aborted { Console.print("mosaic    {report.mosaic.hex(16)}") }
  if not report.is_intact() {
    Log.line("tiles were lost, repeated or out of order")
    return 1
  }

  if was_aborted {
    Console.print("aborted: every tile was placed or reclaimed once")
    return 3
  }

  Console.print("every tile arrived once, and in order")
  0
}
