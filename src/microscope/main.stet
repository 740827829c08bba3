// The package's demo: a slide scanner that's held to the pace of its stitching threads.

import cli
import ./scan { Setup }

fn main() -> u8 {
  setup = cli.read<Setup>("microscope") catch e { return cli.report(e) }
  start = Clock.monotonic()
  report = scan.run(setup)
  elapsed = Clock.monotonic() - start

  Console.print("scanned   {report.scanned.count.with_commas()} tiles")
  Console.print(
    "stitched  {report.stitched.count.with_commas()} tiles in {elapsed.float_seconds().to_fixed(3)} s"
  )
  Console.print("held up   {report.holdups.with_commas()} times by a full queue")
  Console.print("mosaic    {report.mosaic.hex(16)}")
  if not report.is_intact() {
    Log.line("tiles were lost, repeated or out of order")
    return 1
  }

  Console.print("every tile arrived once, and in order")
  0
}
