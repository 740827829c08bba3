#!/usr/bin/env python3
"""Runs the built microscope on real threads, at the size that the specification speaks of."""
import os
import subprocess


def scan(options):
    """Returns the report's lines by their first words, and the peak memory in KB."""
    command = [os.environ["PROGRAM"], *options.split()]
    with subprocess.Popen(command, stdout=subprocess.PIPE, text=True) as process:
        output = process.stdout.read()
        _, status, usage = os.wait4(process.pid, 0)
    assert status == 0, f"{options}: status {status}"
    assert output.endswith("every tile arrived once, and in order\n"), output
    return {line.split()[0]: line.split()[1:] for line in output.splitlines()}, usage.ru_maxrss


# Four million tiles make the same mosaic, however they're passed along.
mosaics = set()
for options in ["", "--batch 1", "--scanners 3 --stitchers 2 --capacity 1000 --batch 1500"]:
    report, _ = scan(options)
    assert report["stitched"][0] == "4,000,000", report
    mosaics.add(report["mosaic"][0])
assert len(mosaics) == 1, mosaics

# At a queue of one, nearly every call waits. A lost wake would hang here.
report, _ = scan("--scanners 4 --stitchers 4 --capacity 1 --batch 1 --rows 100")
assert report["stitched"][0] == "200,000", report

# A scanner that outruns its stitcher waits for it, so a larger slide takes no more memory.
_, small_peak = scan("--stitchers 1 --rows 20")
report, large_peak = scan("--stitchers 1")
assert report["held"][1] != "0", report
assert large_peak <= small_peak + 2048, (small_peak, large_peak)

refused = subprocess.run([os.environ["PROGRAM"], "--capacity", "0"], capture_output=True, text=True)
assert refused.returncode == 2 and "--capacity must be at least 1" in refused.stderr, refused
