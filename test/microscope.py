#!/usr/bin/env python3
"""Runs the built microscope on real threads, at the size that the specification speaks of."""
import os
import subprocess


def scan(options, code=0, ending="every tile arrived once, and in order"):
    """Returns the report's lines by their first words, and the peak memory in KB."""
    command = [os.environ["PROGRAM"], *options.split()]
    with subprocess.Popen(command, stdout=subprocess.PIPE, text=True) as process:
        output = process.stdout.read()
        _, status, usage = os.wait4(process.pid, 0)
    assert os.waitstatus_to_exitcode(status) == code, f"{options}: status {status}"
    assert output.endswith(f"\n{ending}\n"), output
    return {line.split()[0]: line.split()[1:] for line in output.splitlines()}, usage.ru_maxrss


def aborted_scan(options):
    """Returns how many tiles were stitched, and how many were reclaimed."""
    report, _ = scan(options, 3, "aborted: every tile was placed or reclaimed once")
    assert list(report) == ["scanned", "stitched", "reclaimed", "held", "aborted:"], report
    counts = [words[0].replace(",", "") for words in report.values()]
    scanned, stitched, reclaimed = map(int, counts[:3])
    assert stitched + reclaimed == scanned, report
    return stitched, reclaimed


# Four million tiles make the same mosaic, however they're passed along.
for options in [
    "",
    "--batch 1",
    "--scanners 3 --stitchers 2 --capacity 1000 --batch 1500",
    "--abort-after 5000000",
]:
    report, _ = scan(options)
    assert list(report) == ["scanned", "stitched", "held", "mosaic", "every"], report
    assert report["stitched"][0] == "4,000,000", report
    assert report["mosaic"] == ["7ca5d7877f14beab"], report

# An abort races with the other threads, so this tries it many times.
for _ in range(20):
    stitched, reclaimed = aborted_scan("--scanners 4 --abort-after 100000")
    assert 100_000 <= stitched < 100_000 + 3 * 256 and reclaimed <= 4096, (stitched, reclaimed)
    assert aborted_scan("--abort-after 0")[0] == 0

# An abort ends even the largest slide at once.
aborted_scan("--rows 4294967295 --columns 4294967295 --scanners 8 --capacity 1 --abort-after 1000")

# At a queue of one, nearly every call waits. A lost wake would hang here.
report, _ = scan("--scanners 4 --stitchers 4 --capacity 1 --batch 1 --rows 100")
assert report["stitched"][0] == "200,000", report

# A scanner that gets no rows still signs off.
report, _ = scan("--rows 2 --columns 3 --scanners 8 --effort 0")
assert report["scanned"][0] == report["stitched"][0] == "6" and report["held"][1] == "0", report
assert report["mosaic"] == ["a263329e55e38807"], report

# A scanner that outruns its stitcher waits for it, so a larger slide takes no more memory.
_, small_peak = scan("--stitchers 1 --rows 20")
report, large_peak = scan("--stitchers 1")
assert report["held"][1] != "0", report
assert large_peak <= small_peak + 2048, (small_peak, large_peak)

# The scan that crawls on one CPU, at the capacity that README.md advises there.
os.sched_setaffinity(0, {min(os.sched_getaffinity(0))})
report, _ = scan("--capacity 256 --stitchers 1 --rows 200")
assert report["stitched"][0] == "400,000" and report["mosaic"] == ["9be90b890dc13c31"], report

for option, value, message in [
    ("--capacity", "0", "--capacity must be at least 1"),
    ("--stitchers", "129", "--stitchers must be 1 to 128"),
    ("--abort-after", "-1", "--abort-after must be at least 0"),
]:
    refused = subprocess.run([os.environ["PROGRAM"], option, value], capture_output=True, text=True)
    assert refused.returncode == 2 and message in refused.stderr, refused
