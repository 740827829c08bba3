#!/bin/sh
# Logs the heap while real threads wait at a small queue. Unlike no_heap.sh, this counts what Stet's
# runtime allocates for the locks, sleeps and wakes. The log takes a sample for each 64 KB that a
# thread asks for, even if it's freed at once, so a few bytes in each blocked call would show.
set -eu

folder=$(mktemp -d)
trap 'rm -rf "$folder"' EXIT
stet build bench/scans.stet --debug heap -o "$folder/scans"
stet build test/real_endings.stet --debug heap -o "$folder/real_endings"
stet build test/real_reopening.stet --debug heap -o "$folder/real_reopening"
cd "$folder"

check_heap() {
  ./"$@"
  stet profile "$1".*.heap > report 2>&1
  cat report
  grep -q 'allocated too little memory to be sampled' report
  rm "$1".*.heap
}

for options in '--batch 1' '--batch 3' '--batch 3 --whole-batches' '--batch 1 --effort 10000'; do
  check_heap scans --scanners 3 --stitchers 3 --capacity 2 --tiles 50000 $options
done

check_heap real_endings
check_heap real_reopening
