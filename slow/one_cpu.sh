#!/bin/sh
# Prints the times on one CPU that README.md gives, and checks each mosaic. Run it from the
# project's top. It takes about a minute.
set -eu

stet build src/microscope/main.stet -o tmp/microscope
for capacity in 1 4 16 64 256; do
  report=$(taskset -c 0 tmp/microscope --capacity $capacity --stitchers 1 --rows 200)
  echo "capacity $capacity: $(echo "$report" | grep '^stitched  400,000 tiles')"
  echo "$report" | grep -q '^mosaic    9be90b890dc13c31$'
done
