#!/bin/sh
# `stet test` runs parallel loops on one thread, so this runs optimized builds on each number of
# cores. A machine with fewer cores than that uses all that it has.
set -e
stet build tests/compare/main.stet -o tmp/cores-compare
stet build tests/load/main.stet -o tmp/cores-load
for cores in 1 2 3 16; do
  echo "STET_CORES=$cores"
  STET_CORES=$cores tmp/cores-compare 50
  STET_CORES=$cores tmp/cores-load
done
