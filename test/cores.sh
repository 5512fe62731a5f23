#!/bin/sh
# `stet test` runs parallel loops on one thread, so this runs optimized builds on each number of
# cores. A machine with fewer cores than that uses all that it has.
set -e
stet build tests/compare/main.stet -o tmp/cores-compare
stet build bench/load.stet -o tmp/cores-load
on_one=$(STET_CORES=1 tmp/cores-load | sed 's/.*answers //')
test -n "$on_one"
for cores in 1 2 3 16; do
  echo "STET_CORES=$cores"
  STET_CORES=$cores tmp/cores-compare 50
  test "$cores" = 1 || test "$(STET_CORES=$cores tmp/cores-load | sed 's/.*answers //')" = "$on_one"
done
