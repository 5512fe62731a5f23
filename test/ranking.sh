#!/bin/sh
# Ranks the errors in a log of 5 million items, through an optimized build.
set -e
stet build bench/ranking.stet -o tmp/ranking
report=$(tmp/ranking)
echo "$report"
test "$(echo "$report" | sed 1d)" = "  blocks of 5593 in 7983420 bytes
  e1 16, e2 16, e3 16, e0 15, e4 15, e5 15, e6 15, e7 15, e8 15, e9 15 of 300003"
