#!/bin/sh
# Ranks the errors in two logs of 5 million items, through an optimized build.
set -e
stet build bench/ranking.stet -o tmp/ranking
report=$(tmp/ranking)
echo "$report"
test "$(echo "$report" | sed 1,2d)" = "  blocks of 5593 in 7983420 bytes
  e1 16, e2 16, e3 16, e0 15, e4 15, e5 15, e6 15, e7 15, e8 15, e9 15 of 300003
  5%: none of 300003
  10%: none of 300003
  10%, from a million: none of 300001"

report=$(tmp/ranking failing_disk)
echo "$report"
test "$(echo "$report" | tail -n 3)" = "  5%: disk 30000 of 300003
  10%: none of 300003
  10%, from a million: disk 30001 of 300001"
