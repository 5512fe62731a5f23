#!/bin/sh
# Checks the answers for three lifelike sequences of 5 million items, through an optimized build.
set -e
stet build tests/load/main.stet -o tmp/load-checksums
tmp/load-checksums
