#!/bin/sh
# Compares an optimized build with a plain tally, on sequences of mixed shapes.
set -e
stet build tests/compare/main.stet -o tmp/compare
tmp/compare 300
