#!/bin/sh
# Checks that no shape of input makes a query far slower than it should be.
set -e
stet build tests/times/main.stet -o tmp/times
tmp/times
