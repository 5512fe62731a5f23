#!/bin/sh
# Runs a million items of each shape through an optimized build, which checks its answers.
set -e
stet build tests/large/main.stet -o tmp/large
tmp/large
