#!/bin/sh
# Ranks the errors in three logs of 5 million items, through an optimized build.
set -e
stet build tests/errors/main.stet -o tmp/errors
tmp/errors
