#!/bin/sh
# Makes sequences of logs with floods and outages, through an optimized build.
set -e
stet build tests/outages/main.stet -o tmp/outages
tmp/outages
