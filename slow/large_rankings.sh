#!/bin/sh
# Times and checks rankings whose tables take a gigabyte, so the gate leaves it out. Run it from the
# project's top after you change how a ranking is built.
set -e
stet build tests/builds/main.stet -o tmp/large-rankings
tmp/large-rankings large
