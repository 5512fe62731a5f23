#!/bin/sh
# Checks that a ranking with few places isn't far slower to make than a sequence, for several shapes.
set -e
stet build tests/builds/main.stet -o tmp/builds
tmp/builds
