#!/bin/sh
# Checks values that are barely above a share, and modes that barely win, at every scale of length.
set -e
stet build tests/margins/main.stet -o tmp/margins
tmp/margins
