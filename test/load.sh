#!/bin/sh
# Runs the three sequences of 5 million items. The checksums of their answers came from the package's
# first version, which shared none of this one's ways to skip items.
set -e
stet build bench/load.stet -o tmp/load
answers=$(tmp/load | sed 's/.*answers //' | tr '\n' ' ')
echo "$answers"
test "$answers" = "8983e4c4bfe73374 b52af02b6f2800f1 db610513cf11edff "
