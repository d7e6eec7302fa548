#!/bin/sh
# A tree of 10,000 nodes gets the right answers. No time is promised, so README.md has to list it.
set -e
. test/common.sh
build trees

expect 150 "982061.347049 delivered" 1000000
expect 150 "0.745378 kept" 5000

grep -qF bench/trees.stet README.md || { echo "README.md has no times for trees"; exit 1; }
