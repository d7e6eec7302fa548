#!/bin/sh
# A tree of 10,000 nodes gets the right answers. No time is promised, so README.md has to list it.
set -e

bench=tmp/trees-bench
mkdir -p tmp
stet build bench/trees.stet -o "$bench"

# The arguments are the supply and the answer.
expect() {
  timeout 150 "$bench" "$1" > "$bench.out" || { echo "$1: no answer"; exit 1; }
  grep -F ", $2" "$bench.out" || { cat "$bench.out"; echo "expected $2"; exit 1; }
}

expect 1000000 "982061.347049 delivered"
expect 5000 "0.745378 kept"

grep -qF bench/trees.stet README.md || { echo "README.md has no times for trees"; exit 1; }
