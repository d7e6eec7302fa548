#!/bin/sh
# Solves networks that are too large for unoptimized tests. The benchmark panics unless its result
# and its list of loops pass their checks.
set -e

bench=tmp/large-bench
mkdir -p tmp
stet build bench/main.stet -o "$bench"

expect() {
  timeout 150 "$bench" "$1" "$2" > "$bench.out" || { echo "$1 $2: no answer"; exit 1; }
  grep -F ", $3 delivered" "$bench.out" || { cat "$bench.out"; echo "expected $3"; exit 1; }
}

expect power 5000 31003.570
expect tangle 5000 30512.942
expect market 1000 5737.704

# This takes about 15 s. It took minutes when searches were ordered by rounding errors.
expect ties 600 3844.609
