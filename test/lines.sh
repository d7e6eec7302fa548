#!/bin/sh
# A built program has 15 s for a line of 4,000 nodes with an outlet at each. The benchmark panics
# unless its answer passes the checks.
set -e

bench=tmp/lines-bench
mkdir -p tmp
stet build bench/lines.stet -o "$bench"

# The arguments are the line and the answer.
expect() {
  timeout 15 "$bench" "$1" > "$bench.out" || { echo "$1: no answer in time"; exit 1; }
  grep -F ", $2" "$bench.out" || { cat "$bench.out"; echo "expected $2"; exit 1; }
}

expect ten_prices "18900.000000 delivered"
for seed in 1 2 3 4 5 6 7 8; do expect $seed ""; done
