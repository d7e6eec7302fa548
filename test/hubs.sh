#!/bin/sh
# A built program has 3 s for a hub with 20,000 edges, and four times as long for four times as many.
set -e

bench=tmp/hubs-bench
mkdir -p tmp
stet build bench/hubs.stet -o "$bench"

# The arguments are the shape, the yields, the count, what's delivered, and perhaps no_limit.
expect() {
  for scale in 1 4; do
    count=$(($3 * scale)) delivered=$(($4 * scale))
    timeout $((3 * scale)) "$bench" "$1" "$2" $count $5 > "$bench.out" ||
      { echo "$1 $2 $count $5: no answer in time"; exit 1; }
    grep -F ", $delivered delivered" "$bench.out" ||
      { cat "$bench.out"; echo "expected $delivered"; exit 1; }
  done
}

expect supplies equal 20000 40000
expect supplies mixed 20000 40000
expect feeders mixed 20000 39600
expect customers equal 10000 30000
expect customers mixed 10000 30000
expect side_by_side equal 20000 48500

expect supplies mixed 20000 40000 no_limit
expect feeders mixed 20000 39600 no_limit
expect customers mixed 10000 30000 no_limit
expect side_by_side equal 20000 48500 no_limit
