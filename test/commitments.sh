#!/bin/sh
# A built program has 3 s for a depot with 10,000 customers. For a grid of 20,000 edges it has 10 s,
# or 30 s for a shortfall. The benchmark panics unless its answer passes the checks.
set -e

bench=tmp/commitments-bench
mkdir -p tmp
stet build bench/commitments.stet -o "$bench"

# The arguments are the seconds, the shape, the yields, the supply, the answer, and perhaps no_limit.
expect() {
  timeout "$1" "$bench" "$2" "$3" "$4" $6 > "$bench.out" ||
    { echo "$2 $3 $4 $6: no answer in time"; exit 1; }
  grep -F ", $5" "$bench.out" || { cat "$bench.out"; echo "expected $5"; exit 1; }
}

expect 3 depot equal 1000000 "969072.16495 delivered"
expect 3 depot equal 20000 "0.64667 kept"
expect 3 depot mixed 1000000 "968367.24433 delivered"
expect 3 depot mixed 20000 "0.63226 kept"
expect 3 depot distinct 1000000 "968383.92464 delivered"
expect 3 depot distinct 20000 "0.63259 kept"

expect 10 wide_grid equal 100 "30000.77412 delivered"
expect 10 narrow_grid mixed 100 "27013.01226 delivered"
expect 10 narrow_grid distinct 100 "27064.84350 delivered"
expect 10 one_plant distinct 100000 "3639.79608 delivered"
expect 30 one_plant distinct 50000 "0.52903 kept"
expect 30 narrow_grid equal 100 "0.99771 kept"
expect 30 wide_grid mixed 30 "0.77011 kept"
expect 30 narrow_grid mixed 30 "0.76186 kept"
expect 30 narrow_grid distinct 30 "0.76307 kept"

expect 3 depot equal 1000000 "969072.16495 delivered" no_limit
expect 3 depot equal 20000 "0.64667 kept" no_limit
expect 3 depot distinct 20000 "0.63259 kept" no_limit

# The wide lines never fill, so the answers are the same without their capacities.
expect 10 wide_grid equal 100 "30000.77412 delivered" no_limit
expect 10 one_plant distinct 100000 "3639.79608 delivered" no_limit
expect 30 one_plant distinct 50000 "0.52903 kept" no_limit
expect 30 wide_grid mixed 30 "0.77011 kept" no_limit
