#!/bin/sh
# A built program has 3 s for a depot with 10,000 customers. The benchmark panics unless its answer
# passes the checks, which show that it's exact.
set -e

bench=tmp/depots-bench
mkdir -p tmp
stet build bench/depots.stet -o "$bench"

# The arguments are the shape, the limits and the answer.
expect() {
  timeout 3 "$bench" "$1" "$2" > "$bench.out" || { echo "$1 $2: no answer in time"; exit 1; }
  grep -F ", $3" "$bench.out" || { cat "$bench.out"; echo "expected $3"; exit 1; }
}

for limits in no_limit limited; do
  expect suppliers $limits "0.601104 kept"
  expect own_supplies $limits "0.810854 kept"
  expect two_ways $limits "0.649706 kept"
  expect selling_back $limits "0.647580 kept"
done

for seed in 1 2 3 4 5 6 7 8; do
  expect $seed no_limit ""
  expect 1$seed limited ""
  expect 10$seed limited ""
done
