#!/bin/sh
# A built program has 3 s for a hub with 20,000 edges, and four times as long for four times as many.
set -e
. test/common.sh
build hubs

# The arguments are what's delivered, the shape, the yields, the count, and perhaps no_limit.
expect_in_step() {
  for scale in 1 4; do
    expect $((3 * scale)) "$(($1 * scale)) delivered" "$2" "$3" $(($4 * scale)) $5
  done
}

expect_in_step 40000 supplies equal 20000
expect_in_step 40000 supplies mixed 20000
expect_in_step 39600 feeders mixed 20000
expect_in_step 30000 customers equal 10000
expect_in_step 30000 customers mixed 10000
expect_in_step 48500 side_by_side equal 20000

expect_in_step 40000 supplies mixed 20000 no_limit
expect_in_step 39600 feeders mixed 20000 no_limit
expect_in_step 30000 customers mixed 10000 no_limit
expect_in_step 48500 side_by_side equal 20000 no_limit
