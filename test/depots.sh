#!/bin/sh
# A built program has 3 s for a depot with 10,000 customers.
set -e
. test/common.sh
build depots

for limits in no_limit limited; do
  expect 3 "0.601104 kept" suppliers $limits
  expect 3 "0.810854 kept" own_supplies $limits
  expect 3 "0.649706 kept" two_ways $limits
  expect 3 "0.647580 kept" selling_back $limits
done

expect 3 "0.645153 kept" 1 no_limit
expect 3 "0.000000 delivered" 2 no_limit
expect 3 "0.614601 kept" 3 no_limit
expect 3 "0.000000 delivered" 4 no_limit
expect 3 "0.000000 delivered" 5 no_limit
expect 3 "24614.125340 delivered" 6 no_limit
expect 3 "0.385800 kept" 7 no_limit
expect 3 "0.728619 kept" 8 no_limit

expect 3 "0.083014 kept" 11 limited
expect 3 "0.000000 delivered" 12 limited
expect 3 "0.000000 delivered" 13 limited
expect 3 "6293.192134 delivered" 14 limited
expect 3 "0.611884 kept" 15 limited
expect 3 "0.135814 kept" 16 limited
expect 3 "3893.632338 delivered" 17 limited
expect 3 "5706.036824 delivered" 18 limited

expect 3 "0.000461 kept" 101 limited
expect 3 "0.000461 kept" 102 limited
expect 3 "0.000188 kept" 103 limited
expect 3 "0.000455 kept" 104 limited
expect 3 "0.000615 kept" 105 limited
expect 3 "0.000626 kept" 106 limited
expect 3 "0.000373 kept" 107 limited
expect 3 "0.000187 kept" 108 limited
