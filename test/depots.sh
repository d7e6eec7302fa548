#!/bin/sh
# A built program has 3 s for a depot with 10,000 customers.
set -e
. test/common.sh
build depots

expect 3 "969072.164948 delivered" plain equal 1000000
expect 3 "0.646667 kept" plain equal 20000
expect 3 "968367.244327 delivered" plain mixed 1000000
expect 3 "0.632256 kept" plain mixed 20000
expect 3 "968383.924639 delivered" plain distinct 1000000
expect 3 "0.632590 kept" plain distinct 20000
expect 3 "969072.164948 delivered" plain equal 1000000 no_limit
expect 3 "0.646667 kept" plain equal 20000 no_limit
expect 3 "0.632590 kept" plain distinct 20000 no_limit

for limits in no_limit limited; do
  expect 3 "0.601104 kept" suppliers $limits
  expect 3 "0.810854 kept" own_supplies $limits
  expect 3 "0.649706 kept" two_ways $limits
  expect 3 "0.647580 kept" selling_back $limits
done

expect 3 "0.645153 kept" drawn ample 1 no_limit
expect 3 "0.000000 delivered" drawn ample 2 no_limit
expect 3 "0.614601 kept" drawn ample 3 no_limit
expect 3 "0.000000 delivered" drawn ample 4 no_limit
expect 3 "0.000000 delivered" drawn ample 5 no_limit
expect 3 "24614.125340 delivered" drawn ample 6 no_limit
expect 3 "0.385800 kept" drawn ample 7 no_limit
expect 3 "0.728619 kept" drawn ample 8 no_limit

expect 3 "0.083014 kept" drawn ample 11
expect 3 "0.000000 delivered" drawn ample 12
expect 3 "0.000000 delivered" drawn ample 13
expect 3 "6293.192134 delivered" drawn ample 14
expect 3 "0.611884 kept" drawn ample 15
expect 3 "0.135814 kept" drawn ample 16
expect 3 "3893.632338 delivered" drawn ample 17
expect 3 "5706.036824 delivered" drawn ample 18

expect 3 "0.000461 kept" drawn tight 101
expect 3 "0.000461 kept" drawn tight 102
expect 3 "0.000188 kept" drawn tight 103
expect 3 "0.000455 kept" drawn tight 104
expect 3 "0.000615 kept" drawn tight 105
expect 3 "0.000626 kept" drawn tight 106
expect 3 "0.000373 kept" drawn tight 107
expect 3 "0.000187 kept" drawn tight 108
