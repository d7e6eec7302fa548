#!/bin/sh
# A built program has 15 s for a line of 4,000 nodes with an outlet at each.
set -e
. test/common.sh
build lines

expect 15 "18900.000000 delivered" ten_prices

# These are drawn from their seeds.
expect 15 "17750.694691 delivered" 1
expect 15 "18091.384000 delivered" 2
expect 15 "14647.065493 delivered" 3
expect 15 "14982.734642 delivered" 4
expect 15 "18009.122000 delivered" 5
expect 15 "9027.395272 delivered" 6
expect 15 "12424.950098 delivered" 7
expect 15 "14318.134438 delivered" 8
