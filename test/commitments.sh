#!/bin/sh
# A built program has 3 s for a depot with 10,000 customers. For a grid of 20,000 edges it has 10 s,
# or 30 s for a shortfall.
set -e
. test/common.sh
build commitments

expect 3 "969072.16495 delivered" depot equal 1000000
expect 3 "0.64667 kept" depot equal 20000
expect 3 "968367.24433 delivered" depot mixed 1000000
expect 3 "0.63226 kept" depot mixed 20000
expect 3 "968383.92464 delivered" depot distinct 1000000
expect 3 "0.63259 kept" depot distinct 20000

expect 10 "30000.77412 delivered" wide_grid equal 100
expect 10 "27013.01226 delivered" narrow_grid mixed 100
expect 10 "27064.84350 delivered" narrow_grid distinct 100
expect 10 "3639.79608 delivered" one_plant distinct 100000
expect 30 "0.52903 kept" one_plant distinct 50000
expect 30 "0.99771 kept" narrow_grid equal 100
expect 30 "0.77011 kept" wide_grid mixed 30
expect 30 "0.76186 kept" narrow_grid mixed 30
expect 30 "0.76307 kept" narrow_grid distinct 30

expect 3 "969072.16495 delivered" depot equal 1000000 no_limit
expect 3 "0.64667 kept" depot equal 20000 no_limit
expect 3 "0.63259 kept" depot distinct 20000 no_limit

# The wide lines never fill, so the answers are the same without their capacities.
expect 10 "30000.77412 delivered" wide_grid equal 100 no_limit
expect 10 "3639.79608 delivered" one_plant distinct 100000 no_limit
expect 30 "0.52903 kept" one_plant distinct 50000 no_limit
expect 30 "0.77011 kept" wide_grid mixed 30 no_limit
