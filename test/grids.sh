#!/bin/sh
# A built program has 10 s for a grid of 20,000 edges, or 30 s for a shortfall.
set -e
. test/common.sh
build grids

expect 10 "30000.774124 delivered" wide_grid equal 100
expect 10 "27013.012265 delivered" narrow_grid mixed 100
expect 10 "27064.843500 delivered" narrow_grid distinct 100
expect 10 "3639.796082 delivered" one_plant distinct 100000
expect 30 "0.529027 kept" one_plant distinct 50000
expect 30 "0.997714 kept" narrow_grid equal 100
expect 30 "0.770108 kept" wide_grid mixed 30
expect 30 "0.761862 kept" narrow_grid mixed 30
expect 30 "0.763072 kept" narrow_grid distinct 30

# The wide lines never fill, so the answers are the same without their capacities.
expect 10 "30000.774124 delivered" wide_grid equal 100 no_limit
expect 10 "3639.796082 delivered" one_plant distinct 100000 no_limit
expect 30 "0.529027 kept" one_plant distinct 50000 no_limit
expect 30 "0.770108 kept" wide_grid mixed 30 no_limit
