#!/bin/sh
# Solves networks that are too large for unoptimized tests, and lists their loops.
set -e
. test/common.sh
build main

expect 150 "31003.570 delivered" power 5000
expect 150 "30512.942 delivered" tangle 5000
expect 150 "5737.704 delivered" market 1000

# This takes about 15 s. It took minutes when searches were ordered by rounding errors.
expect 150 "3844.609 delivered" ties 600
