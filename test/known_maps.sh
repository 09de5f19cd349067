#!/bin/sh
# The other tests run vector code a lane at a time. This checks the real instructions against the
# checksums of maps that were made by the program's first, plainer tiles.
set -e
. "$(dirname "$0")/helpers.sh"

resized_example 50 800 600 > plan.json

check() {
  "$PROGRAM" simulate plan.json --herds 5 --years 2 --every-minutes "$1" |
    "$PROGRAM" map plan.json - --out maps > report
  actual=$(cat report maps/all-year.seconds.asc maps/all-year.ranges.asc | cksum)
  echo "every $1 minutes: expected $2, and found $actual"
  [ "$actual" = "$2" ]
}

check 60 '2228197011 2581877'
check 240 '3824270812 2622813'
