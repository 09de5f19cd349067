#!/bin/sh
# Runs $PROGRAM on 500 herd-years, on many long legs, and on the largest map. Start it in an empty
# folder.
set -e
. "$(dirname "$0")/../test/helpers.sh"

sh "$project/test/threads.sh" 50 10
sh "$project/test/odd_surveys.sh" 20000

resized_example 4 10000 10000 > plan.json
"$PROGRAM" simulate plan.json --herds 2 --years 1 | "$PROGRAM" map plan.json - --out largest > report
[ "$(wc -l < largest/all-year.seconds.asc)" -eq 10005 ]
[ "$(awk '/^all herds/ { print $7 }' report)" = "$(awk '/^all-year/ { print $4 }' report)" ]
rm -r largest
