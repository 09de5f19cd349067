#!/bin/sh
# Checks that the built program, $PROGRAM, can reach its files. It runs in an empty folder.
set -e

plan=$(dirname "$0")/../example/plan.json
cat > fixes.csv <<END
herd,time,x,y
oryx,2024-01-01T00:00:00Z,310000,30000
oryx,2024-01-01T01:00:00Z,311000,30500
oryx,2024-01-03T01:00:00Z,311000,30500
END

"$PROGRAM" map "$plan" fixes.csv --out maps/new > report
grep -Eq '^all-year +3,600 +0 +3,600 ' report
grep -q ',172800,0,too_long$' maps/new/excluded.csv
