#!/bin/sh
# A polygon of 50,000 corners is checked and named in time, even if nearly every side passes close
# to every other. Comparing them all would take over a billion steps.
set -e

# Long slanting teeth, a meter apart. The one at $1 leans across its neighbors.
run() {
  awk -v leaning="$1" 'BEGIN {
    print "{\"map\": {\"west\": 0, \"south\": 0, \"cell_meters\": 10000, \"columns\": 20, \"rows\": 9},"
    print "\"seasons\": [{\"name\": \"any\", \"months\": [1, 2, 3, 4, 5, 6, 7, 8, 9, 10, 11, 12]}],"
    print "\"zones\": [{\"name\": \"Comb\", \"shape\": {\"polygon\": ["
    for (n = 0; n < 49998; n++) {
      print "[" n + n % 2 * 100000 + (n == leaning) * 3 ", " 10 + n % 2 * 80000 "],"
    }
    print "[200000, 0], [0, 0]]}}]}"
  }' > plan.json
  echo herd,time,x,y | timeout 60 "$PROGRAM" map plan.json - --out maps > report 2> message
}

status=0
run 49001 || status=$?
[ "$status" -eq 2 ]
grep -q 'the zone "Comb" has sides that cross: .*\[149004, 80010\]' message
[ ! -e maps ]

run -1
grep -q '>Comb</text>' maps/all-year.svg
