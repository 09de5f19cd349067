#!/bin/sh
# The example's blurs are narrow, light and in small tiles. These surveys take the built program
# down its other paths, on real vectors and threads. In each, awk adds up the saved map.
#
# Usage: odd_surveys.sh [FIXES], where FIXES is the length of the first survey. It's short by
# default, since a long one takes minutes in a build that isn't optimized.
set -e
. "$(dirname "$0")/helpers.sh"

many=${1:-600}

# Every gap is accepted. Each herd's fixes are scattered over the map and a tenth of it around.
check() {
  name=$1 columns=$2 rows=$3 cell=$4 error=$5 herds=$6 fixes=$7 hours=$8
  cat > plan.json <<END
{"map": {"west": -7000, "south": 300, "cell_meters": $cell, "columns": $columns, "rows": $rows},
 "max_gap_minutes": 1000000, "max_speed_kmh": 100000, "fix_error_meters": $error,
 "seasons": [{"name": "odd", "months": [1, 3, 5, 7, 9, 11]},
             {"name": "even", "months": [2, 4, 6, 8, 10, 12]}]}
END

  # The dates skip February 29, which suits the years up to 2003.
  awk -v herds="$herds" -v fixes="$fixes" -v hours="$hours" \
    -v width=$((columns * cell)) -v height=$((rows * cell)) '
    function scatter(size) {
      seed = (seed * 16807) % 2147483647
      return int(size * (1.2 * seed / 2147483647 - 0.1))
    }
    BEGIN {
      seed = 1
      split("31 28 31 30 31 30 31 31 30 31 30 31", days)
      print "herd,time,x,y"
      for (n = 0; n < fixes; n++) {
        day = int(n * hours / 24)
        year = 2001 + int(day / 365)
        day %= 365
        for (month = 1; day >= days[month]; month++) day -= days[month]
        for (herd = 0; herd < herds; herd++) {
          x = scatter(width) - 7000
          y = scatter(height) + 300
          printf "elephant-%d,%d-%02d-%02dT%02d:00:00Z,%d,%d\n",
            herd, year, month, day + 1, n * hours % 24, x, y
        }
      }
    }' > fixes.csv

  # These are set from outside, since threads.sh would pass if --threads were ignored.
  for threads in 1 3 8; do
    STET_CORES=$threads "$PROGRAM" map plan.json fixes.csv --out "$threads" > report
    mv report "$threads/"
    diff -r 1 "$threads"
  done

  on_map=$(sum_grid 1/all-year.seconds.asc)
  off_map=$(year_off_map 1/report)
  actual="$(grep -c '^elephant-' 1/report) herds, $((on_map + off_map)) seconds"
  expected="$herds herds, $((herds * (fixes - 1) * hours * 3600)) seconds"
  echo "$name: expected $expected, and found $actual"
  [ "$on_map" -gt 0 ]
  [ "$actual" = "$expected" ]
}

#     name             columns rows cell   error herds fixes hours
check 'two large tiles'    520   64  100      20     1 $many     1
check 'heavy tails'         64  990  100    2500     2   150   170
check 'nine large tiles'  1000 1000   10       5     3    40    12
check 'hours in a cell'      2    2 5000       1   200    30    40
check 'one cell'             1    1    1     300     2   600     3
