# What the scripts in test/ and slow/ share. With no #! line, this isn't run as one of them.

project=$(dirname "$0")/..

# Prints the sum of the cells in an Esri grid.
sum_grid() {
  awk 'NR > 5 { for (i = 1; i <= NF; i++) sum += $i } END { printf "%.0f", sum }' "$1"
}

# Prints the year's seconds off the map, from what map printed.
year_off_map() {
  awk '$1 == "all-year" { print $3 }' "$1" | tr -d ,
}

# resized_example CELL_METERS COLUMNS ROWS [HERDS]
# Prints example/plan.json with other cells, and with any entries for its list of herds. It fails
# unless it finds each setting just once, so a script can't go on with the wrong map.
resized_example() {
  awk -v cell_meters="$1" -v columns="$2" -v rows="$3" -v herds="$4" '
    function set(name, value) {
      found[name] += gsub("\"" name "\" *: *[0-9]+", "\"" name "\": " value)
    }
    {
      set("cell_meters", cell_meters)
      set("columns", columns)
      set("rows", rows)
      if (herds != "") found["map"] += gsub(/"map"/, "\"herds\": [" herds "], &")
      print
    }
    END { for (name in found) if (found[name] != 1) exit 1 }' "$project/example/plan.json"
}

# same_on_any_threads FOLDER ARGUMENT...
# Runs the program with 1, 2, 3 and 8 threads, which have to give the same bytes. Its files are left
# in FOLDER, with what it printed in FOLDER/report.
same_on_any_threads() (
  folder=$1
  shift
  for threads in 1 2 3 8; do
    STET_CORES=8 "$PROGRAM" "$@" --out latest --threads "$threads" > report
    mv report latest/
    if [ "$threads" = 1 ]; then cp -R latest "$folder"; else diff -r "$folder" latest; fi
    rm -r latest
  done
)

# write_crowded_survey HEAD
# Writes plan.json and fixes.csv, for 292,471 herds of a million with one fix each, and a tracked
# herd called last. With a HEAD of 208,677 in that, they have the most animals that pressure takes.
write_crowded_survey() {
  awk -v head="$1" 'BEGIN {
    print "{\"map\": {\"west\": 0, \"south\": 0, \"cell_meters\": 1000, \"columns\": 1, \"rows\": 1},"
    print "\"seasons\": [{\"name\": \"any\", \"months\": [1, 2, 3, 4, 5, 6, 7, 8, 9, 10, 11, 12]}],"
    print "\"herds\": ["
    print "herd,time,x,y" > "fixes.csv"
    for (n = 0; n < 292471; n++) {
      print "{\"name\": \"" n "\", \"species\": \"gnu\", \"head\": 1000000},"
      print n ",2024-01-01T00:00:00Z,500,500" > "fixes.csv"
    }
    print "{\"name\": \"last\", \"species\": \"gnu\", \"head\": " head "}], \"max_gap_minutes\": 14400}"
    print "last,2024-01-01T00:00:00Z,500,500\nlast,2024-01-08T00:00:00Z,500,500" > "fixes.csv"
  }' > plan.json
}
