# What the scripts in test/ and slow/ share. With no #! line, this isn't run as one of them.

project=$(dirname "$0")/..

# Prints the sum of the cells in an Esri grid.
sum_grid() {
  awk 'NR > 5 { for (i = 1; i <= NF; i++) sum += $i } END { printf "%.0f", sum }' "$1"
}

# Prints the year's seconds off the map, from what map printed.
year_off_map() {
  awk '$1 == "all-year" { print $3 }' "$1" | tr -d ,
}

# resized_example CELL_METERS COLUMNS ROWS [HERDS]
# Prints example/plan.json with other cells, and with any entries for its list of herds. It fails
# unless it finds each setting just once, so a script can't go on with the wrong map.
resized_example() {
  awk -v cell_meters="$1" -v columns="$2" -v rows="$3" -v herds="$4" '
    function set(name, value) {
      found[name] += gsub("\"" name "\" *: *[0-9]+", "\"" name "\": " value)
    }
    {
      set("cell_meters", cell_meters)
      set("columns", columns)
      set("rows", rows)
      if (herds != "") found["map"] += gsub(/"map"/, "\"herds\": [" herds "], &")
      print
    }
    END { for (name in found) if (found[name] != 1) exit 1 }' "$project/example/plan.json"
}

# same_on_any_threads FOLDER ARGUMENT...
# Runs the program with 1, 2, 3 and 8 threads, which have to give the same bytes. Its files are left
# in FOLDER, with what it printed in FOLDER/report.
same_on_any_threads() (
  folder=$1
  shift
  for threads in 1 2 3 8; do
    STET_CORES=8 "$PROGRAM" "$@" --out latest --threads "$threads" > report
    mv report latest/
    if [ "$threads" = 1 ]; then cp -R latest "$folder"; else diff -r "$folder" latest; fi
    rm -r latest
  done
)
