#!/bin/sh
# Puts an input where each file of a run would be saved, and hands it over in each way that a shell
# can. The run has to be refused before it saves anything, and the input has to survive.
set -e

cat > plan.json <<END
{"map": {"west": 0, "south": 0, "cell_meters": 100, "columns": 3, "rows": 2},
 "herds": [{"name": "oryx", "species": "oryx", "head": 10}],
 "seasons": [{"name": "wet", "months": [1, 2, 3, 4, 5, 6]},
             {"name": "dry", "months": [7, 8, 9, 10, 11, 12]}]}
END
cat > fixes.csv <<END
herd,time,x,y
oryx,2024-01-01T00:00:00Z,50,50
oryx,2024-01-01T01:00:00Z,250,150
END

# Runs $command into the folder maps, with the file $2 as the input that $1 describes.
map() {
  case $1 in
    plan-named) "$PROGRAM" "$command" "$2" fixes.csv --out maps ;;
    plan-device) "$PROGRAM" "$command" /dev/stdin fixes.csv --out maps < "$2" ;;
    fixes-named) "$PROGRAM" "$command" plan.json "$2" --out maps ;;
    fixes-linked) ln -sf "$2" link && "$PROGRAM" "$command" plan.json link --out maps ;;
    fixes-device) "$PROGRAM" "$command" plan.json /dev/stdin --out maps < "$2" ;;
    fixes-dash) "$PROGRAM" "$command" plan.json - --out maps < "$2" ;;
  esac > report
}

for command in map pressure; do
  rm -rf expected
  "$PROGRAM" "$command" plan.json fixes.csv --out expected > report

  for way in plan-named plan-device fixes-named fixes-linked fixes-device fixes-dash; do
    case $way in plan-*) input=plan.json ;; *) input=fixes.csv ;; esac

    # An input under any other name may share the folder.
    rm -rf maps && mkdir maps && cp "$input" maps/input
    map "$way" maps/input
    cmp "$input" maps/input
    diff -r -x input expected maps

    for name in $(ls expected); do
      echo "$way: $name"
      rm -rf maps && mkdir maps && cp "$input" "maps/$name"
      status=0
      map "$way" "maps/$name" 2> message || status=$?
      cmp "$input" "maps/$name"
      [ "$status: $(cat message)" = "2: rangemap: $name would replace an input" ]
      [ "$(ls -A maps)" = "$name" ]
    done
  done
done
