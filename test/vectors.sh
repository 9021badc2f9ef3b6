#!/bin/sh
# Other tests run vector code a lane at a time. This compares the built program's SIMD reader with
# its general reader, which takes any log that has an extra column.
set -e

demo=$(dirname "$0")/../demo

run() {
  "$PROGRAM" --rules "$demo/rules.json" --at "$1" --packing-list "$2.boxes" "$2.csv" > "$2.txt" \
    2> /dev/null || [ $? = 1 ]
}

compare() {
  sed 's/$/,belt/' usual.csv > wide.csv
  run "$1" usual
  run "$1" wide
  cmp usual.txt wide.txt
  cmp usual.boxes wide.boxes
}

# At the second time, the night's later catches come after the sale opens.
awk -v count=100000 -f "$demo/night.awk" > usual.csv
compare 2027-01-07T06:00:00+01:00
compare 2027-01-06T12:00:00.5-03:30
