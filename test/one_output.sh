#!/bin/sh
# The packing list may be sent to where the report is going. Neither is lost, and the list is first.
set -e

demo=$(dirname "$0")/../demo

run() {
  "$PROGRAM" --rules "$demo/rules.json" --at 2027-01-07T06:00:00+01:00 --packing-list "$1" night.csv \
    2> /dev/null || [ $? = 1 ]
}

cp "$demo/catch.csv" night.csv
run boxes.csv > report.txt
run out.txt > out.txt
cat boxes.csv report.txt | cmp - out.txt
