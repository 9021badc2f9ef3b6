#!/bin/sh
# Joins logs that are long enough for several cores, and cuts the last one off, by file and by pipe.
set -e
. "$(dirname "$0")/common.sh"

# expect_report CODE LOG REPORT
expect_report() {
  expect_exit "$1" "$2" > by_file.txt 2> /dev/null
  cat "$2" | expect_exit "$1" > by_pipe.txt 2> /dev/null
  cmp "$3" by_file.txt
  cmp "$3" by_pipe.txt
}

# expect_different_header LOG LINE
expect_different_header() {
  problem="line $2 is a header that differs from the first"
  expect_exit 2 "$1" > by_file.txt 2>&1
  cat "$1" | expect_exit 2 > by_pipe.txt 2>&1
  echo "fishlots: $1: $problem" | cmp - by_file.txt
  echo "fishlots: standard input: $problem" | cmp - by_pipe.txt
}

readable_night 100000 > usual.csv
awk -F, -v OFS=, '{ print $1, $2, $3, $4, $5, $7, $6 }' usual.csv > temp_last.csv

for log in usual.csv temp_last.csv; do
  { cat $log; sed '1s/.*//' $log; sed '1s/.*//' $log; } | expect_exit 0 > blanked.txt
  cat $log $log $log > joined.csv
  expect_report 0 joined.csv blanked.txt
done

# The fish was at 12.5 °C.
{ cat joined.csv; echo junk; } | expect_exit 1 > damaged.txt 2> /dev/null
{ cat joined.csv; printf Havbris,COD,whole,700,3400,2027-01-06T22:10:00Z,1; } > cut.csv
expect_report 1 cut.csv damaged.txt

# From this line on, every 30,000th is a different header. The blank lines fill several batches in
# one part.
{ cat usual.csv; awk 'BEGIN { while (n++ < 200000) print "" }'; } > long.csv
for line in 2 5000 65537 90000 170000 290000; do
  awk -v first=$line '
    NR >= first && (NR - first) % 30000 == 0 { $0 = "boat,species,state,weight_g,length_mm,temp_c,caught_at" }
    { print }
  ' long.csv > mixed.csv
  expect_different_header mixed.csv $line
done
