#!/bin/sh
# Joins logs that are long enough for several cores, and cuts the last one off, by file and by pipe.
set -e

demo=$(dirname "$0")/../demo

# Prints the report, and then the exit code.
run() {
  code=0
  "$PROGRAM" --rules "$demo/rules.json" --at 2027-01-07T06:00:00+01:00 "$@" 2> /dev/null || code=$?
  echo "exit $code"
}

expect_same() {
  run "$1" | cmp "$2" -
  cat "$1" | run | cmp "$2" -
}

awk -v count=100000 -f "$demo/night.awk" | grep -v ERR > usual.csv
awk -F, -v OFS=, '{ print $1, $2, $3, $4, $5, $7, $6 }' usual.csv > temp_last.csv

for log in usual.csv temp_last.csv; do
  { cat $log; sed '1s/.*//' $log; sed '1s/.*//' $log; } | run > blanked.txt
  grep -q '^exit 0$' blanked.txt
  cat $log $log $log > joined.csv
  expect_same joined.csv blanked.txt
done

# The fish was at 12.5 °C.
{ cat joined.csv; echo junk; } | run > damaged.txt
grep -q '^exit 1$' damaged.txt
{ cat joined.csv; printf Havbris,COD,whole,700,3400,2027-01-06T22:10:00Z,1; } > cut.csv
expect_same cut.csv damaged.txt

expect_refusal() {
  message="fishlots: $1: line $2 is a header that differs from the first"
  shift 2
  code=0
  "$PROGRAM" --rules "$demo/rules.json" --at 2027-01-07T06:00:00+01:00 "$@" > out.txt 2>&1 || code=$?
  [ "$code $(cat out.txt)" = "2 $message" ] || { echo "expected: $message"; exit 1; }
}

# From this line on, every 30,000th is a different header. The blank lines fill several batches in
# one part.
{ cat usual.csv; awk 'BEGIN { while (n++ < 200000) print "" }'; } > long.csv
for line in 2 5000 65537 90000 170000 290000; do
  awk -v first=$line '
    NR >= first && (NR - first) % 30000 == 0 { $0 = "boat,species,state,weight_g,length_mm,temp_c,caught_at" }
    { print }
  ' long.csv > mixed.csv
  expect_refusal mixed.csv $line mixed.csv
  cat mixed.csv | expect_refusal "standard input" $line
done
