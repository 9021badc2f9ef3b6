#!/bin/sh
# Decides every inspected fish of 400,000, and compares the result with editing the log instead.
set -e
. "$(dirname "$0")/common.sh"

night 400000 > night.csv

section() { awk -v RS= -v title="^$1" '$0 ~ title' "$2"; }

expect_exit 1 --packing-list before.csv night.csv > before.txt

# edited.csv is the log as it's decided, and late.csv is the same with the ordinary fish blanked.
awk -F, -v OFS=, '
  BEGIN { print "line,action,freshness,boat,weight_g,temp_c" }
  FILENAME == "before.csv" { if ($1 == "inspection") held[$3]; next }
  !(FNR in held) { print > "edited.csv"; print (FNR == 1 ? $0 : "") > "late.csv"; next }
  FNR % 3 == 0 { $1 = "Boat 41"; $5 = int($5 / 2); $6 = 1; print FNR, "correct", "", $1, $5, $6 }
  FNR % 3 == 1 { $6 = 2.5; $7 = "2027-01-07T04:00:00Z"; print FNR, "pass,A,,," }
  FNR % 3 == 2 { $6 = 99; print FNR, "condemn,,,," }
  { print > "edited.csv"; print > "late.csv" }
' before.csv night.csv > decisions.csv

# It has a second of processor time, which a busy machine doesn't use up.
(ulimit -t 1; fishlots --decisions decisions.csv --packing-list after.csv night.csv > after.txt)

fishlots --packing-list late_boxes.csv late.csv > /dev/null
grep -q '^1,1,' late_boxes.csv
awk -F, -v OFS=, '
  FILENAME == "before.csv" { if ($1 != "inspection") { print; lots = $1 }; next }
  FNR > 1 { if ($1 != "inspection") $1 += lots; print }
' before.csv late_boxes.csv | cmp - after.csv

fishlots edited.csv > edited.txt
{ section SALE before.txt; section LANDING edited.txt; } > expected.txt
section '(SALE|LANDING)' after.txt | cmp - expected.txt

# Each decision's outcome is where the packing list has its fish.
section DECISIONS after.txt | awk 'NR > 2 { print $1, ($5 == "lot" ? $6 : "inspection") }' > outcomes.txt
awk -F, 'FILENAME == "after.csv" { lot[$3] = $1; next } FNR > 1 { print $1, lot[$1] }' \
  after.csv decisions.csv | cmp - outcomes.txt

# Either input can come through a pipe.
cat night.csv | fishlots --decisions decisions.csv | cmp - after.txt
cat decisions.csv | fishlots --decisions /dev/stdin night.csv | cmp - after.txt
