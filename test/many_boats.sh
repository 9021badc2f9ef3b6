#!/bin/sh
# A batch numbers its lines, boats and groups in 16 bits. This fills one with as many as it can have.
set -e
. "$(dirname "$0")/common.sh"

# The blank lines make the log long enough for its first part to hold all the fish.
awk 'BEGIN {
  print "boat,species,state,length_mm,weight_g,temp_c,caught_at"
  for (n = 0; n < 70000; n++) printf "%d,COD,whole,600,2000,1,2027-01-07T04:00:00Z\n", n
  for (n = 0; n < 60000; n++) printf "%1000s\n", ""
}' > night.csv

fishlots --packing-list boxes.csv night.csv > report.txt

awk -F, '
  NR > 1 && ($1 != NR - 1 || $2 != 1 || seen[$3]++) { print "boats share a lot: " $0; exit 1 }
  END { if (NR != 70001) { print "a fish is missing"; exit 1 } }
' boxes.csv
grep -q '^Total  *70000  *140000.000  *0.000  *140000.000  *140000.000$' report.txt

rules_in_landing_order > landing.json
rules=landing.json
fishlots --packing-list boxes.csv night.csv > report.txt
awk 'BEGIN {
  print "lot,box,line,weight_g"
  for (n = 1; n <= 70000; n++) printf "%d,1,%d,2000\n", n, n + 1
}' | cmp - boxes.csv
