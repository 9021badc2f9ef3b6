#!/bin/sh
# Sells 400,000 fish in landing order, and compares that with selling them by name, once each boat
# is named after the line of its first fish.
set -e
. "$(dirname "$0")/common.sh"

cp "$demo/rules.json" name.json
rules_in_landing_order > landing.json

# The boats land out of their names' order, and the first eleven come back at the end.
night 400000 |
  awk -F, -v OFS=, 'NR > 1 { $1 = "Boat " substr($1, 6) * 12 % 29 } { print }' > landing.csv
awk -F, -v OFS=, '
  NR > 1 { if (!($1 in first)) first[$1] = NR; $1 = sprintf("Line %06d", first[$1]) }
  { print }
' landing.csv > name.csv

# sell ORDER CODE ARGUMENT...
# Each run has a second of processor time, which a busy machine doesn't use up.
sell() (
  order=$1
  shift
  rules=$order.json
  ulimit -t 1
  expect_exit "$@" --packing-list "${order}_boxes.csv" > /dev/null
)

sell name 1 name.csv
sell landing 1 landing.csv
cmp name_boxes.csv landing_boxes.csv
cat landing.csv | sell landing 1
cmp name_boxes.csv landing_boxes.csv

awk -F, '
  BEGIN { print "line,action,freshness" }
  $1 == "inspection" { print $3 ",pass,A" }
' name_boxes.csv > decisions.csv
sell name 0 --decisions decisions.csv name.csv
sell landing 0 --decisions decisions.csv landing.csv
cmp name_boxes.csv landing_boxes.csv
