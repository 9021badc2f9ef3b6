#!/bin/sh
# Runs 400,000 fish through the built program, and audits what it writes against the log.
set -e
. "$(dirname "$0")/common.sh"

night 400000 > night.csv
expect_exit 1 --packing-list boxes.csv night.csv > report.txt

awk -F, '
  function check(holds, problem) { if (!holds) { print problem ": " $0; exit 1 } }
  function kg(grams) { return sprintf("%.3f", grams / 1000) }
  BEGIN { box_limit["COD"] = 25000; box_limit["PLE"] = 20000; box_limit["MAC"] = 15000 }
  FNR == 1 { next }

  FILENAME == "night.csv" {
    kind[FNR] = $1 " " $2 " " $3; weight[FNR] = $5; limit[FNR] = box_limit[$2]; landed += $5
  }

  FILENAME == "boxes.csv" {
    check(!seen[$3]++ && weight[$3] == $4, "a fish is repeated, or has the wrong weight")
    packed++
    if ($1 == "inspection") { held += $4; next }
    if (!lot_fish[$1]++) { lot_kind[$1] = kind[$3]; lots++ }
    check(lot_kind[$1] == kind[$3], "a lot is mixed")
    lot_grams[$1] += $4; lot_boxes[$1] = $2; box[$1, $2] += $4
    check(box[$1, $2] <= limit[$3] || box[$1, $2] == $4, "a box is overweight")
  }

  FILENAME == "report.txt" {
    n = split($0, word, " ")
    if (n == 0) is_past_catalog = 1
    if (!is_past_catalog && FNR > 2) {
      lot = word[1]; listed++
      check(word[n - 2] == lot_boxes[lot] && word[n - 1] == lot_fish[lot], "a count is wrong")
      check(word[n] == kg(lot_grams[lot]), "a lot has the wrong weight")
    }
    if (word[1] == "Total") total = word[2] " " word[3] " " word[4] " " word[5]
  }

  END {
    check(packed == 400000 && listed == lots, "a fish or a lot is missing")
    check(total == packed " " kg(landed - held) " " kg(held) " " kg(landed), "the total is wrong")
  }
' night.csv boxes.csv report.txt

# The log is protected when it's standard input, too.
expect_exit 2 --packing-list night.csv < night.csv

# A pipe delivers the log in pieces of other sizes.
cat night.csv | expect_exit 1 > piped.txt
cmp report.txt piped.txt

# Quotes make the first part slow to read, so the later ones are graded before it.
sed '2,20000s/[^,]*$/"&"/' night.csv > slow_start.csv
cat slow_start.csv | expect_exit 1 | cmp report.txt -
expect_exit 1 slow_start.csv | cmp report.txt -

# The packing list can go to a pipe, or through a link.
ln -s linked.csv link.csv
expect_exit 1 --packing-list link.csv night.csv > /dev/null
cmp boxes.csv linked.csv
cat boxes.csv report.txt > both.txt
expect_exit 1 --packing-list /dev/stdout < night.csv | cmp both.txt -
