#!/bin/sh
# The packing list may be sent to where the report is going. Neither is lost, and the list is first.
set -e
. "$(dirname "$0")/common.sh"

touch out.txt
ln -s out.txt soft.txt
ln out.txt hard.txt

# Short lists and long ones are written in different ways.
for count in 10 200000; do
  readable_night $count > night.csv
  fishlots --packing-list boxes.csv night.csv > report.txt

  for name in /dev/stdout /dev/fd/1 out.txt "$PWD/out.txt" soft.txt hard.txt; do
    fishlots --packing-list "$name" night.csv > out.txt
    fishlots --packing-list "$name" night.csv >> out.txt
    cat boxes.csv report.txt boxes.csv report.txt | cmp - out.txt
  done

  expect_exit 3 --packing-list /dev/stdout night.csv > /dev/full 2> /dev/null
done

# The long list is more than a pipe holds, so some of it is lost. A pipeline hides the failure of
# its first command, so a file shows that the check passed.
{ expect_exit 3 --packing-list /dev/stdout night.csv 2> /dev/null && touch passed; } | true
[ -e passed ]
