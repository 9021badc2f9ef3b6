#!/bin/sh
# The packing list may be sent to where the report is going. Neither is lost, and the list is first.
set -e

demo=$(dirname "$0")/../demo

run() {
  code=0
  "$PROGRAM" --rules "$demo/rules.json" --at 2027-01-07T06:00:00+01:00 --packing-list "$1" \
    night.csv 2> /dev/null || code=$?
  echo "$code" > code.txt
}

expect_exit() {
  [ "$(cat code.txt)" = "$1" ] || { echo "expected exit code $1, but got $(cat code.txt)"; exit 1; }
}

touch out.txt
ln -s out.txt soft.txt
ln out.txt hard.txt

# Short lists and long ones are written in different ways.
for count in 10 200000; do
  awk -v count=$count -f "$demo/night.awk" | grep -v ERR > night.csv
  run boxes.csv > report.txt

  for name in /dev/stdout /dev/fd/1 out.txt "$PWD/out.txt" soft.txt hard.txt; do
    run "$name" > out.txt
    expect_exit 0
    run "$name" >> out.txt
    cat boxes.csv report.txt boxes.csv report.txt | cmp - out.txt
  done

  run /dev/stdout > /dev/full
  expect_exit 3
done

# The long list is more than a pipe holds, so some of it is lost.
run /dev/stdout | true
expect_exit 3
