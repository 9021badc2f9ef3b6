#!/bin/sh
# The packing list replaces nothing but another one, by any name, and can still go to a stream.
set -e

demo=$(dirname "$0")/../demo

expect_exit() {
  code=0
  "$PROGRAM" --rules "$demo/rules.json" --at 2027-01-07T06:00:00+01:00 --packing-list "$2" \
    night.csv > report.txt || code=$?
  [ "$code" = "$1" ] || { echo "expected exit code $1 for $2, but got $code"; exit 1; }
}

ln -s old.csv soft.csv
ln -s soft.csv softer.csv
mkfifo pipe

# Short lists and long ones are written in different ways.
for count in 10 200000; do
  awk -v count=$count -f "$demo/night.awk" | grep -v ERR > night.csv
  expect_exit 0 boxes.csv

  heading=lot,box,line,weight_g
  for name in old.csv soft.csv softer.csv hard.csv; do
    for text in '\n' "$heading" "$heading\r\n" "$heading,note\n" "\357\273\277$heading\n"; do
      printf "$text" > old.csv
      ln -f old.csv hard.csv
      expect_exit 2 $name 2> error.txt
      grep -q "won't replace $name" error.txt
      [ ! -s report.txt ]
      printf "$text" | cmp - $name
    done

    for text in '' "$heading\n" "$heading\n1,1,8,9120\n"; do
      printf "$text" > $name
      expect_exit 0 $name
      cmp boxes.csv $name
    done
  done

  expect_exit 0 /dev/null
  expect_exit 0 /dev/fd/3 3> third.csv
  cmp boxes.csv third.csv

  echo earlier > errors.txt
  expect_exit 0 /dev/stderr 2>> errors.txt
  expect_exit 0 /dev/fd/2 2>> errors.txt
  echo earlier | cat - boxes.csv boxes.csv | cmp - errors.txt

  timeout 60 cmp boxes.csv pipe &
  expect_exit 0 pipe
  wait $!
done

expect_exit 3 . 2> /dev/null
expect_exit 3 missing/boxes.csv 2> /dev/null
