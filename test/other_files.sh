#!/bin/sh
# The packing list replaces nothing but another one, by any name, and can still go to a stream.
set -e
. "$(dirname "$0")/common.sh"

# pack_into FILE CODE
pack_into() { expect_exit "$2" --packing-list "$1" night.csv > report.txt; }

ln -s old.csv soft.csv
ln -s soft.csv softer.csv
mkfifo pipe

# Short lists and long ones are written in different ways.
for count in 10 200000; do
  readable_night $count > night.csv
  pack_into boxes.csv 0

  heading=lot,box,line,weight_g
  for name in old.csv soft.csv softer.csv hard.csv; do
    for text in '\n' "$heading" "$heading\r\n" "$heading,note\n" "\357\273\277$heading\n"; do
      printf "$text" > old.csv
      ln -f old.csv hard.csv
      pack_into $name 2 2> error.txt
      grep -q "won't replace $name" error.txt
      [ ! -s report.txt ]
      printf "$text" | cmp - $name
    done

    for text in '' "$heading\n" "$heading\n1,1,8,9120\n"; do
      printf "$text" > $name
      pack_into $name 0
      cmp boxes.csv $name
    done
  done

  pack_into /dev/null 0
  pack_into /dev/fd/3 0 3> third.csv
  cmp boxes.csv third.csv

  echo earlier > errors.txt
  pack_into /dev/stderr 0 2>> errors.txt
  pack_into /dev/fd/2 0 2>> errors.txt
  echo earlier | cat - boxes.csv boxes.csv | cmp - errors.txt

  timeout 60 cmp boxes.csv pipe &
  pack_into pipe 0
  wait $!
done

pack_into . 3 2> /dev/null
pack_into missing/boxes.csv 3 2> /dev/null
