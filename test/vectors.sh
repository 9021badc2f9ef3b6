#!/bin/sh
# Other tests run vector code a lane at a time. This compares the built program's SIMD reader with
# its general reader, which takes any log that has an extra column.
set -e
. "$(dirname "$0")/common.sh"

night 100000 > usual.csv
sed 's/$/,belt/' usual.csv > wide.csv

# At the second time, the night's later catches come after the sale opens.
for sale_time in 2027-01-07T06:00:00+01:00 2027-01-06T12:00:00.5-03:30; do
  for log in usual wide; do
    expect_exit 1 --packing-list $log.boxes $log.csv > $log.txt 2> /dev/null
  done

  cmp usual.txt wide.txt
  cmp usual.boxes wide.boxes
done
