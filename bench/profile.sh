#!/bin/sh
# The work that src/main.counts is taken from. After a change to the busiest code, run this from the
# project's top:
#
#     stet build bench/harbor.stet -o tmp/harbor && stet build --profile -- sh bench/profile.sh
set -e

tmp/harbor 4000000 > tmp/night.csv
tmp/harbor 2000000 --rounds 5 --haul-minutes 60 > tmp/rounds.csv

# Work that's left out can get slower, so these take the general reader's paths.
head -n 300000 tmp/night.csv | sed 's/$/,belt/' > tmp/wide.csv
head -n 100000 tmp/night.csv | sed 's/+01:00/.5Z/; 2~2s/,\([A-Z]*\),/,"\1",/; 3~9s/,/;/' > tmp/odd.csv

for log in night rounds wide odd; do
  tmp/main --rules bench/rules.json --at 2027-01-07T06:00:00+01:00 \
    --packing-list tmp/boxes.csv "tmp/$log.csv" > tmp/report.txt || [ $? = 1 ]
done

# This decides the last log's inspection list.
awk -F, '
  BEGIN { print "line,action,temp_c" }
  $1 == "inspection" { print $3 (NR % 2 ? ",correct,1" : ",condemn,") }
' tmp/boxes.csv > tmp/decisions.csv
tmp/main --rules bench/rules.json --at 2027-01-07T06:00:00+01:00 --decisions tmp/decisions.csv \
  --packing-list tmp/boxes.csv tmp/odd.csv > tmp/report.txt || [ $? = 1 ]

# Weeks later, every fish is too old, so this run's report is mostly its inspection list.
head -n 300000 tmp/night.csv > tmp/stale.csv
tmp/main --rules bench/rules.json --at 2027-01-27T06:00:00+01:00 \
  --packing-list tmp/boxes.csv tmp/stale.csv > tmp/report.txt || [ $? = 1 ]
