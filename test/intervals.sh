#!/bin/sh
# Runs the built program on the example's year, as energy with June in half hours.
set -eu
examples=$(dirname "$0")/../examples
house=$examples/house.json
python3 "$examples/make_year.py" > year.csv

awk -F, -v OFS=, '
  NR == 1 { print "time,solar_kwh,house_kwh"; next }
  !/^2026-06/ { print $1, $2 / 12, $3 / 12; next }
  /:[03]0,/ { print $1, $2 / 2, $3 / 2 }' year.csv > energy.csv
code=0
"$PROGRAM" "$house" energy.csv 2> energy.txt || code=$?
[ "$code" = 2 ]

# June's twelfth step ends at 06:00 on the year's 152nd day.
grep -q "line $((2 + 151 * 288 + 12)): the interval changes from 5 to 30 minutes" energy.txt
