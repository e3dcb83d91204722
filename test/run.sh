#!/bin/sh
# Runs the built program on the example house, with a year of readings for every minute.
set -eu
examples=$(dirname "$0")/../examples

python3 "$examples/make_year.py" 1 > year.csv
"$PROGRAM" "$examples/house.json" year.csv > report.txt
cat report.txt

# 2026 has 261 weekdays with four showers, and 104 other days with three.
tr -d , < report.txt | awk '
  /^Comfortable showers/ { for (i = 1; i <= 4; i++) total[i] += $(i + 2) }
  /^Too cool showers/ { for (i = 1; i <= 4; i++) total[i] += $(i + 3) }
  END { for (i = 1; i <= 4; i++) if (total[i] != 1356) exit 1 }'

if grep Warning report.txt; then exit 1; fi

code=0
"$PROGRAM" "$examples/house.json" missing.csv || code=$?
[ "$code" = 2 ]

# With a year of readings for every minute, the payback needs no caveats.
grep -q '^Diverter  *Day timer .* yr .* mo$' report.txt
if grep Note report.txt; then exit 1; fi
