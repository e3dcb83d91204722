#!/bin/sh
# Runs the built program on the example's year, changed in ways that could give a wrong payback.
set -eu
examples=$(dirname "$0")/../examples
house=$examples/house.json
python3 "$examples/make_year.py" > year.csv

# An inverter with an export limit, and a heater column under another name.
sed 's/"export_limit_watts": 5000/"export_limit_watts": 1500/' "$house" > limited.json
awk -F, -v OFS=, '
  NR == 1 { print $0, "Heater (kW)" }
  NR > 1 { if ($2 > $3 + 1.5) $2 = $3 + 1.5; print $0, 0 }' year.csv > held.csv
at_limit=$(awk -F, 'NR > 1 && $2 - $3 > 1.4495 { count++ } END { print count }' held.csv)
"$PROGRAM" limited.json held.csv > held.txt
grep -q '^Note: ignored 1 column, ' held.txt
tr -d , < held.txt | grep -q "^Note: $at_limit of 105120 readings sit at the export limit"

# One day away, with a daily cycle that runs into a night timer's hours.
sed -e 's/"degrees": 62/"degrees": 63/; s/22:00-07:00/00:00-06:00/' \
  -e 's/"every_days": 7, "start": "12:00"/"every_days": 1, "start": "23:00"/' \
  -e '1 s/$/"away": [{"from": "2026-01-10", "to": "2026-01-10"}],/' "$house" > trip.json
"$PROGRAM" trip.json year.csv > trip.txt
grep -q '^Cost  *\$686\.' trip.txt
grep -q '^Days forcing a cycle  *2 ' trip.txt

# An outage from 1 to 14 March.
sed '/^2026-03-01 00:00/,/^2026-03-14 23:55/ s/,.*/,0,0/' year.csv > zeros.csv
sed 's/,0,0$/,,/' zeros.csv > blanks.csv
"$PROGRAM" "$house" zeros.csv > zeros.txt
"$PROGRAM" "$house" blanks.csv | diff - zeros.txt
grep -q '^Too cool showers  *0  *0  *118 ' zeros.txt

# Energy, with June in half hours. Its twelfth step ends at 06:00 on the year's 152nd day.
awk -F, -v OFS=, '
  NR == 1 { print "time,solar_kwh,house_kwh"; next }
  !/^2026-06/ { print $1, $2 / 12, $3 / 12; next }
  /:[03]0,/ { print $1, $2 / 2, $3 / 2 }' year.csv > energy.csv
code=0
"$PROGRAM" "$house" energy.csv 2> energy.txt || code=$?
[ "$code" = 2 ]
grep -q "line $((2 + 151 * 288 + 12)): the interval changes from 5 to 30 minutes" energy.txt
