#!/bin/sh
# Runs the built program on the example's year, with an outage from 1 to 14 March.
set -eu
examples=$(dirname "$0")/../examples
house=$examples/house.json
python3 "$examples/make_year.py" > year.csv

sed '/^2026-03-01 00:00/,/^2026-03-14 23:55/ s/,.*/,0,0/' year.csv > zeros.csv
sed 's/,0,0$/,,/' zeros.csv > blanks.csv
[ "$(grep -c ',,$' blanks.csv)" = $((14 * 288)) ]
"$PROGRAM" "$house" zeros.csv > zeros.txt
"$PROGRAM" "$house" blanks.csv | diff - zeros.txt
grep -q '^Too cool showers  *0  *0  *118 ' zeros.txt
