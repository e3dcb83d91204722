#!/bin/sh
# Runs the built program on the example's year, with a heater column under another name.
set -eu
examples=$(dirname "$0")/../examples
house=$examples/house.json
python3 "$examples/make_year.py" > year.csv

awk -v OFS=, '{ print $0, (NR == 1 ? "Heater (kW)" : 0) }' year.csv > named.csv
"$PROGRAM" "$house" named.csv > named.txt
grep -q '^Note: ignored 1 column, ' named.txt
