#!/bin/sh
# Runs the built program on the example's year, as an inverter with an export limit records it.
set -eu
examples=$(dirname "$0")/../examples
house=$examples/house.json
python3 "$examples/make_year.py" > year.csv

python3 - "$house" > limited.json <<'HOUSE'
import json, sys

house = json.load(open(sys.argv[1]))
house["tariff"]["export_limit_watts"] = 1500
json.dump(house, sys.stdout)
HOUSE

awk -F, -v OFS=, 'NR > 1 && $2 > $3 + 1.5 { $2 = $3 + 1.5 } { print }' year.csv > held.csv
at_limit=$(awk -F, 'NR > 1 && $2 - $3 > 1.4495 { count++ } END { print count }' held.csv)
"$PROGRAM" limited.json held.csv > held.txt
tr -d , < held.txt | grep -q "^Note: $at_limit of 105120 readings sit at the export limit"
