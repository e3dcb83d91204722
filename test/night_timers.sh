#!/bin/sh
# Runs the built program on the example's year, with one day away and a daily cycle that runs into
# a night timer's hours.
set -eu
examples=$(dirname "$0")/../examples
house=$examples/house.json
python3 "$examples/make_year.py" > year.csv

python3 - "$house" > trip.json <<'HOUSE'
import json, sys

house = json.load(open(sys.argv[1]))
house["heater"]["bottom"]["thermostat"]["degrees"] = 63
house["heater"]["cycle"].update(every_days=1, start="23:00")
house["options"][0]["bottom_hours"] = ["00:00-06:00"]
house["away"] = [{"from": "2026-01-10", "to": "2026-01-10"}]
json.dump(house, sys.stdout)
HOUSE

"$PROGRAM" trip.json year.csv > trip.txt
grep -q '^Cost  *\$686\.' trip.txt
grep -q '^Days forcing a cycle  *2 ' trip.txt
