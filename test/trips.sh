#!/bin/sh
# Runs the built program for ten years, with a trip on every weekend.
set -eu
examples=$(dirname "$0")/../examples

python3 - "$examples/house.json" > house.json <<'TRIPS'
import datetime, json, sys

house = json.load(open(sys.argv[1]))
saturdays = [datetime.date(2026, 1, 3) + datetime.timedelta(weeks=week) for week in range(-9, 530)]
house["away"] = [{"from": str(day), "to": str(day + datetime.timedelta(1))} for day in saturdays]
json.dump(house, sys.stdout)
TRIPS

python3 "$examples/make_year.py" 60 3650 > decade.csv
"$PROGRAM" house.json decade.csv > report.txt
cat report.txt

# There are 521 weekends and a last Saturday, which leaves 2,607 weekdays with four showers.
grep -q '^Note: away on 1,043 of 3,650 days.$' report.txt
grep -q '^Comfortable showers  *10,428 ' report.txt
if grep Warning report.txt; then exit 1; fi
