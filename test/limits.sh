#!/bin/sh
# Runs the built program at the ends of its ranges: the strongest element at the highest price,
# under a shower that never stops, for ten years. The total cost is then too large for 64 bits.
set -eu
examples=$(dirname "$0")/../examples

cat > house.json <<'HOUSE'
{
  "heater": {
    "tank": {"litres": 2000, "height_mm": 300, "loss_kwh_per_day": 20},
    "bottom": {"watts": 20000, "height_mm": 0, "thermostat": {"height_mm": 299, "degrees": 90}},
    "cycle": {"degrees": 90, "hold_minutes": 1440, "every_days": 365, "start": "23:59"}
  },
  "water": {
    "showers": [{"at": "23:59", "minutes": 1440, "litres_per_minute": 100}],
    "mains_degrees": [0],
    "air_degrees": [-20]
  },
  "tariff": {"import_cents": 1000, "feed_in_cents": 1000},
  "options": [
    {"name": "Timer", "bottom_hours": ["00:00-24:00"], "controlled_load_cents": -1000},
    {"name": "Diverter", "install_dollars": 1000000, "diverts_solar": true}
  ]
}
HOUSE

python3 "$examples/make_year.py" 60 3650 > decade.csv
"$PROGRAM" house.json decade.csv --months > report.txt
cat report.txt

# The cycle can never finish, so the element uses 480 kWh a day, at $10 each.
grep -q '^Cost  *-\$17,520,000.00  *\$17,520,000.00$' report.txt
grep -q '^Too cool showers  *3,650  *3,650$' report.txt
grep -q '^Diverter  *Timer .* cycle overdue$' report.txt
[ "$(grep -c 'overdue on 3,\{0,1\}650 days' report.txt)" = 2 ]

"$PROGRAM" house.json decade.csv --day 2035-12-29 > day.txt
[ "$(grep -c '3000 L TOO COOL, bottom cycle 10.00 kWh$' day.txt)" = 96 ]
