# Reviews

## 2027-01-08, of 78b750e

One bug was found. Below, "the example" is examples/house.json with `python3 examples/make_year.py`.

### What was tried
- 3,000 generated houses, with values at the ends of their ranges, trips, gaps, a heater column and
  both changes of clock. None panicked. Filling, refusals, and the counts of showers and away days all
  matched a separate model, and `--day` showed no timer or diverter on an away day.
- Odd files: a BOM, CR LF, quotes, repeated columns, a file cut short or given twice, pipes, odd
  numbers in every unit, the years 0000 and 9999, and bad trips. Each was read or clearly refused,
  apart from the cases for the owner below.
- The same house with and without a short trip, over some 400 settings of the cycle and the heater.
- Ten years of 1-minute readings, which took 8 s.

### Bug: one day away can force a cycle every night for the rest of the year
**Input.** The example, with a daily cycle and a timer that starts at midnight:

    python3 examples/make_year.py > year.csv
    sed -e 's/"degrees": 62/"degrees": 65/; s/22:00-07:00/00:00-06:00/' \
        -e 's/"every_days": 7, "start": "12:00"/"every_days": 1, "start": "23:00"/' \
        examples/house.json > home.json
    sed '1a "away": [{"from": "2026-01-10", "to": "2026-01-10"}],' home.json > trip.json
    tmp/main home.json year.csv
    tmp/main trip.json year.csv

**What it did,** with no warning:

| | No trip | Away on 10 January |
|-|-|-|
| Off-peak's cost | $693.12 | $823.50 |
| Off-peak's days forcing a cycle | 0 | 356 |
| The diverter saves over Off-peak, a year | $405.82 | $535.45 |
| The diverter pays back in | 3 yr 0 mo | 2 yr 3 mo |

**The right answer** is a few forced days around the trip, a cost near $693 and a payback near 3 years.
The timer alone meets the cycle on every day that the household is home, so one day away in January
can't add $130 to the year. With the thermostat at 70, the same trip forces 3 days and saves 49 cents.

`--day 2026-11-10` shows it ten months on. The timer takes the water to 65 and it stays above 60 until
after 02:00, which is a full hold of its own, and NOTES.md says that a timer's heat counts. Yet another
cycle is forced at 23:00 that same day, at the house's price.

It needs no trip. With the thermostat left at 62, home.json forces 213 days, though none from January to
March. With a daily cycle at 21:00, a hold of 120 minutes and the bottom element at 50 mm, two days
away do the same to the example's own 22:00-07:00 timer. It was only seen with `every_days` of 1.

Each night taken alone can be read as keeping the rule that a late cycle "doesn't put the next one
back", so mending this may mean rewording that rule.

### For the owner to decide
Each of these follows README.md or NOTES.md, but could mislead a customer.

1. **A heater column with any other name is ignored,** such as `Heater (kW)` or `hot_water_kw`. With a
   3.6 kW heater in `house` from 10:00 to 12:00, the example's day timer costs $916.67 and not $529.18,
   and "never" pays back. That's the harm for which a bare `heater` is refused.
2. **Daylight saving can go unnoticed.** January to March on a summer clock, without the option, has
   the diverter paying back against the day timer in 3 yr 4 mo and not 4 yr 2 mo. A whole year is
   misread too if the portal merges April's repeated hour and leaves blank rows in October's skipped
   one. The day timer then costs $554.16 and not $529.18, and with the option that file is refused.
3. **Energy readings whose interval changes are misread.** With June in 30-minute kWh rows and the rest
   in 5-minute ones, June's powers are six times too high. The diverter has 78 cool showers and not
   119, and the only hint is the note of filled readings. In kW, the same file gives 122.
4. **A trip in a short file is scaled to a year.** Three days away in the example's first 11 move the
   diverter's payback from 2 yr 9 mo to 3 yr 6 mo. The note on scaling mentions only the seasons.
5. **A trip at the end of the readings cools their first morning.** Away from 24 to 31 December, the
   day timer's tank is at 39 °C on the 1 January before it.
6. **Cycles are paid for while the heater is "off".** This is the open question in NOTES.md. Six weeks
   away force six cycles for Off-peak, which use 36.5 kWh.
7. **A cycle ignores the water below the bottom element.** With that element at 450 mm, 30% of the tank
   is at 11 to 31 °C through a July hold, and there's no warning.

### What's called proved
In a scratch copy, each of these slips left the claims of the function that it's in, or that uses it,
proved. The tests weren't run on them. README.md now calls these jobs only tested.
- A draw that's larger than a layer is judged by its first part alone.
- Every cost is ten times too high.
- The tank gains heat from colder air.
- An option with no diverter diverts solar power.
