# Reviews

## 2027-01-08, of 78b750e

One bug was found. Below, "the example" is examples/house.json with `python3 examples/make_year.py`.

### What was tried
- 3,000 generated houses, with values at the ends of their ranges, trips, gaps, a heater column and
  both changes of clock. None panicked. Filling, refusals, and the counts of showers and away days all
  matched a separate model, and `--day` showed no timer or diverter on an away day.
- Odd files: a BOM, CR LF, quotes, repeated columns, a file cut short or given twice, pipes, odd
  numbers in every unit, the years 0000 and 9999, and bad trips. Each was read or clearly refused,
  apart from the cases for the owner below.
- The same house with and without a short trip, over some 400 settings of the cycle and the heater.
- Ten years of 1-minute readings, which took 8 s.

### Bug: one day away can force a cycle every night for the rest of the year
**Input.** The example, with a daily cycle and a timer that starts at midnight:

    python3 examples/make_year.py > year.csv
    sed -e 's/"degrees": 62/"degrees": 65/; s/22:00-07:00/00:00-06:00/' \
        -e 's/"every_days": 7, "start": "12:00"/"every_days": 1, "start": "23:00"/' \
        examples/house.json > home.json
    sed '1a "away": [{"from": "2026-01-10", "to": "2026-01-10"}],' home.json > trip.json
    tmp/main home.json year.csv
    tmp/main trip.json year.csv

**What it did,** with no warning:

| | No trip | Away on 10 January |
|-|-|-|
| Off-peak's cost | $693.12 | $823.50 |
| Off-peak's days forcing a cycle | 0 | 356 |
| The diverter saves over Off-peak, a year | $405.82 | $535.45 |
| The diverter pays back in | 3 yr 0 mo | 2 yr 3 mo |

**The right answer** is a few forced days around the trip, a cost near $693 and a payback near 3 years.
The timer alone meets the cycle on every day that the household is home, so one day away in January
can't add $130 to the year. With the thermostat at 70, the same trip forces 3 days and saves 49 cents.

`--day 2026-11-10` shows it ten months on. The timer takes the water to 65 and it stays above 60 until
after 02:00, which is a full hold of its own, and NOTES.md says that a timer's heat counts. Yet another
cycle is forced at 23:00 that same day, at the house's price.

It needs no trip. With the thermostat left at 62, home.json forces 213 days, though none from January to
March. With a daily cycle at 21:00, a hold of 120 minutes and the bottom element at 50 mm, two days
away do the same to the example's own 22:00-07:00 timer. It was only seen with `every_days` of 1.

Each night taken alone can be read as keeping the rule that a late cycle "doesn't put the next one
back", so mending this may mean rewording that rule.

### For the owner to decide
Each of these follows README.md or NOTES.md, but could mislead a customer.

1. **A heater column with any other name is ignored,** such as `Heater (kW)` or `hot_water_kw`. With a
   3.6 kW heater in `house` from 10:00 to 12:00, the example's day timer costs $916.67 and not $529.18,
   and "never" pays back. That's the harm for which a bare `heater` is refused.
2. **Daylight saving can go unnoticed.** January to March on a summer clock, without the option, has
   the diverter paying back against the day timer in 3 yr 4 mo and not 4 yr 2 mo. A whole year is
   misread too if the portal merges April's repeated hour and leaves blank rows in October's skipped
   one. The day timer then costs $554.16 and not $529.18, and with the option that file is refused.
3. **Energy readings whose interval changes are misread.** With June in 30-minute kWh rows and the rest
   in 5-minute ones, June's powers are six times too high. The diverter has 78 cool showers and not
   119, and the only hint is the note of filled readings. In kW, the same file gives 122.
4. **A trip in a short file is scaled to a year.** Three days away in the example's first 11 move the
   diverter's payback from 2 yr 9 mo to 3 yr 6 mo. The note on scaling mentions only the seasons.
5. **A trip at the end of the readings cools their first morning.** Away from 24 to 31 December, the
   day timer's tank is at 39 °C on the 1 January before it.
6. **Cycles are paid for while the heater is "off".** This is the open question in NOTES.md. Six weeks
   away force six cycles for Off-peak, which use 36.5 kWh.
7. **A cycle ignores the water below the bottom element.** With that element at 450 mm, 30% of the tank
   is at 11 to 31 °C through a July hold, and there's no warning.

### What's called proved
In a scratch copy, each of these slips left the claims of the function that it's in, or that uses it,
proved. The tests weren't run on them. README.md now calls these jobs only tested.
- A draw that's larger than a layer is judged by its first part alone.
- Every cost is ten times too high.
- The tank gains heat from colder air.
- An option with no diverter diverts solar power.

## 2027-01-08, of 07566dd

A second review of the same code, which looked where the first didn't. **No new bug was found.** The one
above is still there.

### What was tried
- A separate model of the tank, thermostats, cycle and tariff. It was written after reading the code, so
  it checks the sums, and not that a real tank behaves this way. Once it rounded leaks and conduction to
  whole joules, it matched the example's costs to the cent, and its cool showers.
- 2,000 generated houses of four options each. All but 7 of the 8,000 runs were within one cool shower
  of the model, and 1% or 5 cents. Changing the model's heat loss by up to 0.1% moved its costs as far
  as those 7. All 7,668 payback rows had the right extra price, saving and time.
- `--months` against the model, and heights on either side of a layer's edge.
- The warm-up, by running 1,000 houses on one week, and then on that week 12 times over.
- Some 40 odd fields, spans of hours, time zones and option names. Each was read or clearly refused.
- A year with 100 options took 10 s, and one with a price for each half hour of the week took 1 s.

### For the owner to decide
Each of these follows README.md or NOTES.md, but could mislead a customer. The worst are first.

1. **A short file can give an option free heat from the warm-up.**

       sed -e 's/"degrees": 62/"degrees": 60/' \
           -e 's/"every_days": 7, "start": "12:00"/"every_days": 3, "start": "15:00"/' \
           examples/house.json > three.json
       grep -E '^(time|2026-05-1[2-8])' year.csv > week.csv
       tmp/main three.json week.csv

   The diverter costs $3.99, and pays back against Off-peak in 2 yr 1 mo. With the same week three times
   over, it costs $9.87 a week and takes 3 yr 9 mo. In the one week it pays for 53.8 kWh, but delivers
   and loses 62.8. The only note is about the seasons. A payback needn't cover whole cycles, and over
   the 1,000 houses, one week put a year's cost out by up to $273, or $60 with a weekly cycle.
2. **An inverter with an export limit never records the power that it held back.** The program takes
   `solar` as all that the panels could make, and README.md doesn't say so. Set `export_limit_watts` to
   1500, and cut the readings as that inverter would:

       awk -F, -v OFS=, 'NR > 1 && $2 > $3 + 1.5 { $2 = $3 + 1.5 } 1' year.csv > held.csv

   The day timer costs $747.16 and not $495.27. The diverter pays back against it in 1 yr 8 mo and not
   2 yr 6 mo, and has 212 cool showers and not 119. There's no note.
3. **An outage that a portal writes as zeros counts as real.** With `solar` and `house` both 0 through
   February and March, the diverter has 292 cool showers, and pays back against the day timer in
   2 yr 2 mo and not 2 yr 6 mo, with no note. With those cells blank, the payback is withheld.
4. **Starting a cycle later can clear the warning that says "Start it earlier".** Give the example a
   1,800 W bottom element and a hold of 120 minutes. A `start` of 12:00 withholds all six paybacks, and
   10:00 or 08:00 still withholds five. 06:00 withholds none, and nor does 14:00, whose 12 hours run
   past midnight.
5. **Some likely slips in the house file are accepted.** An `export_limit_watts` of 5, meant as kW, makes
   the diverter cost $19.96 and not $140.80. A period with no price does nothing. An option with no
   hours and no `diverts_solar` still "pays back" in 2 yr 3 mo, beside its 1,073 cool showers.
6. **Up to 30 days over a year get no note about the seasons.** 395 days from 1 June count June twice,
   and the diverter pays back against the day timer in 2 yr 4 mo. From 1 January, it's 2 yr 7 mo.
