# Solar Hot Water Layers

`hotwater` is for an Australian solar electrician who wants to show a customer whether a diverter will
pay off. You give it a description of the house, and readings of its solar output and demand. It compares
ways to control the electric hot water tank by their cost, their cool showers and their use of the grid.

It treats the tank as 20 layers of water, and steps them a minute at a time as hot water leaves, cold
water enters and warm water rises. This page uses a few words from the trade, and two of its own:

- A **timer** lets a heating element run at full power in set hours, whether or not the sun is out.
- A **diverter** is a device that sends the element just the solar surplus. That's the rooftop power
  which the house isn't using, and would otherwise export for a small feed-in credit.
- A **controlled load** is a circuit with its own meter and price, which the network switches on in
  off-peak hours. It can't use the house's solar power.
- The **cycle** is a regular spell at a high temperature, which keeps Legionella bacteria down. It's
  *forced* if the tank hasn't had one by the time it's due, whatever the power then costs.
- An **option** is one way to control the tank, such as a timer, a diverter or both.
- The **warm-up** is a week that each option runs before the readings begin, and that isn't counted.

## Running it

From the top of the project, these commands build the program and compare the example's four options:

    stet release -o out/hotwater
    python3 examples/make_year.py > out/year.csv    # a made-up year in Sydney
    out/hotwater examples/house.json out/year.csv

This prints:

    Hot water from 2026-01-01 to 2026-12-31 (365 days)

                          Off-peak  Day timer  Diverter  Diverter+boost
    Cost                   $701.36    $529.18   $140.80         $227.68
    Comfortable showers      1,356      1,356     1,237           1,356
    Too cool showers             0          0       119               0
    Solar used (kWh)           0.0    1,774.1   3,032.5         2,925.4
    Grid used (kWh)        3,339.8    1,478.1      60.4           320.7
      by forced cycles         0.0        0.0      60.4            14.3
    Days using the grid        365        354         9             161
    Days forcing a cycle         0          0         9               4
    Heat to taps (kWh)     2,795.4    2,795.4   2,676.1         2,795.4
    Heat lost (kWh)          544.4      456.8     416.9           450.7

    Upgrade         Instead of  Extra price  Saves a year  Cool showers a year  Pays back in
    Day timer       Off-peak        $250.00       $172.18                 same     1 yr 6 mo
    Diverter        Off-peak      $1,200.00       $560.56             119 more     2 yr 2 mo
    Diverter        Day timer       $950.00       $388.38             119 more     2 yr 6 mo
    Diverter+boost  Off-peak      $1,300.00       $473.68                 same     2 yr 9 mo
    Diverter+boost  Day timer     $1,050.00       $301.50                 same     3 yr 6 mo
    Diverter+boost  Diverter        $100.00       -$86.88            119 fewer         never

To see each month's cost and cool showers, or the layers and all the heating in each half hour of a day:

    out/hotwater examples/house.json out/year.csv --months
    out/hotwater examples/house.json out/year.csv --day 2026-06-20

A mistake in either file is named by its field or line, if one is at fault, and the exit code is 2.

## The readings

The readings are a CSV file, such as an inverter's monitoring portal exports:

    time,solar_kw,house_kw
    2026-01-01 00:00,0.000,0.300
    2026-01-01 00:05,0.000,0.300

Each row is one interval's average, from its time on. A year of readings, 5 minutes apart or less,
gives the fairest payback. **A few weeks of readings, or a trip within them, can put a payback far out.**
Their weather, their cycles, their days away and any heat left from the warm-up are all scaled to a year.

- **Columns.** `solar`, `house` and an optional `heater` each end in `_kw` or `_w`, or in `_kwh` or
  `_wh` for one interval's energy. **If `house` includes the present water heater, give `heater` too,**
  and it's taken off. A `heater` with no unit is refused, and other columns are ignored. With no
  heater column, the report counts those that have names, as in
  `Note: ignored 2 columns, and found no heater column such as heater_kw.` It can't tell whether one of
  them is the heater, and a heater that's in `house` with no column of its own gets no note.
- **Powers** are rounded to the nearest watt. From -100 W up to 0 counts as 0, and lower is refused.
  The same goes for `house` less `heater`.
- **Times** may also be day first, as `31/01/2026 13:30` or `1/2/2026 9:30`. Each must be later than the
  one before. The interval is the commonest step between rows, or the shortest in a tie. It must divide
  an hour, and every row must be a whole number of intervals from midnight.
- **Energy needs one interval throughout.** If `solar`, `house` or `heater` is in kWh or Wh, the file is
  refused at the twelfth equal step in a row that's longer than the interval. Fewer such steps, uneven
  ones, or ones with blank rows between them are taken for gaps, so **a row that really covers the
  longer time then gives too much power.** A file that's all in W or kW is just filled.
- **Daylight saving.** Add `--daylight-saving` if the readings' clock jumps from 02:00 to 03:00 on
  October's first Sunday, and back on April's. Without it, a file that shows either jump is refused,
  but one that lies within a summer is read an hour out. The house file, the report and `--day` are
  always in standard time.

### Solar that the inverter held back

`solar` is taken as all that the panels could make, but an inverter with an export limit doesn't record
what it held back. A reading sits at `export_limit_watts` if its solar is above 0, and its solar less its
house is within 50 W of the limit. If over a twentieth do, counting filled ones, the report has a line like
`Note: 7 of 120 readings sit at the export limit, so solar may be understated.`

**The note doesn't put the lost power back,** and changes no figure. There's none if the house file
leaves the limit out or gets it wrong. It misses a reading that was at the limit for only part of its
interval, or while the heater in the `heater` column was running.

### Missing readings

A reading is missing if its row is absent or has a blank power. So are all of a day's readings if solar
and house are both 0 in every one, since that's how some portals write an outage. This goes by standard
time, and by the powers once they're rounded, raised to 0 and have the heater taken off. **Zeros on any
other day stay real,** so an outage of a few hours isn't noticed, and nor is the part of a day at either
end of a longer one. Neither is one that zeros only `solar`. Make those cells blank yourself.

The first day is left out if its real readings start after 01:00, and the last if they end before 23:00.
In the days that remain:

- A gap of up to an hour repeats the reading before it, or at the very start the one after it.
- A longer gap copies the same time of day from the nearest day that has it and is whole weeks away,
  or else from the nearest that has it. The earlier wins a tie.
- The file is refused if no day remains, no day has a time that's needed, or over half is missing.

**Filled readings are guesses.** The day that's copied may have had quite different weather, yet a
filled day counts like any other. The report and `--day` say how many there are, as in
`Note: filled in 3 of 1,440 readings.` If more than a tenth were filled, no payback is shown.

## The house file

Start from a copy of [examples/house.json](examples/house.json). Heights are from the tank's floor,
temperatures are in °C, and prices are in cents for each kWh.

| Part | Needs | May have |
|-|-|-|
| `heater.tank` | `litres`, `height_mm`, and the data sheet's `loss_kwh_per_day` | |
| `heater.bottom`, and `heater.top` if there's a second element | `watts`, `height_mm`, `thermostat` | |
| a `thermostat` | `height_mm`, `degrees` | `deadband` (5) |
| `heater.cycle`, the high-temperature cycle | `degrees`, `hold_minutes`, `every_days`, and the `start` time at which it's forced on the day that it's due | |
| `water` | `showers`, and 1 or 12 months of `mains_degrees` and `air_degrees` | `other_uses`, `shower_degrees` (40), `too_cool_below` (38) |
| a shower or other use | `at`, `minutes`, `litres_per_minute` | `days` |
| `tariff` | `import_cents`, `feed_in_cents` | `periods`, `export_limit_watts` |
| a period | `hours`, such as `"15:00-21:00"` | `days`, `import_cents`, `feed_in_cents` |
| each of `options` | `name` | `install_dollars` (0), `diverts_solar`, `bottom_hours`, `top_hours`, `controlled_load_cents` |
| each trip in `away`, if there are any | `from`, `to` | |

`days` is `every_day`, which is the default, `weekdays`, `weekends` or a day such as `monday`. A timer
is an option with hours, a diverter has `diverts_solar`, and a diverter with grid backup has both.

## While the household is away

    "away": [{"from": "2026-06-20", "to": "2026-07-31"}]

A trip covers whole days, with both dates included. Trips may overlap and come in any order, and dates
outside the readings are ignored. On an away day:

- No shower or other use starts. One that began the night before runs to its end.
- `bottom_hours`, `top_hours` and the diverter heat nothing, and the tank goes on cooling.
- **A high-temperature cycle that's due still runs,** and is paid for, since it's never skipped.

Away days still count as days, in the heading and in a payback. If any trip is listed, the report has a
line like `Note: away on 42 of 365 days.`

## When a cycle is overdue

A hold is `hold_minutes` in a row with all the water from the bottom element up at the cycle's
`degrees` or more, whatever heated it. **The water below that element isn't covered.**

A cycle falls due at `start`, `every_days` after the day of the last hold, and runs until it finishes.
One that runs past midnight doesn't put the next one back, unless its hold is the timer's own, as below.
A day is overdue if no full hold has ended in the `every_days` up to its midnight, unless its cycle ends
within 12 hours of falling due.

So a cycle that falls due at 22:00 is on time if its hold ends by 10:00 the next morning, even if that's
after the readings end. One that takes longer is forgiven none of its overdue days. An option with an
overdue day gets a warning, and each pair that it's in shows "cycle overdue" in place of a payback.

`every_days` counts calendar days, so **holds can be more than `every_days` times 24 hours apart with no
warning.** A daily hold early on Monday and another late on Tuesday are nearly 48 hours apart, and if
Tuesday's is forgiven for ending on Wednesday morning, they can be nearly 60.

### A hold that's the timer's own

A late cycle may run into a night timer's hours. Its hold is the timer's own if:

- after the minute in which the hold began, the timer heated with the bottom element and nothing was
  forced; and
- when it ends, `bottom_hours` run on unbroken for at least as many minutes as that cycle was due
  outside them.

That hold, and any on its leftover heat, counts for the day on which it ends, as a timer's does.

**A timer that misses either condition can still have a daily cycle forced every night,** though it
could have managed alone. Give the example a daily hold of 120 minutes at 22:00, a bottom thermostat at
70 and Off-peak hours of 01:00-06:00. That forces no cycle and costs $705, but away on 10 January it
forces 356 days and costs $942. So look at "Days forcing a cycle" before you trust a night timer's cost.

**The report gives no warning of this,** since the count alone would raise false alarms. The same house,
with `start` at 01:00 and no trip, forces a cycle on all 365 days and still costs $705.

## What's proved, and what's only tested

These are proved for any house, option and readings, of every run that finishes.
[src/history.stet](src/history.stet) says exactly what the rules mean for a whole run.

- **The diverter never sends more than the solar surplus** in that minute's reading.
- **Power is only bought in an element's hours or for a cycle that's due,** whether it comes through
  the house's meter or a controlled load. A controlled load only feeds the bottom element in its hours.
- **Only one element heats at a time.** They take turns, which add up to at most 60 seconds in each
  minute. The heat goes in at the height of the element that's reported, within its rating, and none of
  it goes in lower.
- **No element is left idle while it's needed,** except on an away day. An element is needed if it has
  power, from its hours or a diverter's surplus, and the water at its thermostat is more than the
  deadband below the setting. Then one of the elements is heating.
- **On an away day, no use of hot water starts, and no timer or diverter heats the tank.** Only a use
  from the night before draws water, and only a cycle that's due heats it. A day of the readings is away
  just when a trip includes it. A run also has a week of warm-up before the readings and a day after,
  and each of those is away just when the day whose readings it borrows is.
- **The cycle is never skipped, even while the household is away.** Each day has had a full hold within
  the last `every_days`, or its cycle ends within 12 hours of falling due, or it's counted as overdue.
  The water is judged at the end of each minute. When a due cycle ends, the next is due within
  `every_days`, except after the warm-up's first or a hold that's the timer's own, which counts for the
  day on which it ends. Noting what heated the water during a hold is only tested.
- **A day is only overdue if the heater did all it could.** No hold lay wholly within the last
  `every_days`, and from `start` to midnight the water was hot enough or the bottom element ran at full
  power. A day isn't overdue if its cycle runs past midnight and ends within 12 hours of falling due.
- **Those 12 hours never hide more than one day.** A day that isn't overdue has always had a hold within
  `every_days` plus one.
- **A thermostat opens when heating brings its water to the setting,** even in a minute's last second.
  It doesn't close again until that water has cooled by its deadband. This is proved of each turn that
  an element takes.
- **Every shower is counted exactly once,** and an away day has none. A shower is too cool if any of its
  minutes begins with the top of the tank below `too_cool_below`, and otherwise it's comfortable. The
  exception is a minute that draws more than a twentieth of the tank, which may also run cool partway
  through. Noticing that is only tested.
- **Backup heating and cost add up.** Each day's solar and grid power, the part bought for forced
  cycles and the cost are the sums of its own minutes, at each minute's reading and prices. The cost is
  what the element adds to the bill, including the feed-in credit that it gives up. The totals, and
  the counts of days using the grid, forcing a cycle and overdue, are those of the days.
- **The heat adds up.** Each day's electricity equals the heat delivered, lost and stored, to the joule,
  and no layer is left warmer than the one above it.
- **No payback is shown if either option of a pair has even one overdue day.** Otherwise a payback is
  the first month in which a given yearly saving covers a given extra price. Working out those two, and
  putting the months into words, are only tested.

These are proved of any real readings that are in order, and on an interval that divides an hour:

- **A reading is dropped as an outage just if its whole day has nothing but zeros.** That the report is
  then the same as with that day left blank is only tested.
- **Filling never changes a real reading** in the remaining days, or moves it to another time. Just
  the others are counted as filled.
- **Each filled reading is a whole copy of a real one,** and is the one that the rules above choose.
  The days that are left out are the ones that those rules say.
- **No payback is shown if more than a tenth of the readings were filled.**

The rest is only tested:

- **Reading the files is only tested.** That covers the house file, and the readings' order, units,
  dates, heater column, daylight saving and interval. Tests check which files are refused. They also
  check that the same readings give the same report in any unit, date form or clock, unless they're
  energy and their interval changes.
- **The tank's physics hasn't been compared with a real tank.** Tests use a plain model and sums done by
  hand to check how much heat a draw takes, how heat spreads and leaks, and that a thermostat stays
  closed until its setting.
- **The choice of what heats is only tested.** Tests check whether a timer or the diverter goes first,
  on which element, and that it uses all the power it may. They check that only an option with
  `diverts_solar` diverts.
- **Nothing proves that a forced cycle was needed.** Tests check that cycles which run past midnight
  keep in step over a whole run, and that an option gets a warning just when it has an overdue day. They
  also check that forgiving a day changes no heating or cost. The heater is never told which days are
  forgiven.
- **The calendar is only tested.** That covers a date's weekday, its month's mains and air, the number
  of days in the readings, and which of them stand in for the warm-up. A test checks that a house with
  no away day in its readings gets the same figures as one with no trips.
- **Printing the report is only tested.** Tests check that the sums become the right dollars and kWh,
  and that each option's own run is in its column. They check the notes, with their counts of away days,
  one day's filled readings, ignored columns and readings at the export limit. `--day` is proved to
  count all of a minute's heating, but putting the minutes into lines is only tested.
- **Nothing proves that a run finishes.** Every number's range is checked as it's read, and sums are
  checked for overflow as the program runs.

[src/audit.tests](src/audit.tests) also keeps its own books of every minute of a run, with its own
readings, calendar, prices and taps, and checks each day against them. It runs generated houses for
up to ten days across the end of a month or a year, at every interval, with trips and without, and the
example for 75 days.

## Running the proofs and tests

    stet prove --thorough
    stet test --thorough --scripts

Each `.tests` file in src/ is named for its subject, as are the scripts in test/, which run the built
program on years of readings. The helpers that tests share are in [src/testing/](src/testing). To test
the command, take a house from `example_house` and readings from `hourly`, and give them to `run_on`.
