# Solar Hot Water Layers

`hotwater` shows whether a solar power diverter will pay off. It steps a tank of 20 layers through a
house's solar and demand readings, a minute at a time, as hot water leaves, cold water enters and
warm water rises. Then it compares timers and diverters by cost, cool showers and grid heating.

## Running it

    stet release -o out/hotwater
    python3 examples/make_year.py > out/year.csv    # a made-up year in Sydney
    out/hotwater examples/house.json out/year.csv

This prints:

    Hot water from 2026-01-01 to 2026-12-31 (365 days)

                          Off-peak  Day timer  Diverter  Diverter+boost
    Cost                   $701.36    $529.18   $140.81         $227.76
    Comfortable showers      1,356      1,356     1,238           1,356
    Too cool showers             0          0       118               0
    Solar used (kWh)           0.0    1,774.1   3,031.7         2,925.0
    Grid used (kWh)        3,339.8    1,478.1      60.5           321.0
      by forced cycles         0.0        0.0      60.5            14.3
    Days using the grid        365        354         9             161
    Days forcing a cycle         0          0         9               4
    Heat to taps (kWh)     2,795.4    2,795.4   2,675.5         2,795.4
    Heat lost (kWh)          544.4      456.8     416.6           450.7

    Upgrade         Instead of  Extra price  Saves a year  Cool showers a year  Pays back in
    Day timer       Off-peak        $250.00       $172.18                 same     1 yr 6 mo
    Diverter        Off-peak      $1,200.00       $560.55             118 more     2 yr 2 mo
    Diverter        Day timer       $950.00       $388.37             118 more     2 yr 6 mo
    Diverter+boost  Off-peak      $1,300.00       $473.60                 same     2 yr 9 mo
    Diverter+boost  Day timer     $1,050.00       $301.42                 same     3 yr 6 mo
    Diverter+boost  Diverter        $100.00       -$86.95            118 fewer         never

To see each month's cost and cool showers, or every layer's temperature through one day:

    out/hotwater examples/house.json out/year.csv --months
    out/hotwater examples/house.json out/year.csv --day 2026-06-20

A mistake in either file is named by its field or line, and the exit code is 2.

## The readings

    time,solar_kw,house_kw
    2026-01-01 00:00,0.000,0.300
    2026-01-01 00:05,0.000,0.300

Each row is the average power until the next, and `house_kw` leaves out the water heater. The rows
must cover whole days with no gaps, at an interval that divides an hour. Use standard time all year,
here and in the house file. A year of readings, 5 minutes apart or less, gives the fairest payback.

## The house file

Start from a copy of [examples/house.json](examples/house.json). Heights are from the tank's floor,
temperatures are in °C, and prices are in cents for each kWh.

| Part | Needs | May have |
|-|-|-|
| `heater.tank` | `litres`, `height_mm`, and the data sheet's `loss_kwh_per_day` | |
| `heater.bottom`, and `heater.top` if there's a second element | `watts`, `height_mm`, `thermostat` | |
| a `thermostat` | `height_mm`, `degrees` | `deadband` (5) |
| `heater.cycle`, the high-temperature cycle | `degrees`, `hold_minutes`, `every_days`, and the `start` time at which it's forced on the day that it's due | |
| `water` | `showers`, and 1 or 12 months of `mains_degrees` and `air_degrees` | `other_uses`, `shower_degrees` (40), `too_cool_below` (38) |
| a shower or other use | `at`, `minutes`, `litres_per_minute` | `days` |
| `tariff` | `import_cents`, `feed_in_cents` | `periods`, `export_limit_watts` |
| a period | `hours`, such as `"15:00-21:00"` | `days`, `import_cents`, `feed_in_cents` |
| each of `options` | `name` | `install_dollars` (0), `diverts_solar`, `bottom_hours`, `top_hours`, `controlled_load_cents` |

`days` is `every_day`, which is the default, `weekdays`, `weekends` or a day such as `monday`. A timer
is an option with hours, a diverter has `diverts_solar`, and a diverter with grid backup has both.

## What's proved, and what's only tested

- **The diverter never sends more than the solar surplus,** and power is only bought in an element's
  hours or for a cycle that's due. That's proved of each minute. Finding the minute's reading, and
  whether it falls in a span of hours, is only tested.
- **At most one element heats in each minute's step.** That's proved.
- **While a cycle is due, the water is hot enough or the bottom element runs at full power,** whatever
  the prices, and only a full, unbroken hold puts the next one back. That's proved of each minute.
  The first cycle's day, the run of minutes from day to day and the overdue warning are only tested.
- **Every shower is counted exactly once,** as comfortable or too cool. That's proved of each day and
  of the totals. Finding the minutes in which the water ran cool is only tested.
- **No heat comes from nowhere.** It's proved that each day's electricity equals the heat delivered,
  lost and stored, to the joule, and that no layer is left warmer than the one above it.
- **An element's cost is what it adds to the bill,** including the feed-in credit that it gives up.
  That's proved of each second at given prices. Choosing the prices and adding up a day are only
  tested.
- **A payback is the first month in which the savings cover the extra price,** and an option with an
  overdue cycle gets none. That's proved of a given saving and count of overdue days. Working those
  out is only tested.

How the layers' temperatures change is only tested, against a plain model and sums done by hand, and
hasn't been compared with a real tank. Reading the files and printing the report are only tested too.
Every number's range is checked as it's read.
