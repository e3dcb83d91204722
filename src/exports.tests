// The command's whole output, for readings as a monitoring portal exports them.
import time
import server/scenarios { CommandResult }
import ./testing/commands { run_on }
import ./testing/edits { edited }
import ./testing/houses { plain_house }
import ./testing/moments { date_of, day_first, daylight_clock, moment, times, year_first }
import ./testing/parsing { readings_from }
import ./testing/portal { export, in_kilowatts, on_daylight_clock }
import ./testing/weather { demand, solar }

test "the same readings are read alike in any unit, date form or clock" {
  month: time.Month = each(4, 10)
  interval = each(6, 30, 60)
  has_daylight_saving = each(false, true)
  is_day_first = each(false, true)
  (unit, factor, places) =
    each(("kw", 1, 3), ("w", 1, 0), ("kwh", interval / 6, 4), ("wh", interval / 6, 1))
  starts = times(moment(month, 3), moment(month, 7, 9), interval)
    .filter(now => not (moment(month, 5, 9) <= now < moment(month, 5, 12)))
  text = export("solar_{unit},house_{unit},heater_{unit}", starts, now => {
    shown = if has_daylight_saving { daylight_clock(now) } else { now }
    powers = [solar(now), demand(now) + 2400, 2400].map(watts => "{watts * factor}e-{places}")
    "{if is_day_first { day_first(shown) } else { year_first(shown) }},{powers.join(",")}"
  })

  expect readings_from(text, has_daylight_saving) == readings_from(in_kilowatts(starts))
}

// Fifteen days that lack their first hour, ten hours of the 3rd, all of the 8th and one cell.
fn patchy_june() -> Text {
  starts = times(moment(6, 1, 1), moment(6, 16), 60)
    .filter(now => not (moment(6, 3, 8) <= now < moment(6, 3, 18)) and date_of(now).day != 8)
  edited(on_daylight_clock(starts), "06-12 09:00,420,300", "06-12 09:00,420,")
}

test "with just a tenth filled, there's still a payback" with scenarios {
  stdout = """
    Hot water from 2026-06-01 to 2026-06-15 (15 days)
    Note: filled in 36 of 360 readings.

                           Timer  Diverter
    Cost                  $20.66     $4.82
    Comfortable showers       30        25
    Too cool showers           0         5
    Solar used (kWh)        48.2      96.4
    Grid used (kWh)         60.8       0.0
      by forced cycles       0.0       0.0
    Days using the grid       15         0
    Days forcing a cycle       0         0
    Heat to taps (kWh)      86.2      80.1
    Heat lost (kWh)         22.8      16.4

    Upgrade   Instead of  Extra price  Saves a year  Cool showers a year  Pays back in
    Diverter  Timer           $900.00       $385.44             122 more     2 yr 5 mo
    Note: a year is scaled from 15 days, which don't cover the seasons evenly.
    Note: 60-minute readings hide passing clouds and appliances, which flatters a daytime timer.

    """

  expect run_on(plain_house(), patchy_june()) == CommandResult { stdout }
}

test "with one more filled, there isn't" with scenarios {
  stdout = """
    Hot water from 2026-06-01 to 2026-06-15 (15 days)
    Note: filled in 37 of 360 readings.

                           Timer  Diverter
    Cost                  $20.66     $4.83
    Comfortable showers       30        25
    Too cool showers           0         5
    Solar used (kWh)        48.2      96.6
    Grid used (kWh)         60.8       0.0
      by forced cycles       0.0       0.0
    Days using the grid       15         0
    Days forcing a cycle       0         0
    Heat to taps (kWh)      86.2      80.2
    Heat lost (kWh)         22.8      16.4

    A payback needs at least 90% of the readings.

    """

  text = patchy_june().lines().filter(line => not line.contains("06-14 15:00")).join("\n")
  expect run_on(plain_house(), text) == CommandResult { stdout }
}

test "--day on a day with a short gap and a long one" with scenarios {
  starts = times(moment(5, 31, 13) + 30, moment(6, 2, 8))
    + times(moment(6, 2, 9), moment(6, 2, 11))
    + times(moment(6, 2, 12) + 30, moment(6, 3, 20))
    + times(moment(6, 3, 20) + 30, moment(6, 4, 9))
  stdout = """
    Note: filled in 5 of 48 readings.

    Diverter on 2026-06-02: each layer's °C at the end of the half hour
    From   bottom                                                  top
    00:00  16 17 19 24 30 38 45 51 54 56 58 58 58 58 58 58 58 58 58 58
    00:30  16 17 19 24 30 38 45 50 54 56 57 58 58 58 58 58 58 58 58 58
    01:00  16 17 20 24 31 38 45 50 54 56 57 58 58 58 58 58 58 58 58 58
    01:30  16 17 20 24 31 38 44 50 54 56 57 58 58 58 58 58 58 58 58 58
    02:00  16 17 20 24 31 38 44 50 53 56 57 57 58 58 58 58 58 58 58 58
    02:30  16 17 20 25 31 37 44 49 53 55 57 57 58 58 58 58 58 58 58 58
    03:00  16 17 20 25 31 37 44 49 53 55 57 57 57 58 58 58 58 58 58 58
    03:30  16 18 20 25 31 37 44 49 53 55 56 57 57 57 57 57 57 57 57 57
    04:00  16 18 20 25 31 37 44 49 52 55 56 57 57 57 57 57 57 57 57 57
    04:30  17 18 21 25 31 37 43 48 52 55 56 57 57 57 57 57 57 57 57 57
    05:00  17 18 21 25 31 37 43 48 52 54 56 57 57 57 57 57 57 57 57 57
    05:30  17 18 21 25 31 37 43 48 52 54 56 56 57 57 57 57 57 57 57 57
    06:00  17 18 21 25 31 37 43 48 52 54 56 56 57 57 57 57 57 57 57 57
    06:30  17 18 21 25 31 37 43 48 51 54 55 56 57 57 57 57 57 57 57 57
    07:00  15 18 18 18 18 19 22 25 30 35 40 45 49 52 54 55 56 56 57 57  90 L, bottom diverter 0.13 kWh
    07:30  16 22 22 22 22 22 22 25 30 35 40 45 49 52 54 55 56 56 56 57  bottom diverter 0.27 kWh
    08:00  16 25 25 25 25 25 25 26 30 35 40 45 48 51 54 55 56 56 56 56  bottom diverter 0.27 kWh
    08:30  17 28 28 28 28 28 28 28 30 35 40 44 48 51 53 55 56 56 56 56  bottom diverter 0.27 kWh
    09:00  18 32 32 32 32 32 32 32 32 35 40 44 48 51 53 55 55 56 56 56  bottom diverter 0.53 kWh
    09:30  19 37 37 37 37 37 37 37 37 37 40 44 48 51 53 54 55 56 56 56  bottom diverter 0.62 kWh
    10:00  21 43 43 43 43 43 43 43 43 43 43 44 48 51 53 54 55 56 56 56  bottom diverter 0.80 kWh
    10:30  23 48 48 48 48 48 48 48 48 48 48 48 48 51 53 54 55 55 56 56  bottom diverter 0.87 kWh
    11:00  25 49 49 49 49 49 49 49 49 49 49 49 49 50 53 54 55 55 56 56  bottom diverter 0.14 kWh
    11:30  27 49 49 49 49 49 49 49 49 49 49 49 49 50 52 54 55 55 55 56  bottom diverter 0.15 kWh
    12:00  29 50 50 50 50 50 50 50 50 50 50 50 50 50 52 54 55 55 55 55  bottom diverter 0.10 kWh
    12:30  31 54 54 54 54 54 54 54 54 54 54 54 54 54 54 54 54 55 55 55  bottom diverter 0.84 kWh
    13:00  33 57 57 57 57 57 57 57 57 57 57 57 57 57 57 57 57 57 57 57  bottom diverter 0.91 kWh
    13:30  35 60 60 60 60 60 60 60 60 60 60 60 60 60 60 60 60 60 60 60  bottom diverter 0.87 kWh
    14:00  37 62 62 62 62 62 62 62 62 62 62 62 62 62 62 62 62 62 62 62  bottom diverter 0.75 kWh
    14:30  39 65 65 65 65 65 65 65 65 65 65 65 65 65 65 65 65 65 65 65  bottom diverter 0.67 kWh
    15:00  42 66 66 66 66 66 66 66 66 66 66 66 66 66 66 66 66 66 66 66  bottom diverter 0.53 kWh
    15:30  44 68 68 68 68 68 68 68 68 68 68 68 68 68 68 68 68 68 68 68  bottom diverter 0.42 kWh
    16:00  46 69 69 69 69 69 69 69 69 69 69 69 69 69 69 69 69 69 69 69  bottom diverter 0.40 kWh
    16:30  48 70 70 70 70 70 70 70 70 70 70 70 70 70 70 70 70 70 70 70  bottom diverter 0.27 kWh
    17:00  49 70 70 70 70 70 70 70 70 70 70 70 70 70 70 70 70 70 70 70  bottom diverter 0.08 kWh
    17:30  51 68 69 69 69 69 69 69 69 69 69 69 69 69 69 69 69 69 69 69
    18:00  52 67 69 69 69 69 69 69 69 69 69 69 69 69 69 69 69 69 69 69
    18:30  53 65 69 69 69 69 69 69 69 69 69 69 69 69 69 69 69 69 69 69
    19:00  54 65 68 69 69 69 69 69 69 69 69 69 69 69 69 69 69 69 69 69
    19:30  55 64 68 69 69 69 69 69 69 69 69 69 69 69 69 69 69 69 69 69
    20:00  15 17 23 33 44 55 62 66 68 68 69 69 69 69 69 69 69 69 69 69  108 L
    20:30  16 18 23 33 44 54 62 66 68 68 69 69 69 69 69 69 69 69 69 69
    21:00  16 18 24 33 44 54 61 65 67 68 68 68 68 68 68 68 68 68 68 68
    21:30  16 18 24 33 44 54 61 65 67 68 68 68 68 68 68 68 68 68 68 68
    22:00  16 19 24 33 44 53 61 65 67 68 68 68 68 68 68 68 68 68 68 68
    22:30  16 19 24 33 43 53 60 64 67 68 68 68 68 68 68 68 68 68 68 68
    23:00  17 19 25 33 43 53 60 64 66 67 68 68 68 68 68 68 68 68 68 68
    23:30  17 19 25 33 43 52 59 64 66 67 68 68 68 68 68 68 68 68 68 68

    """

  var home = plain_house()
  home.options = home.options.filter(control => control.diverts_solar)
  expect run_on(home, in_kilowatts(starts), "--day 2026-06-02") == CommandResult { stdout }
}
