import server/scenarios { CommandResult }
import ./control { Control, InstallPrice }
import ./showers { Count }
import ./simulation { Day, Usage }
import ./tariff
import ./testing/commands { run_on }
import ./testing/edits { edited }
import ./testing/houses { example_house, plain_house, sunny_house }
import ./testing/moments { date_of, moment, times }
import ./testing/parsing { readings_from }
import ./testing/portal { days_of, hourly, on_daylight_clock }
import ./testing/runs { made_up_day }
import ./testing/weather { arched_sun, flat_sun }

// A week in which every day is like this one.
fn week(
  name: Str,
  install_dollars: InstallPrice,
  daily_cents: Int,
  too_cool: Int = 0,
  is_overdue: Bool = false,
) -> Outcome {
  usage = Usage { cost: daily_cents * tariff.cost_per_cent }
  day = made_up_day(usage, Count { too_cool }, is_overdue)
  control = Control { name, install_dollars }
  Outcome { control, days: List.filled(7, day) }
}

test "a daily saving is scaled to a year, and set against the extra price" {
  diverter = week("Diverter", 1200, 50, too_cool: 1)
  expect row(diverter, week("Timer", 250, 150))
    == ["Diverter", "Timer", "$950.00", "$365.00", "365 more", "2 yr 8 mo"]
}

test "an upgrade that saves nothing never pays back, even if it's free" {
  (price, daily_cents): (InstallPrice, Int) = each((1200, 150), (1200, 151), (250, 150))
  expect row(week("Diverter", price, daily_cents), week("Timer", 250, 150))[5] == "never"
}

test "a saving that comes with overdue cycles gets no payback" {
  diverter = week("Diverter", 1200, 0, is_overdue: true)
  expect row(diverter, week("Timer", 250, 150))[5] == "cycle overdue"
}

test "an upgrade isn't judged against an option whose cost comes with overdue cycles" {
  // Missed cycles make that option look cheap, and one that never finishes makes it look dear.
  timer = week("Timer", 250, each(10, 900), is_overdue: true)
  expect row(week("Diverter", 1200, 50), timer)[5] == "cycle overdue"
}

test "options are paired by price, whatever their order in the file" {
  outcomes = [week("C", 100, 10), week("A", 0, 100), week("B", 0, 50)]
  expect section(outcomes, days_of(List.filled(7, 0)), example_house().heater.cycle) == """
    Upgrade  Instead of  Extra price  Saves a year  Cool showers a year  Pays back in
    B        A                 $0.00       $182.50                 same       at once
    C        A               $100.00       $328.50                 same          4 mo
    C        B               $100.00       $146.00                 same          9 mo
    Note: a year is scaled from 7 days, which don't cover the seasons evenly.
    Note: 60-minute readings hide passing clouds and appliances, which flatters a daytime timer.

    """
}

test "readings that are shorter than a cycle give no payback" {
  rule = cycle.Rule { ..example_house().heater.cycle, every_days: 14 }
  expect section([week("A", 0, 100), week("B", 0, 50)], days_of(List.filled(7, 0)), rule)
    == "A payback needs at least 14 days of readings.\n"
}

// Hourly readings, in which this many from 01:00 on the first day are missing.
fn days_lacking(day_count: Size, missing: Size) -> Readings {
  whole = hourly(List.filled(day_count, flat_sun(0)))
  lines = whole.lines()
  readings_from((lines[..2] + lines[2 + missing..]).join("\n"))
}

test "a tenth of the readings may be filled, and no more" {
  rule = example_house().heater.cycle
  outcomes = [week("A", 0, 100), week("B", 0, 50)]
  expect section(outcomes, days_lacking(10, 24), rule)
    == section(outcomes, days_lacking(10, 0), rule)
  expect section(outcomes, days_lacking(10, 25), rule)
    == "A payback needs at least 90% of the readings.\n"
  expect section(outcomes, days_lacking(6, 25), rule)
    == "A payback needs at least 7 days of readings.\n"
  expect section(outcomes[..1], days_lacking(10, 25), rule) == ""
}

// Fifteen days that lack their first hour, ten hours of the 3rd, all of the 8th and one cell.
fn patchy_june() -> Text {
  starts = times(moment(6, 1, 1), moment(6, 16), 60)
    .filter(now => not (moment(6, 3, 8) <= now < moment(6, 3, 18)) and date_of(now).day != 8)
  edited(on_daylight_clock(starts), "06-12 09:00,420,300", "06-12 09:00,420,")
}

test "the report has a payback when just a tenth of the readings were filled" with scenarios {
  stdout = """
    Hot water from 2026-06-01 to 2026-06-15 (15 days)
    Note: filled in 36 of 360 readings.

                           Timer  Diverter
    Cost                  $20.66     $4.82
    Comfortable showers       30        25
    Too cool showers           0         5
    Solar used (kWh)        48.2      96.4
    Grid used (kWh)         60.8       0.0
      by forced cycles       0.0       0.0
    Days using the grid       15         0
    Days forcing a cycle       0         0
    Heat to taps (kWh)      86.2      80.1
    Heat lost (kWh)         22.8      16.4

    Upgrade   Instead of  Extra price  Saves a year  Cool showers a year  Pays back in
    Diverter  Timer           $900.00       $385.44             122 more     2 yr 5 mo
    Note: a year is scaled from 15 days, which don't cover the seasons evenly.
    Note: 60-minute readings hide passing clouds and appliances, which flatters a daytime timer.

    """

  expect run_on(plain_house(), patchy_june()) == CommandResult { stdout }
}

test "the report has no payback when one reading over a tenth was filled" with scenarios {
  stdout = """
    Hot water from 2026-06-01 to 2026-06-15 (15 days)
    Note: filled in 37 of 360 readings.

                           Timer  Diverter
    Cost                  $20.66     $4.83
    Comfortable showers       30        25
    Too cool showers           0         5
    Solar used (kWh)        48.2      96.6
    Grid used (kWh)         60.8       0.0
      by forced cycles       0.0       0.0
    Days using the grid       15         0
    Days forcing a cycle       0         0
    Heat to taps (kWh)      86.2      80.2
    Heat lost (kWh)         22.8      16.4

    A payback needs at least 90% of the readings.

    """

  text = patchy_june().lines().filter(line => not line.contains("06-14 15:00")).join("\n")
  expect run_on(plain_house(), text) == CommandResult { stdout }
}

test "the report has no payback for eight days of a fortnightly cycle" with scenarios {
  var home = sunny_house(export_limit: 5000)
  home.heater.cycle.every_days = 14
  peaks = [4000, 3000, 4000, 2000, 4000, 4000, 3000, 4000]
  csv = hourly(peaks.map(arched_sun), "2026-09-07", house_watts: 400)
  stdout = """
    Hot water from 2026-09-07 to 2026-09-14 (8 days)

                          Day timer  Diverter
    Cost                      $6.73     $3.22
    Comfortable showers          30        30
    Too cool showers              0         0
    Solar used (kWh)           66.4      80.5
    Grid used (kWh)            13.1       0.0
      by forced cycles          0.0       0.0
    Days using the grid           8         0
    Days forcing a cycle          0         0
    Heat to taps (kWh)         68.3      68.3
    Heat lost (kWh)            11.2      12.1

    A payback needs at least 14 days of readings.

    """

  expect run_on(home, csv) == CommandResult { stdout }
}
