import ./control { Control, Dollars }
import ./showers { Count }
import ./simulation { Day }
import ./tariff
import ./testing/houses { example_house }
import ./testing/portal { days_of, hourly }
import ./testing/weather { flat_sun }

// A week in which every day is like this one.
fn week(name: Str, install_dollars: Dollars, daily_cents: Int, take day: Day = Day {}) -> Outcome {
  day.cost = daily_cents * tariff.cost_per_cent
  control = Control { name, install_dollars }
  Outcome { control, days: List.filled(7, day) }
}

test "a daily saving is scaled to a year, and set against the extra price" {
  diverter = week("Diverter", 1200, 50, Day { showers: Count { too_cool: 1 } })
  expect row(diverter, week("Timer", 250, 150))
    == ["Diverter", "Timer", "$950.00", "$365.00", "365 more", "2 yr 8 mo"]
}

test "an upgrade that saves nothing never pays back, even if it's free" {
  (price, daily_cents): (Dollars, Int) = each((1200, 150), (1200, 151), (250, 150))
  expect row(week("Diverter", price, daily_cents), week("Timer", 250, 150))[5] == "never"
}

test "a saving that comes with overdue cycles gets no payback" {
  diverter = week("Diverter", 1200, 0, Day { is_cycle_overdue: true })
  expect row(diverter, week("Timer", 250, 150))[5] == "cycle overdue"
}

test "an upgrade isn't judged against an option whose cost comes with overdue cycles" {
  // Missed cycles make that option look cheap, and one that never finishes makes it look dear.
  timer = week("Timer", 250, each(10, 900), Day { is_cycle_overdue: true })
  expect row(week("Diverter", 1200, 50), timer)[5] == "cycle overdue"
}

test "options are paired by price, whatever their order in the file" {
  outcomes = [week("C", 100, 10), week("A", 0, 100), week("B", 0, 50)]
  expect section(outcomes, days_of(List.filled(7, 0)), example_house().heater.cycle) == """
    Upgrade  Instead of  Extra price  Saves a year  Cool showers a year  Pays back in
    B        A                 $0.00       $182.50                 same       at once
    C        A               $100.00       $328.50                 same          4 mo
    C        B               $100.00       $146.00                 same          9 mo
    Note: a year is scaled from 7 days, which don't cover the seasons evenly.
    Note: 60-minute readings hide passing clouds and appliances, which flatters a daytime timer.

    """
}

test "readings that are shorter than a cycle give no payback" {
  rule = cycle.Rule { ..example_house().heater.cycle, every_days: 14 }
  expect section([week("A", 0, 100), week("B", 0, 50)], days_of(List.filled(7, 0)), rule)
    == "A payback needs at least 14 days of readings.\n"
}

// Hourly readings, in which this many from 01:00 on the first day are missing.
fn days_lacking(day_count: Size, missing: Size) -> Readings {
  whole = hourly(List.filled(day_count, flat_sun(0)))
  lines = whole.lines()
  readings.parse((lines[..2] + lines[2 + missing..]).join("\n"))
}

test "a tenth of the readings may be filled, and no more" {
  rule = example_house().heater.cycle
  outcomes = [week("A", 0, 100), week("B", 0, 50)]
  expect section(outcomes, days_lacking(10, 24), rule)
    == section(outcomes, days_lacking(10, 0), rule)
  expect section(outcomes, days_lacking(10, 25), rule)
    == "A payback needs at least 90% of the readings.\n"
  expect section(outcomes, days_lacking(6, 25), rule)
    == "A payback needs at least 7 days of readings.\n"
  expect section(outcomes[..1], days_lacking(10, 25), rule) == ""
}
