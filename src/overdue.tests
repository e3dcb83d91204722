// Which days a late cycle makes overdue, and what the report then says.
import server/scenarios
import ./control { Control }
import ./cycle
import ./house { House }
import ./schedule { ClockTime }
import ./testing/commands { output_of, run_on }
import ./testing/houses { boosted, diverter, example_house, example_with_cycle, off_peak }
import ./testing/literals { hours_from, time_from }
import ./testing/portal { days_of, hourly }
import ./testing/runs { simulated_days }
import ./testing/weather { flat_sun }

test "a cycle that can't finish gets a warning" with scenarios {
  var weak = example_house()
  weak.heater.bottom.watts = 100
  edit top = weak.heater.top else panic("the example has one")
  top.watts = 100
  expect run_on(weak, hourly([4500, 900].map(flat_sun))).stdout
    .contains("Warning: with Diverter, the high-temperature cycle was overdue on 2 days.")
}

test "one overdue day takes the place of a payback, for that option alone" with scenarios {
  // In the dark, a diverter's cycle starts from a cold tank, and this one takes over 12 hours.
  var late = example_house()
  late.heater.tank.litres = 1200
  late.heater.cycle.start = time_from("23:00")
  output = run_on(late, hourly([flat_sun(0); 8])).stdout
  expect output.contains("with Diverter, the high-temperature cycle was overdue on 1 day.")
  expect not output.contains("with Day timer")
  for line in output.lines() {
    expect line.ends_with("cycle overdue") == line.starts_with("Diverter")
  }

  expect output.count("cycle overdue") == 5
}

// Days that are all alike, from Monday 1 June 2026.
fn june(day_count: Size, solar_watts: Int = 0) -> Text {
  hourly(List.filled(day_count, flat_sun(solar_watts)), "2026-06-01", house_watts: 300)
}

test "cycles that start at 22:00 and end by morning leave the payback" with scenarios {
  var evening = example_house([off_peak, boosted], thermostat: 57)
  evening.heater.cycle.start = time_from("22:00")

  expect output_of(run_on(evening, june(14, solar_watts: 2000))) == """
    Hot water from 2026-06-01 to 2026-06-14 (14 days)

                          Off-peak  Diverter+boost
    Cost                    $32.22          $14.04
    Comfortable showers         52              52
    Too cool showers             0               0
    Solar used (kWh)           0.0           121.1
    Grid used (kWh)          153.4            29.7
      by forced cycles        20.6            15.1
    Days using the grid         14              14
    Days forcing a cycle         4               4
    Heat to taps (kWh)       133.2           133.2
    Heat lost (kWh)           20.2            17.6

    Upgrade         Instead of  Extra price  Saves a year  Cool showers a year  Pays back in
    Diverter+boost  Off-peak      $1,300.00       $473.98                 same     2 yr 9 mo
    Note: a year is scaled from 14 days, which don't cover the seasons evenly.
    Note: 60-minute readings hide passing clouds and appliances, which flatters a daytime timer.

    """
}

// A tank that loses no heat, and is emptied each noon. A cycle takes 39 minutes to heat it.
fn small_house(hold_minutes: Int) -> House {
  text = `
    {
      "heater": {
        "tank": {"litres": 50, "height_mm": 1000, "loss_kwh_per_day": 0},
        "bottom": {"watts": 3600, "height_mm": 0, "thermostat": {"height_mm": 0, "degrees": 50}},
        "cycle": {"degrees": 60, "hold_minutes": 1, "every_days": 7, "start": "22:00"}
      },
      "water": {
        "showers": [],
        "other_uses": [{"at": "12:00", "minutes": 30, "litres_per_minute": 10}],
        "mains_degrees": [20],
        "air_degrees": [20]
      },
      "tariff": {"import_cents": 30, "feed_in_cents": 5},
      "options": [{"name": "Cycle only"}]
    }
    `

  var home = house.parse(text)
  home.heater.cycle.hold_minutes = hold_minutes
  home
}

// The cycle falls due on the second day, so it ends after the readings do.
test "a cycle that falls due at 22:00 is on time at 10:00, and isn't at 10:01" with scenarios {
  on_time = """
    Hot water from 2026-06-01 to 2026-06-02 (2 days)

                          Cycle only
    Cost                       $0.70
    Comfortable showers            0
    Too cool showers               0
    Solar used (kWh)             0.0
    Grid used (kWh)              2.3
      by forced cycles           2.3
    Days using the grid            1
    Days forcing a cycle           1
    Heat to taps (kWh)           0.0
    Heat lost (kWh)              0.0

    """

  expect output_of(run_on(small_house(681), june(2))) == on_time
  expect output_of(run_on(small_house(682), june(2))) == on_time + """

    Warning: with Cycle only, the high-temperature cycle was overdue on 1 day.
      Start it earlier, or fit a stronger element.

    """
}

test "an overdue day withholds a payback, though the other option is forgiven" with scenarios {
  var pair = small_house(700)
  pair.options = [
    Control { name: "Timer", bottom_hours: [hours_from("13:00-14:00")] },
    Control { name: "Cycle only", install_dollars: 100 },
  ]

  expect output_of(run_on(pair, june(7))) == """
    Hot water from 2026-06-01 to 2026-06-07 (7 days)

                          Timer  Cycle only
    Cost                  $3.84       $0.70
    Comfortable showers       0           0
    Too cool showers          0           0
    Solar used (kWh)        0.0         0.0
    Grid used (kWh)        12.8         2.3
      by forced cycles      0.6         2.3
    Days using the grid       7           1
    Days forcing a cycle      1           1
    Heat to taps (kWh)     12.8         2.3
    Heat lost (kWh)         0.0         0.0

    Upgrade     Instead of  Extra price  Saves a year  Cool showers a year   Pays back in
    Cycle only  Timer           $100.00       $163.73                 same  cycle overdue
    Note: a year is scaled from 7 days, which don't cover the seasons evenly.
    Note: 60-minute readings hide passing clouds and appliances, which flatters a daytime timer.

    Warning: with Cycle only, the high-temperature cycle was overdue on 1 day.
      Start it earlier, or fit a stronger element.

    """
}

test "a cycle that takes over 12 hours isn't overdue if it ends on its own day" with scenarios {
  var morning = small_house(1000)
  morning.heater.cycle.start = time_from("06:00")
  morning.water.other_uses[0].at = time_from("04:00")
  expect output_of(run_on(morning, june(7))) == """
    Hot water from 2026-06-01 to 2026-06-07 (7 days)

                          Cycle only
    Cost                       $0.70
    Comfortable showers            0
    Too cool showers               0
    Solar used (kWh)             0.0
    Grid used (kWh)              2.3
      by forced cycles           2.3
    Days using the grid            1
    Days forcing a cycle           1
    Heat to taps (kWh)           2.3
    Heat lost (kWh)              0.0

    """
}

test "a cycle that takes over 12 hours is forgiven none of its overdue days" with scenarios {
  var weak = small_house(600)
  weak.heater.bottom.watts = 100
  weak.water.other_uses[0].days = :friday
  expect output_of(run_on(weak, june(7))) == """
    Hot water from 2026-06-01 to 2026-06-07 (7 days)

                          Cycle only
    Cost                       $0.70
    Comfortable showers            0
    Too cool showers               0
    Solar used (kWh)             0.0
    Grid used (kWh)              2.3
      by forced cycles           2.3
    Days using the grid            2
    Days forcing a cycle           2
    Heat to taps (kWh)           0.0
    Heat lost (kWh)              0.0

    Warning: with Cycle only, the high-temperature cycle was overdue on 2 days.
      Start it earlier, or fit a stronger element.

    """
}

// Friday's cycle ends at about 03:00, and Saturday's within minutes, since the water is still hot.
test "a cycle that's on time doesn't excuse the day before's" with scenarios {
  var daily = small_house(10)
  daily.heater.bottom.watts = 170
  daily.heater.cycle.every_days = 1
  daily.heater.cycle.start = time_from("13:00")
  daily.water.other_uses[0].days = :friday
  daily.water.other_uses[0].at = time_from("00:00")

  expect output_of(run_on(daily, june(7))).contains("overdue on 1 day.")
}

test "a cycle that can't finish on its day carries on, and is overdue if it takes over 12 hours" {
  start = ClockTime { minute: 1380 }

  // Only the first cycle after the warm-up's own can be overdue, since the rest keep in step with
  // it. The larger tank takes 14 hours to heat.
  (litres, every_days, overdue, forced) = each(
    (315, 7, [false, false, false, false], [false, true, true, false]),
    (315, 3, [false, false, false, false], [true, true, false, true]),
    (1000, 7, [false, true, false, false], [false, true, true, false]),
  )

  var late = example_with_cycle(cycle.Rule { ..example_house().heater.cycle, every_days, start })
  late.heater.tank.litres = litres
  days = simulated_days(late, diverter, days_of([0, 0, 0, 0]))
  expect days.map(day => day.is_cycle_overdue) == overdue
  expect days.map(day => day.usage.is_cycle_forced) == forced
}

test "a daily cycle that starts at 22:00 runs every night" {
  start = ClockTime { minute: 22 * 60 }
  nightly = example_with_cycle(cycle.Rule { ..example_house().heater.cycle, every_days: 1, start })
  days = simulated_days(nightly, diverter, days_of(List.filled(8, 0)))
  expect days.count(day => day.is_cycle_overdue) == 0
}
