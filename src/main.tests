// The command's arguments, its main report, and how it refuses bad input.
import server/scenarios { CommandResult }
import ./testing/commands { refusal, run_as_typed, run_on }
import ./testing/edits { edited }
import ./testing/houses { example_house, example_json }
import ./testing/portal { hourly }
import ./testing/weather { flat_sun }

const sunny_then_dull = hourly([4500, 900].map(flat_sun))

test "the options are compared side by side" with scenarios {
  table_text = """
    Hot water from 2026-06-29 to 2026-06-30 (2 days)

                          Off-peak  Day timer  Diverter  Diverter+boost
    Cost                     $4.93      $3.58     $0.74           $3.33
    Comfortable showers          8          8         5               8
    Too cool showers             0          0         3               0
    Solar used (kWh)           0.0       12.5      18.6            14.1
    Grid used (kWh)           23.5        9.9       0.0             7.6
      by forced cycles         0.0        0.0       0.0             0.0
    Days using the grid          2          1         0               2
    Days forcing a cycle         0          0         0               0
    Heat to taps (kWh)        19.7       19.7      17.6            19.7
    Heat lost (kWh)            3.3        2.7       1.8             2.2

    A payback needs at least 7 days of readings.

    """

  expect run_on(example_house(), sunny_then_dull) == CommandResult { stdout: table_text }
}

test "a bad input is refused with its file and the place" with scenarios {
  (both_files, csv) = ("house.json power.csv", sunny_then_dull)
  expect run_as_typed("house.json x.csv", example_json, csv)
    == refusal("x.csv: no such file or folder")
  expect run_as_typed(both_files, edited(example_json, "315", "-315"), csv)
    == refusal(`house.json: "heater.tank.litres": must be 10 to 2000`)
  expect run_as_typed(both_files, edited(example_json, "Day timer", `Day\u001btimer`), csv)
    == refusal(`house.json: "options[1].name": can't have control characters`)
  expect run_on(example_house(), "time,solar_kw,house_kw\n2026-01-01 00:00,0,-1\n") == refusal(
    "power.csv: line 2: house_kw must be 0 to 1000 kW on average, or at most 100 W below 0"
  )

  expect run_as_typed("house.json", example_json, csv).exit_code == 2
}

test "a refusal names a file as the command line does" with scenarios {
  expect run_as_typed("power.csv power.csv", example_json, "").stderr
    .starts_with("hotwater: power.csv: ")
  expect run_as_typed("house.json house.json", example_json, "").stderr
    .starts_with("hotwater: house.json: ")
}

test "--months splits the days at the end of a month" with scenarios {
  csv = hourly([4500, 900, 900].map(flat_sun))
  expect run_on(example_house(), csv, "--months").stdout.contains("""
    Month    Off-peak  Day timer        Diverter  Diverter+boost
    2026-06     $4.99      $3.59  (3 cool) $0.78           $3.45
    2026-07     $2.42      $3.17  (4 cool) $0.10           $3.03

    A payback
    """)
}

test "--day needs a day of the readings, and doesn't go with --months" with scenarios {
  for date in ["2026-06-28", "2026-07-01"] {
    expect run_on(example_house(), sunny_then_dull, "--day {date}")
      == refusal("the readings don't include {date}")
  }

  expect run_on(example_house(), sunny_then_dull, "--day 2026-06-29 --months").exit_code == 2
}
