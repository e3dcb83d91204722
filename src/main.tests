// The command's arguments, its main report, and how it refuses bad input.
import server/scenarios { CommandResult }
import ./control { Control }
import ./testing/commands { refusal, run_as_typed, run_on }
import ./testing/edits { edited }
import ./testing/houses { boosted, day_timer, diverter, example_house, example_json, off_peak }
import ./testing/portal { hourly }
import ./testing/weather { arched_sun, flat_sun }

const sunny_then_dull = hourly([4500, 900].map(flat_sun))

test "the options are compared side by side" with scenarios {
  table_text = """
    Hot water from 2026-06-29 to 2026-06-30 (2 days)

                          Off-peak  Day timer  Diverter  Diverter+boost
    Cost                     $4.93      $3.58     $0.74           $3.33
    Comfortable showers          8          8         5               8
    Too cool showers             0          0         3               0
    Solar used (kWh)           0.0       12.5      18.6            14.1
    Grid used (kWh)           23.5        9.9       0.0             7.6
      by forced cycles         0.0        0.0       0.0             0.0
    Days using the grid          2          1         0               2
    Days forcing a cycle         0          0         0               0
    Heat to taps (kWh)        19.7       19.7      17.6            19.7
    Heat lost (kWh)            3.3        2.7       1.8             2.2

    A payback needs at least 7 days of readings.

    """

  expect run_on(example_house(), sunny_then_dull) == CommandResult { stdout: table_text }
}

test "a bad input is refused with its file and the place" with scenarios {
  (both_files, csv) = ("house.json power.csv", sunny_then_dull)
  expect run_as_typed("house.json x.csv", example_json, csv)
    == refusal("x.csv: no such file or folder")
  expect run_as_typed(both_files, edited(example_json, "315", "-315"), csv)
    == refusal(`house.json: "heater.tank.litres": must be 10 to 2000`)
  expect run_as_typed(both_files, edited(example_json, "Day timer", `Day\u001btimer`), csv)
    == refusal(`house.json: "options[1].name": can't have control characters`)
  expect run_on(example_house(), "time,solar_kw,house_kw\n2026-01-01 00:00,0,-1\n") == refusal(
    "power.csv: line 2: house_kw must be 0 to 1000 kW on average, or at most 100 W below 0"
  )

  expect run_as_typed("house.json", example_json, csv).exit_code == 2
}

test "a refusal names a file as the command line does" with scenarios {
  expect run_as_typed("power.csv power.csv", example_json, "").stderr
    .starts_with("hotwater: power.csv: ")
  expect run_as_typed("house.json house.json", example_json, "").stderr
    .starts_with("hotwater: house.json: ")
}

test "--months splits the days at the end of a month" with scenarios {
  csv = hourly([4500, 900, 900].map(flat_sun))
  expect run_on(example_house(), csv, "--months").stdout.contains("""
    Month    Off-peak  Day timer        Diverter  Diverter+boost
    2026-06     $4.99      $3.59  (3 cool) $0.78           $3.45
    2026-07     $2.42      $3.17  (4 cool) $0.10           $3.03

    A payback
    """)
}

test "--day needs a day of the readings, and doesn't go with --months" with scenarios {
  for date in ["2026-06-28", "2026-07-01"] {
    expect run_on(example_house(), sunny_then_dull, "--day {date}")
      == refusal("the readings don't include {date}")
  }

  expect run_on(example_house(), sunny_then_dull, "--day 2026-06-29 --months").exit_code == 2
}

test "--months runs over a new year, and only the paybacks are put in order of price"
    with scenarios {
  free_timer = Control { ..day_timer, install_dollars: 0 }
  home = example_house([boosted, off_peak, free_timer, diverter], thermostat: 65)
  peaks = [5000, 5000, 4000, 5000, 1000, 600, 800, 4000, 5000]
  csv = hourly(peaks.map(arched_sun), "2026-12-28", house_watts: 400)
  stdout = """
    Hot water from 2026-12-28 to 2027-01-05 (9 days)

                          Diverter+boost  Off-peak  Day timer  Diverter
    Cost                           $4.99    $14.13      $7.77     $2.38
    Comfortable showers               34        34         34        29
    Too cool showers                   0         0          0         5
    Solar used (kWh)                55.6       0.0       46.4      59.4
    Grid used (kWh)                  8.9      67.3       19.1       0.0
      by forced cycles               0.0       0.0        0.0       0.0
    Days using the grid                4         9          5         0
    Days forcing a cycle               0         0          0         0
    Heat to taps (kWh)              53.8      53.8       53.8      49.5
    Heat lost (kWh)                 10.6      13.5       11.6       9.8

    Month    Diverter+boost  Off-peak  Day timer        Diverter
    2026-12           $1.24     $6.59      $1.29           $1.24
    2027-01           $3.75     $7.54      $6.48  (5 cool) $1.14

    Upgrade         Instead of  Extra price  Saves a year  Cool showers a year  Pays back in
    Day timer       Off-peak          $0.00       $257.93                 same       at once
    Diverter        Off-peak      $1,200.00       $476.53             203 more     2 yr 7 mo
    Diverter        Day timer     $1,200.00       $218.59             203 more     5 yr 6 mo
    Diverter+boost  Off-peak      $1,300.00       $370.68                 same     3 yr 7 mo
    Diverter+boost  Day timer     $1,300.00       $112.74                 same    11 yr 7 mo
    Diverter+boost  Diverter        $100.00      -$105.85            203 fewer         never
    Note: a year is scaled from 9 days, which don't cover the seasons evenly.
    Note: 60-minute readings hide passing clouds and appliances, which flatters a daytime timer.

    """

  expect run_on(home, csv, "--months") == CommandResult { stdout }
}
