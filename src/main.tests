// These tests run the real main on a simulated machine.
import server/scenarios { CommandResult }
import ./house
import ./testing/commands { output_of, refusal, run_as_typed, run_on }
import ./testing/edits { edited }
import ./testing/houses { diverter, example_house, example_json }
import ./testing/literals { trip }
import ./testing/portal { hourly }
import ./testing/weather { flat_sun }
import ./trips { Trip }

const sunny_then_dull = hourly([4500, 900].map(flat_sun))

test "the options are compared side by side" with scenarios {
  table_text = """
    Hot water from 2026-06-29 to 2026-06-30 (2 days)

                          Off-peak  Day timer  Diverter  Diverter+boost
    Cost                     $4.93      $3.58     $0.74           $3.33
    Comfortable showers          8          8         5               8
    Too cool showers             0          0         3               0
    Solar used (kWh)           0.0       12.5      18.6            14.1
    Grid used (kWh)           23.5        9.9       0.0             7.6
      by forced cycles         0.0        0.0       0.0             0.0
    Days using the grid          2          1         0               2
    Days forcing a cycle         0          0         0               0
    Heat to taps (kWh)        19.7       19.7      17.6            19.7
    Heat lost (kWh)            3.3        2.7       1.8             2.2

    A payback needs at least 7 days of readings.

    """

  expect run_on(example_house(), sunny_then_dull) == CommandResult { stdout: table_text }
}

test "a bad input is refused with its file and the place" with scenarios {
  (both_files, csv) = ("house.json power.csv", sunny_then_dull)
  expect run_as_typed("house.json x.csv", example_json, csv)
    == refusal("x.csv: no such file or folder")
  expect run_as_typed(both_files, edited(example_json, "315", "-315"), csv)
    == refusal(`house.json: "heater.tank.litres": must be 10 to 2000`)
  expect run_as_typed(both_files, edited(example_json, "Day timer", `Day\u001btimer`), csv)
    == refusal(`house.json: "options[1].name": can't have control characters`)
  expect run_on(example_house(), "time,solar_kw,house_kw\n2026-01-01 00:00,0,-1\n") == refusal(
    "power.csv: line 2: house_kw must be 0 to 1000 kW on average, or at most 100 W below 0"
  )

  expect run_as_typed("house.json", example_json, csv).exit_code == 2
}

test "a refusal names a file as the command line does" with scenarios {
  expect run_as_typed("power.csv power.csv", example_json, "").stderr
    .starts_with("hotwater: power.csv: ")
  expect run_as_typed("house.json house.json", example_json, "").stderr
    .starts_with("hotwater: house.json: ")
}

test "--months splits the days at the end of a month" with scenarios {
  csv = hourly([4500, 900, 900].map(flat_sun))
  expect run_on(example_house(), csv, "--months").stdout.contains("""
    Month    Off-peak  Day timer        Diverter  Diverter+boost
    2026-06     $4.99      $3.59  (3 cool) $0.78           $3.45
    2026-07     $2.42      $3.17  (4 cool) $0.10           $3.03

    A payback
    """)
}

test "--day shows the layers and what happened in each half hour" with scenarios {
  csv = hourly([4500, 900, 900].map(flat_sun))
  lines = run_on(example_house(), csv, "--day 2026-06-30").stdout.lines().map(line => copy line)
  expect lines.size == 4 * 50 + 3
  expect lines[102] == "Diverter on 2026-06-30: each layer's °C at the end of the half hour"
  expect lines[122]
    == "09:00  12 12 12 12 12 13 14 15 17 19 23 27 32 37 49 49 49 52 54 55  top diverter 0.20 kWh"
  expect lines[146].starts_with("21:00") and lines[146].ends_with("90 L TOO COOL")
}

test "--day needs a day of the readings, and doesn't go with --months" with scenarios {
  for date in ["2026-06-28", "2026-07-01"] {
    expect run_on(example_house(), sunny_then_dull, "--day {date}")
      == refusal("the readings don't include {date}")
  }

  expect run_on(example_house(), sunny_then_dull, "--day 2026-06-29 --months").exit_code == 2
}

test "away days are counted once each, in a note that an empty list doesn't get" with scenarios {
  (away, note): (List<Trip>, Str) = each(
    ([], ""),
    ([trip("2026-07-01", "2026-07-01")], "Note: away on 0 of 2 days."),
    (
      [trip("2026-06-30", "2026-07-09"), trip("2026-06-30", "2026-06-30")],
      "Note: away on 1 of 2 days.",
    ),
  )

  expect run_on(example_house(away: away), sunny_then_dull).stdout.lines()[1] == note
}

// The timer brings the water to 60 degrees in the last second before the shower.
test "a small shower doesn't reheat water that has just reached its setting" with scenarios {
  knife_edge = `
    {
      "heater": {
        "tank": {"litres": 300, "height_mm": 1000, "loss_kwh_per_day": 0},
        "bottom": {
          "watts": 4180,
          "height_mm": 0,
          "thermostat": {"height_mm": 0, "degrees": 60, "deadband": 20}
        },
        "cycle": {"degrees": 45, "hold_minutes": 10, "every_days": 7, "start": "12:00"}
      },
      "water": {
        "showers": [{"at": "11:20", "minutes": 1, "litres_per_minute": 10}],
        "other_uses": [{"at": "06:00", "minutes": 60, "litres_per_minute": 30}],
        "mains_degrees": [20],
        "air_degrees": [20]
      },
      "tariff": {"import_cents": 30, "feed_in_cents": 5},
      "options": [{"name": "Timer", "bottom_hours": ["08:00-15:00"]}]
    }
    `

  csv = hourly([flat_sun(0)], "2026-06-01", house_watts: 300)
  expect output_of(run_on(house.parse(knife_edge), csv)) == """
    Hot water from 2026-06-01 to 2026-06-01 (1 day)

                          Timer
    Cost                  $4.18
    Comfortable showers       1
    Too cool showers          0
    Solar used (kWh)        0.0
    Grid used (kWh)        13.9
      by forced cycles      0.0
    Days using the grid       1
    Days forcing a cycle      0
    Heat to taps (kWh)     13.9
    Heat lost (kWh)         0.0

    """
}

// From 09:45, the top element tops up at the start of each minute, and the bottom one has the rest.
test "--day shows both elements when they share a minute" with scenarios {
  two_elements = `
    {
      "heater": {
        "tank": {"litres": 300, "height_mm": 1000, "loss_kwh_per_day": 0},
        "bottom": {"watts": 3600, "height_mm": 0, "thermostat": {"height_mm": 0, "degrees": 60}},
        "top": {
          "watts": 3600,
          "height_mm": 500,
          "thermostat": {"height_mm": 500, "degrees": 55, "deadband": 0}
        },
        "cycle": {"degrees": 45, "hold_minutes": 10, "every_days": 7, "start": "12:00"}
      },
      "water": {
        "showers": [],
        "other_uses": [{"at": "06:00", "minutes": 60, "litres_per_minute": 30}],
        "mains_degrees": [20],
        "air_degrees": [20]
      },
      "tariff": {"import_cents": 30, "feed_in_cents": 5},
      "options": [{"name": "Both", "bottom_hours": ["08:00-15:00"], "top_hours": ["08:00-15:00"]}]
    }
    `

  csv = hourly([flat_sun(0)], "2026-06-01", house_watts: 300)
  expect output_of(run_on(house.parse(two_elements), csv, "--day 2026-06-01")) == """
    Both on 2026-06-01: each layer's °C at the end of the half hour
    From   bottom                                                  top
    00:00  60 60 60 60 60 60 60 60 60 60 60 60 60 60 60 60 60 60 60 60
    00:30  60 60 60 60 60 60 60 60 60 60 60 60 60 60 60 60 60 60 60 60
    01:00  60 60 60 60 60 60 60 60 60 60 60 60 60 60 60 60 60 60 60 60
    01:30  60 60 60 60 60 60 60 60 60 60 60 60 60 60 60 60 60 60 60 60
    02:00  60 60 60 60 60 60 60 60 60 60 60 60 60 60 60 60 60 60 60 60
    02:30  60 60 60 60 60 60 60 60 60 60 60 60 60 60 60 60 60 60 60 60
    03:00  60 60 60 60 60 60 60 60 60 60 60 60 60 60 60 60 60 60 60 60
    03:30  60 60 60 60 60 60 60 60 60 60 60 60 60 60 60 60 60 60 60 60
    04:00  60 60 60 60 60 60 60 60 60 60 60 60 60 60 60 60 60 60 60 60
    04:30  60 60 60 60 60 60 60 60 60 60 60 60 60 60 60 60 60 60 60 60
    05:00  60 60 60 60 60 60 60 60 60 60 60 60 60 60 60 60 60 60 60 60
    05:30  60 60 60 60 60 60 60 60 60 60 60 60 60 60 60 60 60 60 60 60
    06:00  20 20 20 20 20 20 20 20 20 20 20 20 20 20 20 20 20 20 20 20  900 L TOO COOL
    06:30  20 20 20 20 20 20 20 20 20 20 20 20 20 20 20 20 20 20 20 20  900 L TOO COOL
    07:00  20 20 20 20 20 20 20 20 20 20 20 20 20 20 20 20 20 20 20 20
    07:30  20 20 20 20 20 20 20 20 20 20 20 20 20 20 20 20 20 20 20 20
    08:00  20 20 20 20 20 20 20 20 20 21 30 30 30 30 30 30 30 30 30 30  top timer 1.80 kWh
    08:30  20 20 20 20 20 20 20 20 20 23 40 40 40 40 40 40 40 40 40 40  top timer 1.80 kWh
    09:00  20 20 20 20 20 20 20 20 21 26 50 50 50 50 50 50 50 50 50 50  top timer 1.80 kWh
    09:30  26 26 26 26 26 26 26 26 26 29 55 55 55 55 55 55 55 55 55 55  top timer 0.90 kWh, bottom timer 0.90 kWh
    10:00  37 37 37 37 37 37 37 37 37 37 55 55 55 55 55 55 55 55 55 55  top timer 0.07 kWh, bottom timer 1.73 kWh
    10:30  47 47 47 47 47 47 47 47 47 47 55 55 55 55 55 55 55 55 55 55  top timer 0.04 kWh, bottom timer 1.76 kWh
    11:00  56 56 56 56 56 56 56 56 56 56 56 56 56 56 56 56 56 56 56 56  top timer 0.01 kWh, bottom timer 1.79 kWh
    11:30  60 60 60 60 60 60 60 60 60 60 60 60 60 60 60 60 60 60 60 60  bottom timer 1.33 kWh
    12:00  60 60 60 60 60 60 60 60 60 60 60 60 60 60 60 60 60 60 60 60
    12:30  60 60 60 60 60 60 60 60 60 60 60 60 60 60 60 60 60 60 60 60
    13:00  60 60 60 60 60 60 60 60 60 60 60 60 60 60 60 60 60 60 60 60
    13:30  60 60 60 60 60 60 60 60 60 60 60 60 60 60 60 60 60 60 60 60
    14:00  60 60 60 60 60 60 60 60 60 60 60 60 60 60 60 60 60 60 60 60
    14:30  60 60 60 60 60 60 60 60 60 60 60 60 60 60 60 60 60 60 60 60
    15:00  60 60 60 60 60 60 60 60 60 60 60 60 60 60 60 60 60 60 60 60
    15:30  60 60 60 60 60 60 60 60 60 60 60 60 60 60 60 60 60 60 60 60
    16:00  60 60 60 60 60 60 60 60 60 60 60 60 60 60 60 60 60 60 60 60
    16:30  60 60 60 60 60 60 60 60 60 60 60 60 60 60 60 60 60 60 60 60
    17:00  60 60 60 60 60 60 60 60 60 60 60 60 60 60 60 60 60 60 60 60
    17:30  60 60 60 60 60 60 60 60 60 60 60 60 60 60 60 60 60 60 60 60
    18:00  60 60 60 60 60 60 60 60 60 60 60 60 60 60 60 60 60 60 60 60
    18:30  60 60 60 60 60 60 60 60 60 60 60 60 60 60 60 60 60 60 60 60
    19:00  60 60 60 60 60 60 60 60 60 60 60 60 60 60 60 60 60 60 60 60
    19:30  60 60 60 60 60 60 60 60 60 60 60 60 60 60 60 60 60 60 60 60
    20:00  60 60 60 60 60 60 60 60 60 60 60 60 60 60 60 60 60 60 60 60
    20:30  60 60 60 60 60 60 60 60 60 60 60 60 60 60 60 60 60 60 60 60
    21:00  60 60 60 60 60 60 60 60 60 60 60 60 60 60 60 60 60 60 60 60
    21:30  60 60 60 60 60 60 60 60 60 60 60 60 60 60 60 60 60 60 60 60
    22:00  60 60 60 60 60 60 60 60 60 60 60 60 60 60 60 60 60 60 60 60
    22:30  60 60 60 60 60 60 60 60 60 60 60 60 60 60 60 60 60 60 60 60
    23:00  60 60 60 60 60 60 60 60 60 60 60 60 60 60 60 60 60 60 60 60
    23:30  60 60 60 60 60 60 60 60 60 60 60 60 60 60 60 60 60 60 60 60

    """
}
