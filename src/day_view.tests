import server/scenarios
import ./testing/commands { output_of, run_on }
import ./testing/houses { diverter, example_house }
import ./testing/portal { hourly }
import ./testing/weather { flat_sun }

test "--day shows the layers and what happened in each half hour" with scenarios {
  csv = hourly([4500, 900, 900].map(flat_sun))
  lines = run_on(example_house(), csv, "--day 2026-06-30").stdout.lines().map(line => copy line)
  expect lines.size == 4 * 50 + 3
  expect lines[102] == "Diverter on 2026-06-30: each layer's °C at the end of the half hour"
  expect lines[122]
    == "09:00  12 12 12 12 12 13 14 15 17 19 23 27 32 37 49 49 49 52 54 55  top diverter 0.20 kWh"
  expect lines[146].starts_with("21:00") and lines[146].ends_with("90 L TOO COOL")
}

// From 09:45, the top element tops up at the start of each minute, and the bottom one has the rest.
test "--day shows both elements when they share a minute" with scenarios {
  two_elements = `
    {
      "heater": {
        "tank": {"litres": 300, "height_mm": 1000, "loss_kwh_per_day": 0},
        "bottom": {"watts": 3600, "height_mm": 0, "thermostat": {"height_mm": 0, "degrees": 60}},
        "top": {
          "watts": 3600,
          "height_mm": 500,
          "thermostat": {"height_mm": 500, "degrees": 55, "deadband": 0}
        },
        "cycle": {"degrees": 45, "hold_minutes": 10, "every_days": 7, "start": "12:00"}
      },
      "water": {
        "showers": [],
        "other_uses": [{"at": "06:00", "minutes": 60, "litres_per_minute": 30}],
        "mains_degrees": [20],
        "air_degrees": [20]
      },
      "tariff": {"import_cents": 30, "feed_in_cents": 5},
      "options": [{"name": "Both", "bottom_hours": ["08:00-15:00"], "top_hours": ["08:00-15:00"]}]
    }
    `

  csv = hourly([flat_sun(0)], "2026-06-01", house_watts: 300)
  expect output_of(run_on(house.parse(two_elements), csv, "--day 2026-06-01")) == """
    Both on 2026-06-01: each layer's °C at the end of the half hour
    From   bottom                                                  top
    00:00  60 60 60 60 60 60 60 60 60 60 60 60 60 60 60 60 60 60 60 60
    00:30  60 60 60 60 60 60 60 60 60 60 60 60 60 60 60 60 60 60 60 60
    01:00  60 60 60 60 60 60 60 60 60 60 60 60 60 60 60 60 60 60 60 60
    01:30  60 60 60 60 60 60 60 60 60 60 60 60 60 60 60 60 60 60 60 60
    02:00  60 60 60 60 60 60 60 60 60 60 60 60 60 60 60 60 60 60 60 60
    02:30  60 60 60 60 60 60 60 60 60 60 60 60 60 60 60 60 60 60 60 60
    03:00  60 60 60 60 60 60 60 60 60 60 60 60 60 60 60 60 60 60 60 60
    03:30  60 60 60 60 60 60 60 60 60 60 60 60 60 60 60 60 60 60 60 60
    04:00  60 60 60 60 60 60 60 60 60 60 60 60 60 60 60 60 60 60 60 60
    04:30  60 60 60 60 60 60 60 60 60 60 60 60 60 60 60 60 60 60 60 60
    05:00  60 60 60 60 60 60 60 60 60 60 60 60 60 60 60 60 60 60 60 60
    05:30  60 60 60 60 60 60 60 60 60 60 60 60 60 60 60 60 60 60 60 60
    06:00  20 20 20 20 20 20 20 20 20 20 20 20 20 20 20 20 20 20 20 20  900 L TOO COOL
    06:30  20 20 20 20 20 20 20 20 20 20 20 20 20 20 20 20 20 20 20 20  900 L TOO COOL
    07:00  20 20 20 20 20 20 20 20 20 20 20 20 20 20 20 20 20 20 20 20
    07:30  20 20 20 20 20 20 20 20 20 20 20 20 20 20 20 20 20 20 20 20
    08:00  20 20 20 20 20 20 20 20 20 21 30 30 30 30 30 30 30 30 30 30  top timer 1.80 kWh
    08:30  20 20 20 20 20 20 20 20 20 23 40 40 40 40 40 40 40 40 40 40  top timer 1.80 kWh
    09:00  20 20 20 20 20 20 20 20 21 26 50 50 50 50 50 50 50 50 50 50  top timer 1.80 kWh
    09:30  26 26 26 26 26 26 26 26 26 29 55 55 55 55 55 55 55 55 55 55  top timer 0.90 kWh, bottom timer 0.90 kWh
    10:00  37 37 37 37 37 37 37 37 37 37 55 55 55 55 55 55 55 55 55 55  top timer 0.07 kWh, bottom timer 1.73 kWh
    10:30  47 47 47 47 47 47 47 47 47 47 55 55 55 55 55 55 55 55 55 55  top timer 0.04 kWh, bottom timer 1.76 kWh
    11:00  56 56 56 56 56 56 56 56 56 56 56 56 56 56 56 56 56 56 56 56  top timer 0.01 kWh, bottom timer 1.79 kWh
    11:30  60 60 60 60 60 60 60 60 60 60 60 60 60 60 60 60 60 60 60 60  bottom timer 1.33 kWh
    12:00  60 60 60 60 60 60 60 60 60 60 60 60 60 60 60 60 60 60 60 60
    12:30  60 60 60 60 60 60 60 60 60 60 60 60 60 60 60 60 60 60 60 60
    13:00  60 60 60 60 60 60 60 60 60 60 60 60 60 60 60 60 60 60 60 60
    13:30  60 60 60 60 60 60 60 60 60 60 60 60 60 60 60 60 60 60 60 60
    14:00  60 60 60 60 60 60 60 60 60 60 60 60 60 60 60 60 60 60 60 60
    14:30  60 60 60 60 60 60 60 60 60 60 60 60 60 60 60 60 60 60 60 60
    15:00  60 60 60 60 60 60 60 60 60 60 60 60 60 60 60 60 60 60 60 60
    15:30  60 60 60 60 60 60 60 60 60 60 60 60 60 60 60 60 60 60 60 60
    16:00  60 60 60 60 60 60 60 60 60 60 60 60 60 60 60 60 60 60 60 60
    16:30  60 60 60 60 60 60 60 60 60 60 60 60 60 60 60 60 60 60 60 60
    17:00  60 60 60 60 60 60 60 60 60 60 60 60 60 60 60 60 60 60 60 60
    17:30  60 60 60 60 60 60 60 60 60 60 60 60 60 60 60 60 60 60 60 60
    18:00  60 60 60 60 60 60 60 60 60 60 60 60 60 60 60 60 60 60 60 60
    18:30  60 60 60 60 60 60 60 60 60 60 60 60 60 60 60 60 60 60 60 60
    19:00  60 60 60 60 60 60 60 60 60 60 60 60 60 60 60 60 60 60 60 60
    19:30  60 60 60 60 60 60 60 60 60 60 60 60 60 60 60 60 60 60 60 60
    20:00  60 60 60 60 60 60 60 60 60 60 60 60 60 60 60 60 60 60 60 60
    20:30  60 60 60 60 60 60 60 60 60 60 60 60 60 60 60 60 60 60 60 60
    21:00  60 60 60 60 60 60 60 60 60 60 60 60 60 60 60 60 60 60 60 60
    21:30  60 60 60 60 60 60 60 60 60 60 60 60 60 60 60 60 60 60 60 60
    22:00  60 60 60 60 60 60 60 60 60 60 60 60 60 60 60 60 60 60 60 60
    22:30  60 60 60 60 60 60 60 60 60 60 60 60 60 60 60 60 60 60 60 60
    23:00  60 60 60 60 60 60 60 60 60 60 60 60 60 60 60 60 60 60 60 60
    23:30  60 60 60 60 60 60 60 60 60 60 60 60 60 60 60 60 60 60 60 60

    """
}
