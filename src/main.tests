// These tests run the real main on a simulated machine.
import server/scenarios { CommandResult, run_command, write_file }
import ./samples { house_json, readings_csv }

// The machine starts with the example house, and a sunny day that's followed by a dull one.
fn with_tool(scene: fn()) {
  readings_text = readings_csv([4500, 900])
  files = [("house.json", house_json.bytes), ("power.csv", readings_text.bytes)]
  scenarios.run(main, autostart: false, files: files, scene)
}

fn refusal(message: Str) -> CommandResult {
  CommandResult { exit_code: 2, stderr: "hotwater: {message}\n" }
}

test "the options are compared side by side" with scenarios {
  table_text = """
    Hot water from 2026-06-29 to 2026-06-30 (2 days)

                          Off-peak  Day timer  Diverter  Diverter+boost
    Cost                     $4.93      $3.58     $0.74           $3.33
    Comfortable showers          8          8         5               8
    Too cool showers             0          0         3               0
    Solar used (kWh)           0.0       12.5      18.6            14.1
    Grid used (kWh)           23.5        9.9       0.0             7.6
      by forced cycles         0.0        0.0       0.0             0.0
    Days using the grid          2          1         0               2
    Days forcing a cycle         0          0         0               0
    Heat to taps (kWh)        19.7       19.7      17.6            19.7
    Heat lost (kWh)            3.3        2.7       1.8             2.2

    A payback needs at least 7 days of readings.

    """

  with_tool(() => {
    expect run_command("house.json power.csv") == CommandResult { stdout: table_text }
  })
}

test "a cycle that can't finish gets a warning" with scenarios {
  with_tool(() => {
    write_file("weak.json", house_json.replace("3600", "100"))
    expect run_command("weak.json power.csv").stdout
      .contains("Warning: with Diverter, the high-temperature cycle was overdue on 2 days.")
  })
}

test "one overdue day takes the place of a payback, for that option alone" with scenarios {
  with_tool(() => {
    // In the dark, a diverter's cycle starts from a cold tank, and this one takes over 12 hours.
    large = house_json.replace(`"litres": 315`, `"litres": 1200`)
    write_file("late.json", large.replace(`"start": "12:00"`, `"start": "23:00"`))
    write_file("power.csv", readings_csv(List.filled(8, 0)))
    output = run_command("late.json power.csv").stdout
    expect output.contains("with Diverter, the high-temperature cycle was overdue on 1 day.")
    expect not output.contains("with Day timer")
    for line in output.lines() {
      expect line.ends_with("cycle overdue") == line.starts_with("Diverter")
    }

    expect output.count("cycle overdue") == 5
  })
}

test "a bad input is refused with its file and the place" with scenarios {
  with_tool(() => {
    expect run_command("house.json x.csv") == refusal("x.csv: no such file or folder")

    write_file("bad.json", house_json.replace("315", "-315"))
    expect run_command("bad.json power.csv")
      == refusal(`bad.json: "heater.tank.litres": must be 10 to 2000`)

    write_file("bad.json", house_json.replace("Day timer", `Day\u001btimer`))
    expect run_command("bad.json power.csv")
      == refusal(`bad.json: "options[1].name": can't have control characters`)

    write_file("bad.csv", "time,solar_kw,house_kw\n2026-01-01 00:00,0,-1\n")
    expect run_command("house.json bad.csv")
      == refusal("bad.csv: line 2: house_kw must be 0 to 1000")

    expect run_command("house.json").exit_code == 2
  })
}

test "--months splits the days at the end of a month" with scenarios {
  with_tool(() => {
    write_file("power.csv", readings_csv([4500, 900, 900]))
    expect run_command("house.json power.csv --months").stdout.contains("""
      Month    Off-peak  Day timer        Diverter  Diverter+boost
      2026-06     $4.99      $3.59  (3 cool) $0.78           $3.45
      2026-07     $2.42      $3.17  (4 cool) $0.10           $3.03

      A payback
      """)
  })
}

test "--day shows the layers and what happened in each half hour" with scenarios {
  with_tool(() => {
    write_file("power.csv", readings_csv([4500, 900, 900]))
    lines =
      run_command("house.json power.csv --day 2026-06-30").stdout.lines().map(line => copy line)
    expect lines.size == 4 * 50 + 3
    expect lines[102] == "Diverter on 2026-06-30: each layer's °C at the end of the half hour"
    expect lines[122]
      == "09:00  12 12 12 12 12 13 14 15 17 19 23 27 32 37 49 49 49 52 54 55  top diverter 0.20 kWh"
    expect lines[146].starts_with("21:00") and lines[146].ends_with("90 L TOO COOL")
  })
}

test "--day needs a day of the readings, and doesn't go with --months" with scenarios {
  with_tool(() => {
    for date in ["2026-06-28", "2026-07-01"] {
      expect run_command("house.json power.csv --day {date}")
        == refusal("the readings don't include {date}")
    }

    expect run_command("house.json power.csv --day 2026-06-29 --months").exit_code == 2
  })
}
