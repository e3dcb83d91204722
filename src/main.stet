// The command, which reads the two files and prints a report.
import cli
import io
import system
import ./house { House }
import ./payback
import ./readings { Readings }
import ./report
import ./simulation
import ./totals { Outcome }

// Compares ways to control a hot water tank, from a house file (JSON) and power readings (CSV).
data Options {
  house: cli.File,
  readings: cli.File,
  months: Bool,  // also show each month's cost and cool showers
}

Options is cli.Cli { house as "HOUSE", readings as "READINGS" }

data BadInput { message: Text }

fn load<T: Owned, E: Shown>(file: cli.File, parse: fn(Str) -> T fails E) -> T {
  text = io.read_text(file.path()) catch e { fail BadInput { message: "{e.unquoted()}" } }
  parse(text) catch e { fail BadInput { message: "{file.text()}: {e}" } }
}

fn compare(home: House, recorded: Readings, shows_months: Bool) -> Text {
  outcomes = home.options.map(control => Outcome {
    control,
    days: simulation.run(home, control, recorded, (_, _) => {}),
  })

  sections: List<Text> = [
    report.heading(recorded),
    report.comparison(outcomes),
    if shows_months { report.by_month(outcomes, recorded) } else { "" },
    payback.section(outcomes, recorded, home.heater.cycle),
    report.overdue_warnings(outcomes),
  ]

  sections.filter(section => not section.is_empty()).join("\n")
}

fn run(options: Options) -> Text {
  home = load(options.house, text => house.parse(text))
  recorded = load(options.readings, text => readings.parse(text))
  compare(home, recorded, options.months)
}

fn main() -> u8 {
  options = cli.read<Options>("hotwater") catch e { return cli.report(e) }
  output = run(options) catch e {
    return io.report(2, "hotwater: {system.unquoted_line(e.message)}")
  }

  io.write_stdout(output) catch e {
    return io.report(3, "hotwater: the report was cut short: {e}")
  }

  0
}
