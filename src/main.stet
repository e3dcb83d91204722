// The command, which reads the two files and prints a report.
import cli
import io
import system
import time
import ./day_view
import ./house { House }
import ./payback
import ./readings { Readings }
import ./readings_file { ReadingsFile }
import ./report
import ./simulation
import ./totals { Outcome }

// Compares ways to control a hot water tank, from a house file (JSON) and power readings (CSV).
data Options {
  house: cli.File,
  readings: cli.File,
  months: Bool,           // also show each month's cost and cool showers
  day: time.Date?,        // show the tank's layers through this day, in place of the comparison
  daylight_saving: Bool,  // the readings' clock goes forward in October, and back in April
} where day is none or not months, "--day and --months can't be used together"

Options is cli.Cli {
  house as "HOUSE", readings as "READINGS", day as "--day DATE"
}

data BadInput { message: Text }

fn load<T: Owned, E: Shown>(file: cli.File, parse: fn(Str) -> T fails E) -> T {
  text = io.read_text(file.path()) catch e { fail BadInput { message: "{e.unquoted()}" } }
  parse(text) catch e { fail BadInput { message: "{file.text()}: {e}" } }
}

fn compare(home: House, file: ReadingsFile, shows_months: Bool) -> Text {
  recorded = file.readings
  outcomes = home.options.map(control => Outcome {
    control,
    days: simulation.run(home, control, recorded, (_, _) => {}).days,
  })

  notes = report.filled_note(recorded.tally())
    + report.away_note(home.away, recorded)
    + report.ignored_note(file.columns)
    + report.limit_note(home.tariff.export_limit_watts, recorded)
  sections: List<Text> = [
    report.heading(recorded) + notes,
    report.comparison(outcomes),
    if shows_months { report.by_month(outcomes, recorded) } else { "" },
    payback.section(outcomes, recorded, home.heater.cycle),
    report.overdue_warnings(outcomes),
  ]

  sections.filter(section => not section.is_empty()).join("\n")
}

fn show_day(home: House, recorded: Readings, date: time.Date) -> Text {
  if not (recorded.first_day <= date.day_number() < recorded.end_day()) {
    fail BadInput { message: "the readings don't include {date}" }
  }

  note = report.filled_note(recorded.tally_on(date.day_number()))
  views = home.options.map(control => day_view.show(home, control, recorded, date)).join("\n")
  if note.is_empty() { views } else { "{note}\n{views}" }
}

fn run(options: Options) -> Text {
  home = load(options.house, text => house.parse(text))
  file = load(options.readings, text => readings_file.parse(text, options.daylight_saving))
  if options.day is some(date) { return show_day(home, file.readings, date) }
  compare(home, file, options.months)
}

fn main() -> u8 {
  options = cli.read<Options>("hotwater") catch e { return cli.report(e) }
  output = run(options) catch e {
    return io.report(2, "hotwater: {system.unquoted_line(e.message)}")
  }

  io.write_stdout(output) catch e {
    return io.report(3, "hotwater: the report was cut short: {e}")
  }

  0
}
