// Runs the real command on a simulated machine.
import json
import server/scenarios { CommandResult, run_command }
import ../house { House }
import ../main

pub fn run_on(home: House, csv: Str, options: Str = "") -> CommandResult {
  run_as_typed("house.json power.csv {options}", json.encode(home), csv)
}

// For a test whose command line is itself the mistake.
pub fn run_as_typed(arguments: Str, house_json: Str, power_csv: Str) -> CommandResult {
  var ran = CommandResult {}
  files = [("house.json", house_json.bytes), ("power.csv", power_csv.bytes)]
  scenarios.run(main.main, autostart: false, files: files, () => { ran = run_command(arguments) })
  ran
}

// What a run printed. The test fails unless the run succeeded.
pub fn output_of(ran: CommandResult) -> Text {
  expect ran.exit_code == 0 and ran.stderr == ""
  ran.stdout
}

pub fn refusal(message: Str) -> CommandResult {
  CommandResult { exit_code: 2, stderr: "hotwater: {message}\n" }
}
