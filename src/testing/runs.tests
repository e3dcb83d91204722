// Runs one option without the command.
import ../control { Control }
import ../house { House }
import ../readings { Readings }
import ../simulation { Day }

pub fn simulated_days(house: House, control: Control, readings: Readings) -> List<Day> {
  simulation.run(house, control, readings, (_, _) => {}).days
}
