// One option's days, without the command.
import ../control { Control }
import ../house { House }
import ../readings { Readings }
import ../showers { Count }
import ../simulation { Day, Usage }

pub fn simulated_days(house: House, control: Control, readings: Readings) -> List<Day> {
  simulation.run(house, control, readings, (_, _) => {}).days
}

// For a test of what's done with days, which needs no run.
pub fn made_up_day(usage: Usage, showers: Count = Count {}, is_cycle_overdue: Bool = false) -> Day {
  Day { usage, showers, is_cycle_overdue }
}
