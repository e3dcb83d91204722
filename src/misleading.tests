// The command's output, for inputs that could give a wrong payback unnoticed.
import server/scenarios { CommandResult }
import ./control { Control }
import ./heater { Setting }
import ./house { House }
import ./testing/commands { run_on }
import ./testing/houses { example_house, off_peak }
import ./testing/literals { hours_from, time_from, trip }
import ./testing/portal { hourly }
import ./testing/weather { clear_sun }
import ./trips { Trip }

// A night timer, and a daily cycle at 23:00.
fn nightly_house(hours: Str, thermostat: Setting, away: [Trip] = []) -> House {
  timer = Control { ..off_peak, bottom_hours: [hours_from(hours)] }
  var home = example_house([timer], away, thermostat)
  home.heater.cycle.every_days = 1
  home.heater.cycle.start = time_from("23:00")
  home
}

test "after a day away, a night timer takes its daily cycle over again" with scenarios {
  home = nightly_house("00:00-06:00", thermostat: 63, away: [trip("2026-01-10", "2026-01-10")])
  stdout = """
    Hot water from 2026-01-09 to 2026-01-21 (13 days)
    Note: away on 1 of 13 days.

                          Off-peak
    Cost                    $18.21
    Comfortable showers         45
    Too cool showers             0
    Solar used (kWh)           0.0
    Grid used (kWh)           85.0
      by forced cycles         6.9
    Days using the grid         13
    Days forcing a cycle         2
    Heat to taps (kWh)        69.6
    Heat lost (kWh)           15.4

    """

  csv = hourly([clear_sun; 13], "2026-01-09", house_watts: 360)
  expect run_on(home, csv) == CommandResult { stdout }
}

test "a timer whose hours are too short for a daily cycle doesn't take it over" with scenarios {
  home = nightly_house("01:30-03:30", thermostat: 65)
  stdout = """
    Hot water from 2026-07-06 to 2026-07-13 (8 days)

                          Off-peak
    Cost                    $26.18
    Comfortable showers         30
    Too cool showers             0
    Solar used (kWh)           0.0
    Grid used (kWh)           90.5
      by forced cycles        77.1
    Days using the grid          8
    Days forcing a cycle         8
    Heat to taps (kWh)        79.2
    Heat lost (kWh)           12.3

    """

  csv = hourly([clear_sun; 8], "2026-07-06", house_watts: 360)
  expect run_on(home, csv) == CommandResult { stdout }
}
