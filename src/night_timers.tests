// Whether a night timer takes a daily cycle over, which depends on whose hold it is. audit.tests
// also checks generated night timers, minute by minute.
import server/scenarios { CommandResult }
import ./control { Control }
import ./cycle { Causes, Progress, Rule }
import ./heater { Setting }
import ./house { House }
import ./schedule { ClockTime }
import ./testing/commands { run_on }
import ./testing/houses { example_house, example_with_cycle, off_peak }
import ./testing/literals { hours_from, time_from, trip }
import ./testing/portal { days_of, hourly }
import ./testing/runs { simulated_days }
import ./testing/weather { arched_sun, clear_sun }
import ./trips { Trip }

// A night timer, and a daily cycle at 23:00.
fn nightly_house(hours: Str, thermostat: Setting, away: [Trip] = []) -> House {
  control = Control { ..off_peak, bottom_hours: [hours_from(hours)] }
  var home = example_house([control], away, thermostat)
  home.heater.cycle.every_days = 1
  home.heater.cycle.start = time_from("23:00")
  home
}

test "after a day away, a night timer takes its daily cycle over again" with scenarios {
  home = nightly_house("00:00-06:00", thermostat: 63, away: [trip("2026-01-10", "2026-01-10")])
  stdout = """
    Hot water from 2026-01-09 to 2026-01-21 (13 days)
    Note: away on 1 of 13 days.

                          Off-peak
    Cost                    $18.21
    Comfortable showers         45
    Too cool showers             0
    Solar used (kWh)           0.0
    Grid used (kWh)           85.0
      by forced cycles         6.9
    Days using the grid         13
    Days forcing a cycle         2
    Heat to taps (kWh)        69.6
    Heat lost (kWh)           15.4

    """

  csv = hourly([clear_sun; 13], "2026-01-09", house_watts: 360)
  expect run_on(home, csv) == CommandResult { stdout }
}

test "a timer whose hours are too short for a daily cycle doesn't take it over" with scenarios {
  home = nightly_house("01:30-03:30", thermostat: 65)
  stdout = """
    Hot water from 2026-07-06 to 2026-07-13 (8 days)

                          Off-peak
    Cost                    $26.18
    Comfortable showers         30
    Too cool showers             0
    Solar used (kWh)           0.0
    Grid used (kWh)           90.5
      by forced cycles        77.1
    Days using the grid          8
    Days forcing a cycle         8
    Heat to taps (kWh)        79.2
    Heat lost (kWh)           12.3

    """

  csv = hourly([clear_sun; 8], "2026-07-06", house_watts: 360)
  expect run_on(home, csv) == CommandResult { stdout }
}

test "the warm-up's cold start doesn't make a night timer force its daily cycle" {
  start = ClockTime { minute: each(20, 22) * 60 }
  home = example_with_cycle(Rule { ..example_house().heater.cycle, every_days: 1, start })
  for day in simulated_days(home, off_peak, days_of(List.filled(8, 0))) {
    expect not day.usage.is_cycle_forced and not day.is_cycle_overdue
  }
}

const nightly = Rule { degrees: 60, hold_minutes: 32, every_days: 1, start: time_from("23:00") }
const timer = Causes { has_timer: true }
const forced = Causes { has_forced: true }

// A cycle falls due at 23:00 on day 1. The water is hot from the minute 01:00 on day 2, so its hold
// ends at 01:33, and two more follow. `heating` has minutes from 01:00.
fn next_due_day(heating: [(Int, Causes)], spans: Str) -> Int {
  hours = spans.split(' ').map(span => hours_from(span))
  causes = Map.of_pairs(heating)
  var progress = Progress.new(nightly, 0)
  for now in 0..=33 {
    progress.record(nightly, now, now < 33, Causes {}, bottom_hours: [])
  }

  for minute in 0..100 {
    progress.record(nightly, 2 * 1440 + 60 + minute, true, causes.get(minute) else Causes {}, hours)
  }

  progress.due_day
}

test "a hold is the timer's own if it heated after the first minute, and nothing was forced" {
  hours = "00:00-06:00"
  expect next_due_day([(0, forced), (1, timer)], hours) == 3
  expect next_due_day([(32, timer)], hours) == 3
  expect next_due_day([(0, timer)], hours) == 2
  expect next_due_day([(33, timer)], hours) == 2
  expect next_due_day([(1, forced), (2, timer)], hours) == 2
  expect next_due_day([(1, timer), (32, forced)], hours) == 2
}

test "a hold is the timer's own if its hours run on for as long as the cycle was due outside them" {
  (hours, is_own) = each(
    ("00:00-02:33", true),
    ("00:00-02:32", false),
    ("02:00-02:33 00:00-02:00", true),
    ("00:00-02:00 02:01-06:00", false),
    ("23:00-01:33", true),
    ("23:00-01:32", false),
    ("23:00-23:50 00:00-01:43", true),
    ("23:00-23:50 00:00-01:42", false),
    ("00:00-24:00", true),
  )

  expect next_due_day([(1, timer)], hours) == if is_own { 3 } else { 2 }
}

test "hours that meet let a timer take its cycle back, and a minute's break doesn't"
    with scenarios {
  var home = nightly_house("00:00-06:00", thermostat: 63, away: [trip("2026-01-10", "2026-01-10")])
  early = hours_from("00:00-02:00")
  home.options = [
    Control { ..off_peak, name: "Joined", bottom_hours: [hours_from("02:00-06:00"), early] },
    Control { ..off_peak, name: "Broken", bottom_hours: [hours_from("02:01-06:00"), early] },
  ]

  csv = hourly([arched_sun(4000); 6], "2026-01-09", house_watts: 400)
  stdout = """
    Hot water from 2026-01-09 to 2026-01-14 (6 days)
    Note: away on 1 of 6 days.

                          Joined  Broken
    Cost                   $7.92   $7.90
    Comfortable showers       19      19
    Too cool showers           0       0
    Solar used (kWh)         0.0     0.0
    Grid used (kWh)         36.0    33.3
      by forced cycles       6.9    16.1
    Days using the grid        6       6
    Days forcing a cycle       2       4
    Heat to taps (kWh)      29.2    29.2
    Heat lost (kWh)          6.8     7.6

    A payback needs at least 7 days of readings.

    """

  expect run_on(home, csv) == CommandResult { stdout }
}
