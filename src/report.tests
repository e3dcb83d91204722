import server/scenarios { CommandResult }
import ./control { Control }
import ./showers { Count }
import ./simulation { Day, Usage }
import ./tariff { cost_per_cent }
import ./testing/commands { run_on }
import ./testing/houses { sunny_house }
import ./testing/literals { trip }
import ./testing/moments { hour_of, moment, times, year_first }
import ./testing/portal { export }
import ./testing/runs { made_up_day }
import ./testing/weather { clear_sun }

const kwh = 3_600_000

test "each total is printed in its own row" {
  // No two totals are equal, so that a swap would show.
  days: List<Day> = [
    made_up_day(Usage {
      solar: 20 * kwh,
      delivered: 17 * kwh,
      lost: 8 * kwh,
      cost: 150 * cost_per_cent,
    }),
    made_up_day(Usage { grid: kwh }, Count { comfortable: 6, too_cool: 5 }),
    made_up_day(
      Usage { grid: 5 * kwh, grid_for_cycle: 4 * kwh, is_cycle_forced: true },
      is_cycle_overdue: true,
    ),
    made_up_day(Usage { grid: 3 * kwh, grid_for_cycle: 3 * kwh, is_cycle_forced: true }),
  ]

  outcomes = [Outcome { control: Control { name: "Timer" }, days }]
  expect comparison(outcomes).lines()[1..] == [
    "Cost                  $1.50",
    "Comfortable showers       6",
    "Too cool showers          5",
    "Solar used (kWh)       20.0",
    "Grid used (kWh)         9.0",
    "  by forced cycles      7.0",
    "Days using the grid       3",
    "Days forcing a cycle      2",
    "Heat to taps (kWh)     17.0",
    "Heat lost (kWh)         8.0",
  ]

  expect overdue_warnings(outcomes)
    .contains("Timer, the high-temperature cycle was overdue on 1 day.")
}

test "the notes come in order, and --day has neither of the last two" with scenarios {
  home = sunny_house(export_limit: 1500, away: [trip("2026-03-04", "2026-03-04")])
  starts = times(moment(3, 2), moment(3, 5), 60).filter(now => now != moment(3, 3, 2))
  csv = export("solar_w,house_w,Heater (kW),volts", starts, now => {
    watts = clear_sun[hour_of(now)]
    if hour_of(now) is 10 | 11 { return "{year_first(now)},{watts},3960,3.6,240" }
    "{year_first(now)},{min(watts, 1860)},360,0.0,240"
  })

  stdout = """
    Hot water from 2026-03-02 to 2026-03-04 (3 days)
    Note: filled in 1 of 72 readings.
    Note: away on 1 of 3 days.
    Note: ignored 2 columns, and found no heater column such as heater_kw.
    Note: 18 of 72 readings sit at the export limit, so solar may be understated.

                          Day timer  Diverter
    Cost                      $4.71     $0.69
    Comfortable showers           8         8
    Too cool showers              0         0
    Solar used (kWh)            2.0      17.2
    Grid used (kWh)            14.9       0.0
      by forced cycles          0.0       0.0
    Days using the grid           2         0
    Days forcing a cycle          0         0
    Heat to taps (kWh)         13.4      13.4
    Heat lost (kWh)             3.6       3.7

    A payback needs at least 7 days of readings.

    """

  expect run_on(home, csv) == CommandResult { stdout }
  day = run_on(home, csv, "--day 2026-03-02")
  expect day.exit_code == 0 and not day.stdout.contains("Note")
}
