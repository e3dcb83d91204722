import ./control { Control }
import ./showers { Count }
import ./simulation { Day }
import ./tariff { cost_per_cent }

const kwh = 3_600_000

test "each total is printed in its own row" {
  // No two totals are equal, so that a swap would show.
  days: List<Day> = [
    Day { solar: 20 * kwh, delivered: 17 * kwh, lost: 8 * kwh, cost: 150 * cost_per_cent },
    Day { grid: kwh, showers: Count { comfortable: 6, too_cool: 5 } },
    Day { grid: 5 * kwh, grid_for_cycle: 4 * kwh, is_cycle_forced: true, is_cycle_overdue: true },
    Day { grid: 3 * kwh, grid_for_cycle: 3 * kwh, is_cycle_forced: true },
  ]

  outcomes = [Outcome { control: Control { name: "Timer" }, days }]
  expect comparison(outcomes).lines()[1..] == [
    "Cost                  $1.50",
    "Comfortable showers       6",
    "Too cool showers          5",
    "Solar used (kWh)       20.0",
    "Grid used (kWh)         9.0",
    "  by forced cycles      7.0",
    "Days using the grid       3",
    "Days forcing a cycle      2",
    "Heat to taps (kWh)     17.0",
    "Heat lost (kWh)         8.0",
  ]

  expect overdue_warnings(outcomes)
    .contains("Timer, the high-temperature cycle was overdue on 1 day.")
}
