// What a run of days adds up to.
import ./control { Control }
import ./simulation { Day }
import ./tariff

// How one option did on each day.
pub data Outcome { control: Control, days: List<Day> }

// Energy is in joules.
pub data Totals {
  cents: Int,
  comfortable: Int,
  too_cool: Int,
  solar: Int,
  grid: Int,
  grid_for_cycle: Int,
  delivered: Int,
  lost: Int,
  grid_days: Int,
  forced_days: Int,
  overdue_days: Int,
}

pub fn add_up(days: [Day]) -> Totals {
  claim result.comfortable == days.sum(day => day.showers.comfortable)
  claim result.too_cool == days.sum(day => day.showers.too_cool)
  claim result.solar == days.sum(day => day.usage.solar)
    and result.grid == days.sum(day => day.usage.grid)
  claim result.grid_for_cycle == days.sum(day => day.usage.grid_for_cycle)
  claim result.delivered == days.sum(day => day.usage.delivered)
  claim result.lost == days.sum(day => day.usage.lost)
  claim result.grid_days == days.count(day => day.usage.grid > 0)
  claim result.forced_days == days.count(day => day.usage.is_cycle_forced)
  claim result.overdue_days == days.count(day => day.is_cycle_overdue)

  // The cost is rounded once, to the nearest cent.
  claim 2 * (result.cents * tariff.cost_per_cent - days.sum(day => day.usage.cost)).abs()
    <= tariff.cost_per_cent

  var cost: i128 = 0
  for day in days { cost += day.usage.cost }
  Totals {
    cents: Int((cost + tariff.cost_per_cent / 2).floor_div(tariff.cost_per_cent)),
    comfortable: days.sum(day => day.showers.comfortable),
    too_cool: days.sum(day => day.showers.too_cool),
    solar: days.sum(day => day.usage.solar),
    grid: days.sum(day => day.usage.grid),
    grid_for_cycle: days.sum(day => day.usage.grid_for_cycle),
    delivered: days.sum(day => day.usage.delivered),
    lost: days.sum(day => day.usage.lost),
    grid_days: days.count(day => day.usage.grid > 0),
    forced_days: days.count(day => day.usage.is_cycle_forced),
    overdue_days: days.count(day => day.is_cycle_overdue),
  }
}
