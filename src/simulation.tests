import ./cycle
import ./heater { Setting }
import ./house { Water }
import ./schedule { ClockTime }
import ./showers { Draw }
import ./testing/houses { diverter, example_house, example_with_cycle }
import ./testing/portal { days_of }
import ./testing/runs { simulated_days }

test "on sunny days a diverter needs no grid, and costs only the feed-in" {
  (thermostat, is_topped_up): (Setting, Bool) = each((62, false), (61, true))
  home = example_house(thermostat: thermostat)
  for index, day in simulated_days(home, diverter, days_of([4500, 4500])) {
    expect day.usage.grid == 0 and day.showers == Count { comfortable: 4 }
    expect day.usage.cost == day.usage.solar * 4 * 10_000

    // From 62 degrees, the element's layer stays hot for just a hold on some days. From 61 it never
    // does, so a due day tops it up.
    expect day.usage.is_cycle_forced == (is_topped_up and index == 0) and not day.is_cycle_overdue
  }
}

test "no cycle is forced while the sun holds the water hot by itself" {
  hotter = example_house(thermostat: 65)
  for day in simulated_days(hotter, diverter, days_of(List.filled(8, 4500))) {
    expect day.usage.grid == 0 and not day.usage.is_cycle_forced and not day.is_cycle_overdue
  }
}

test "a top element that tops up in every minute doesn't keep the bottom one off" {
  var tight = example_house()
  edit top = tight.heater.top else panic("the example has one")
  top.thermostat.deadband = 0
  for day in simulated_days(tight, tight.options[each(2, 3)], days_of(List.filled(7, 2500))) {
    expect day.showers.too_cool == 0 and day.usage.grid < day.usage.solar / 4
  }
}

test "a controlled load uses no solar power, and pays its own price" {
  house = example_house()
  [day] = simulated_days(house, house.options[0], days_of([4500])) else panic("there's one day")
  expect day.usage.solar == 0 and day.usage.cost == day.usage.grid * 21 * 10_000

  // 303 litres are warmed from 12 to 40 degrees.
  expect (day.usage.delivered - 303 * 28 * 4180).abs() < 30_000
}

test "with no sun the showers run cool, and the cycle still runs each week at any price" {
  example = example_house()
  dear = House { ..example, tariff: tariff.Tariff { import_cents: 1000, feed_in_cents: 0 } }
  days = simulated_days(dear, diverter, days_of(List.filled(15, 0)))
  for index, day in days {
    expect day.usage.is_cycle_forced == (index % 7 == 0) and not day.is_cycle_overdue
    expect day.usage.grid == day.usage.grid_for_cycle
  }

  expect days[0].showers == Count { comfortable: 2, too_cool: 2 }
  expect days[4].showers == Count { too_cool: 4 }
}

type FewDays = Int where 1 <= it <= 7
type ShortHold = Int where 1 <= it <= 240

// With no sun and no hours, only a forced cycle runs the element.
fn expect_cycles_in_step(every_days: FewDays, hold_minutes: ShortHold, start: ClockTime) {
  home = example_with_cycle(cycle.Rule { degrees: 60, hold_minutes, every_days, start })
  dark = days_of(List.filled(3 * every_days, 0))
  var started = List<Int>()
  _ = run(home, diverter, dark, (minute, _) => {
    day = minute.now / 1440
    is_start = dark.first_day <= day < dark.end_day() and minute.now % 1440 == start.minute
    if is_start and not minute.burns.is_empty() { started.push(day) }
  })

  expect started.size == 3
  expect started[1] - started[0] == every_days and started[2] - started[1] == every_days
}

test "cycles come as often as they're required, whenever they start and finish" (
  every_days: FewDays,
  hold_minutes: ShortHold,
  start: ClockTime,
) {
  set_time_limit(120s)
  expect_cycles_in_step(every_days, hold_minutes, start)
}

// Some of these end just before midnight, and leave the water hot for another hold after it.
test "a short daily hold isn't skipped for the last one's leftover heat" {
  set_time_limit(120s)
  expect_cycles_in_step(1, 1, ClockTime { minute: each(20 * 60..22 * 60) })
}

test "a shower that runs cool after the last midnight is counted as too cool" {
  example = example_house()
  showers = [Draw { at: ClockTime { minute: 1435 }, minutes: 120, litres_per_minute: 9 }]
  house = House { ..example, water: Water { ..example.water, showers } }
  expect simulated_days(house, diverter, days_of([4500]))[0].showers == Count { too_cool: 1 }
}

test "a run of one whole cycle isn't helped by the heat that the tank starts with" {
  days = simulated_days(example_house(), diverter, days_of(List.filled(7, 2000)))
  stored = days.sum(day => day.usage.solar + day.usage.grid - day.usage.delivered - day.usage.lost)
  expect stored.abs() < days[0].usage.delivered / 100
}

// This is why the report gives no payback for readings that are shorter than a cycle.
test "a run that's shorter than a cycle pays for heat that's left in the tank" {
  [day] = simulated_days(example_house(), diverter, days_of([2000])) else panic("there's one day")
  expect day.usage.is_cycle_forced
    and day.usage.solar + day.usage.grid - day.usage.delivered - day.usage.lost > 5 * 3_600_000
}
