import ./control { Rating }
import ./cycle
import ./heater { Deadband, Design, Element, Setting, Thermostat }
import ./house { Water }
import ./readings { Reading, Watts }
import ./samples { days_of, example_house }
import ./schedule { ClockTime }
import ./showers { Draw }
import ./tank { Shape }

const diverter = Control { name: "Diverter", diverts_solar: true }

fn quietly(house: House, control: Control, readings: Readings) -> List<Day> {
  run(house, control, readings, (_, _) => {})
}

test "on sunny days a diverter needs no grid, and costs only the feed-in" {
  for day in quietly(example_house(), diverter, days_of([4500, 4500])) {
    expect day.grid == 0 and day.showers == Count { comfortable: 4 }
    expect day.cost == day.solar * 4 * 10_000
    expect not day.is_cycle_forced and not day.is_cycle_overdue
  }
}

test "a controlled load uses no solar power, and pays its own price" {
  house = example_house()
  [day] = quietly(house, house.options[0], days_of([4500])) else panic("there's one day")
  expect day.solar == 0 and day.cost == day.grid * 21 * 10_000

  // 303 litres are warmed from 12 to 40 degrees.
  expect (day.delivered - 303 * 28 * 4180).abs() < 30_000
}

test "with no sun the showers run cool, and the cycle still runs each week at any price" {
  example = example_house()
  dear = House { ..example, tariff: tariff.Tariff { import_cents: 1000, feed_in_cents: 0 } }
  days = quietly(dear, diverter, days_of(List.filled(15, 0)))
  for index, day in days {
    expect day.is_cycle_forced == (index % 7 == 0) and not day.is_cycle_overdue
    expect day.grid == day.grid_for_cycle
  }

  expect days[0].showers == Count { comfortable: 2, too_cool: 2 }
  expect days[4].showers == Count { too_cool: 4 }
}

test "a cycle that starts too late to finish is overdue, and carries on" {
  example = example_house()
  rule = cycle.Rule { ..example.heater.cycle, every_days: 3, start: ClockTime { minute: 1380 } }
  late = House { ..example, heater: Design { ..example.heater, cycle: rule } }
  days = quietly(late, diverter, days_of([0, 0, 0, 0]))
  expect days.map(day => day.is_cycle_overdue) == [false, true, false, false]
  expect days.map(day => day.is_cycle_forced) == [false, true, true, false]
}

test "a shower that runs cool after the last midnight is counted as too cool" {
  example = example_house()
  showers = [Draw { at: ClockTime { minute: 1435 }, minutes: 120, litres_per_minute: 9 }]
  house = House { ..example, water: Water { ..example.water, showers } }
  expect quietly(house, diverter, days_of([4500]))[0].showers == Count { too_cool: 1 }
}

test "a run of one whole cycle isn't helped by the heat that the tank starts with" {
  days = quietly(example_house(), diverter, days_of(List.filled(7, 2000)))
  stored = days.sum(day => day.solar + day.grid - day.delivered - day.lost)
  expect stored.abs() < days[0].delivered / 100
}

// This is why the report gives no payback for readings that are shorter than a cycle.
test "a run that's shorter than a cycle pays for heat that's left in the tank" {
  [day] = quietly(example_house(), diverter, days_of([2000])) else panic("there's one day")
  expect day.is_cycle_forced and day.solar + day.grid - day.delivered - day.lost > 5 * 3_600_000
}

// The parts of a house that are generated. Heights are percentages, so that they fit any tank.
type Percent = Int where 0 <= it <= 98
type FewDraws = List<Draw> where it.size <= 3
type Sunshine = List<Watts> where 1 <= it.size <= 3

data Part { watts: Rating, low: Percent, high: Percent, degrees: Setting, deadband: Deadband }

fn Part.fitted(self, shape: Shape, above_mm: Int) -> Element {
  span = shape.height_mm - 1 - above_mm
  height_mm = above_mm + span * min(@low, @high) / 100
  thermostat_mm = above_mm + span * max(@low, @high) / 100
  thermostat = Thermostat { height_mm: thermostat_mm, degrees: @degrees, deadband: @deadband }
  Element { watts: @watts, height_mm, thermostat }
}

// Keeps its own books from what each minute did, using only the words of the rules.
type Audit {
  last_cycle_day: Int,
  hot_run: Int = 0,
  cool: Set<Int> = Set(),
  cost: Map<Int, Int> = Map(),
}

// The whole house's bill for a second, in watts times a price's units.
fn whole_bill(net_watts: Int, rates: tariff.Rates) -> Int {
  if net_watts > 0 { return net_watts * rates.buy.units }
  max(net_watts, -(rates.export_limit else 1_000_000)) * rates.sell.units
}

fn Audit.see(edit self, house: House, reading: Reading, minute: Minute, heater: Heater) {
  day = minute.now / 1440
  rule = house.heater.cycle
  lowest = house.heater.bottom.height_mm * 20 / house.heater.tank.height_mm
  is_hot =
    heater.tank.layers[lowest] * 20 * 10 >= house.heater.tank.litres * 4180 * rule.degrees.units
  is_due = minute.now >= (@last_cycle_day + rule.every_days) * 1440 + rule.start.minute
  if is_due and not is_hot {
    expect minute.burn is some(burn)
      and burn.heating.element == :bottom
      and burn.joules() == house.heater.bottom.watts * 60
  }

  @hot_run = if is_hot { @hot_run + 1 } else { 0 }
  if @hot_run > rule.hold_minutes {
    @last_cycle_day = day
    @hot_run = 0
  }

  expect heater.tank.degrees(19) < 100.0
  if not minute.is_warm { @cool.add(minute.now) }
  done = minute.burn else return
  if done.heating.reason is :diverter { expect done.heating.watts <= reading.solar - reading.house }

  rates = house.tariff.rates(day, minute.now % 1440)
  net = reading.house - reading.solar
  @cost.get_or_insert(day, 0) += done.seconds * match done.heating.supply {
    :house => whole_bill(net + done.heating.watts, rates) - whole_bill(net, rates)
    :controlled_load(price) => done.heating.watts * price.units
  }
}

test "any house keeps the rules, and never boils" (
  shape: Shape,
  bottom_part: Part,
  top_part: Part?,
  rule: cycle.Rule,
  showers: FewDraws,
  prices: tariff.Tariff,
  wiring: Control,
  sunshine: Sunshine,
) {
  set_time_limit(120s)
  bottom = bottom_part.fitted(shape, 0)
  top = top_part.map(part => part.fitted(shape, bottom.height_mm + 1))
  control = if top is none { Control { ..wiring, top_hours: [] } } else { wiring }
  house = House {
    heater: Design { tank: shape, bottom, top, cycle: rule },
    water: Water { showers, mains_degrees: [12], air_degrees: [15] },
    tariff: prices,
    options: [control],
  }

  readings = days_of(sunshine)
  var audit = Audit { last_cycle_day: readings.first_day - warm_up_days - rule.every_days }
  days = run(house, control, readings, (minute, heater) => {
    audit.see(house, readings.at(minute.now / 1440, minute.now % 1440), minute, heater)
  })

  for index, day in days {
    number = readings.first_day + index
    expect day.cost == (audit.cost.get(number) else 0)

    taken = showers.filter(shower => shower.days.includes(number))
    too_cool = taken.count(shower => {
      start = number * 1440 + shower.at.minute
      audit.cool.any(now => start <= now < start + shower.minutes)
    })

    expect day.showers == Count { comfortable: taken.size - too_cool, too_cool }
  }
}
