// Keeps its own books of a run, using only the words of the rules. It must find each minute's
// reading, month, flow and prices by itself: a helper shared with the program could hide a slip.
import time { Date }
import ./control { Control }
import ./heater { Burn }
import ./house { House }
import ./jobs { HouseParts, Recording, RecordingParts }
import ./readings { Reading }
import ./schedule { Days, Hours }
import ./showers { Count }
import ./simulation { Day, Minute }
import ./tank { Celsius, Tank }

const weekday_names: [Str; 7] = [
  "monday", "tuesday", "wednesday", "thursday", "friday", "saturday", "sunday",
]

fn falls_on(days: Days, day: Int) -> Bool {
  // The calendar repeats every 400 years, so this also serves for a warm-up before the year 0.
  weekday = Date.from_day_number(day.floor_mod(146_097)).weekday()
  match days {
    :every_day => true
    :weekdays => weekday <= 5
    :weekends => weekday >= 6
    else => days.name == weekday_names[weekday - 1]
  }
}

fn is_within(hours: Hours, now: Int) -> Bool {
  length = hours.end - hours.start + if hours.end > hours.start { 0 } else { 1440 }
  (now - hours.start).floor_mod(1440) < length
}

fn degrees(temperature: Celsius) -> F64 { F64(temperature.units) / 10.0 }

// Outside its own days, a recording repeats.
fn Recording.date_for(self, day: Int) -> Date {
  @dates[(day - @dates[0].day_number()).floor_mod(@dates.size)]
}

fn in_month<T: Copy>(values: [T], date: Date) -> T {
  if values.size == 1 { values[0] } else { values[date.month - 1] }
}

type Audit {
  house: House,
  control: Control,
  now: Int,
  layers: [F64; 20],  // The tank's temperatures as this minute begins.
  last_cycle_day: Int,
  hot_run: Int = 0,
  cool: Set<Int> = Set(),
  books: Map<Int, Day> = Map(),
  heat: Map<Int, Heat> = Map(),
}

// Joules that left the tank, and how far the program's rounding to whole joules could move them.
data Heat { delivered: F64 = 0.0, lost: F64 = 0.0, rounding: F64 = 0.0 }

fn Audit.layer_litres(self) -> F64 { F64(@house.heater.tank.litres) / 20.0 }

fn Audit.day(self) -> Int { @now.floor_div(1440) }

fn Audit.see(edit self, recording: Recording, minute: Minute, tank: Tank) {
  expect minute.now == @now

  elapsed = (@now - recording.dates[0].day_number() * 1440).floor_mod(recording.minutes.size)
  @see_water(minute, tank, recording.date_for(@day()))
  if minute.burn is some(burn) { @see_burn(burn, recording.minutes[elapsed]) }
  @see_cycle(minute.burn, tank)
  @now += 1
}

// The blended water that's wanted in this minute, by uses that began today or yesterday.
fn Audit.millilitres_wanted(self) -> Int {
  var wanted = 0
  for draw in @house.water.showers + @house.water.other_uses {
    for day in [@day() - 1, @day()] {
      if 0 <= @now - day * 1440 - draw.at.minute < draw.minutes and falls_on(draw.days, day) {
        wanted += draw.litres_per_minute.units * 100
      }
    }
  }

  wanted
}

data Tapped { joules: F64 = 0.0, coolest: F64 = 100.0, steps: Int = 0 }

// Runs the taps in degrees and litres, a layer's worth at a time.
fn Audit.tap(edit self, millilitres: Int, mains: F64) -> Tapped {
  target = degrees(@house.water.shower_degrees)
  layer_millilitres = @house.heater.tank.litres * 50
  var tapped = Tapped { steps: millilitres.ceil_div(layer_millilitres) }
  for step in 0..tapped.steps {
    litres = F64(min(millilitres - step * layer_millilitres, layer_millilitres)) / 1000.0
    outlet = @layers[19]
    tapped.coolest = min(tapped.coolest, outlet)
    tapped.joules += litres * 4180.0 * (min(outlet, target) - mains)
    hot_litres = if outlet > target { litres * (target - mains) / (outlet - mains) } else { litres }
    for at in reverse 0..20 {
      below = if at == 0 { mains } else { @layers[at - 1] }
      @layers[at] += (below - @layers[at]) * hot_litres / @layer_litres()
    }
  }

  tapped
}

fn Audit.see_water(edit self, minute: Minute, tank: Tank, date: Date) {
  expect minute.millilitres == @millilitres_wanted()
  tapped = @tap(minute.millilitres, degrees(in_month(@house.water.mains_degrees, date)))

  // Each step of a draw rounds a layer by under a joule, so the first is judged exactly.
  joules_per_degree = 4180.0 * @layer_litres()
  doubt = F64(max(tapped.steps - 1, 0)) / joules_per_degree
  limit = degrees(@house.water.too_cool_below)
  if minute.is_warm {
    expect tapped.coolest >= limit - doubt
  } else {
    expect tapped.coolest < limit + doubt
    @cool.add(@now)
  }

  // The data sheet's loss is for water that's 55 degrees above the air.
  above_air = @layers.sum() / 20.0 - degrees(in_month(@house.water.air_degrees, date))
  lost = F64(@house.heater.tank.loss_kwh_per_day.units) * 3600.0 / 1440.0 * above_air / 55.0
  heated = if minute.burn is some(burn) { burn.heating.watts * burn.seconds } else { 0 }
  stored = @layers.sum() * joules_per_degree - lost + F64(heated)

  // Standing and each step of a draw round every layer by a joule or a little more.
  rounding = F64(22 * (1 + tapped.steps))
  expect (F64(tank.layers.sum()) - stored).abs() <= rounding

  edit today = @heat.get_or_insert(@day(), Heat {})
  today.delivered += tapped.joules
  today.lost += lost
  today.rounding += rounding
  for at, heat in tank.layers {
    @layers[at] = F64(heat) / F64(209 * @house.heater.tank.litres)
  }

  expect @layers[19] < 100.0
}

fn Audit.see_cycle(edit self, done: Burn?, tank: Tank) {
  design = @house.heater
  rule = design.cycle
  lowest = design.bottom.height_mm * 20 / design.tank.height_mm
  is_hot = tank.layers[lowest] * 20 * 10 >= design.tank.litres * 4180 * rule.degrees.units
  is_due = @now >= (@last_cycle_day + rule.every_days) * 1440 + rule.start.minute
  if is_due and not is_hot {
    expect done is some(burn)
      and burn.heating.element == :bottom
      and burn.joules() == design.bottom.watts * 60
  }

  @hot_run = if is_hot { @hot_run + 1 } else { 0 }
  if @hot_run > rule.hold_minutes {
    @last_cycle_day = @day()
    @hot_run = 0
  }
}

fn Audit.see_burn(edit self, burn: Burn, reading: Reading) {
  watts = burn.heating.watts
  net = reading.house - reading.solar
  if burn.heating.reason is :diverter { expect watts <= -net }

  cost = match burn.heating.supply {
    :house => @whole_bill(net + watts) - @whole_bill(net)
    :controlled_load(price) => watts * price.units
  }

  edit today = @books.get_or_insert(@day(), Day {})
  today.cost += cost * burn.seconds
}

// The whole house's bill for a second, in watts times a price's units.
fn Audit.whole_bill(self, net_watts: Int) -> Int {
  prices = @house.tariff
  periods =
    prices.periods.filter(period => is_within(period.hours, @now) and falls_on(period.days, @day()))
  buy = periods.filter_map(period => period.import_cents).last() else prices.import_cents
  sell = periods.filter_map(period => period.feed_in_cents).last() else prices.feed_in_cents
  if net_watts > 0 { return net_watts * buy.units }
  max(net_watts, -(prices.export_limit_watts else 1_000_000)) * sell.units
}

fn Audit.check_day(self, number: Int, day: Day) {
  booked = @books.get(number) else Day {}
  expect day.cost == booked.cost

  heat = @heat[number]
  expect (F64(day.delivered) - heat.delivered).abs() <= heat.rounding
  expect (F64(day.lost) - heat.lost).abs() <= heat.rounding

  taken = @house.water.showers.filter(shower => falls_on(shower.days, number))
  too_cool = taken.count(shower => {
    start = number * 1440 + shower.at.minute
    @cool.any(now => start <= now < start + shower.minutes)
  })

  expect day.showers == Count { comfortable: taken.size - too_cool, too_cool }
}

// Runs an option, and returns its days once they agree with the books.
fn audited(house: House, control: Control, recording: Recording) -> List<Day> {
  start = recording.dates[0].day_number() - 7

  // The tank starts full of mains water, with each layer's heat rounded up to a joule.
  joules_per_degree = 209 * house.heater.tank.litres
  mains = in_month(house.water.mains_degrees, recording.date_for(start))
  cold = (mains.units * joules_per_degree).ceil_div(10)
  var audit = Audit {
    house,
    control,
    now: start * 1440,
    layers: [F64(cold) / F64(joules_per_degree); 20],
    last_cycle_day: start - house.heater.cycle.every_days,
  }

  days = simulation.run(house, control, readings.parse(recording.csv), (minute, heater) => {
    audit.see(recording, minute, heater.tank)
  })

  expect days.size == recording.dates.size and audit.day() == start + 7 + days.size + 1
  for index, date in recording.dates { audit.check_day(date.day_number(), days[index]) }
  days
}

test "any house keeps the rules, and never boils" (parts: HouseParts, weather: RecordingParts) {
  set_time_limit(120s)
  house = parts.house()
  _ = audited(house, house.options[0], weather.recording())
}
