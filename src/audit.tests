// Keeps its own books of a run, using only the words of the rules. It must find each minute's
// reading, month, flow and prices by itself: a helper shared with the program could hide a slip.
import time { Date }
import ./control { Control }
import ./cycle
import ./gaps
import ./heater { Burn, Design, Element }
import ./house { House }
import ./power { Reading, Watts }
import ./schedule { ClockTime, Days, Hours }
import ./showers { Count }
import ./simulation { Day, Minute, Usage }
import ./tank { Celsius, Tank }
import ./testing/houses { example_house }
import ./testing/jobs { FewTrips, HouseParts, Recording, RecordingParts }
import ./testing/literals { date_from, trip }
import ./testing/parsing { readings_from }
import ./totals { Totals }

const weekday_names: [Str; 7] = [
  "monday", "tuesday", "wednesday", "thursday", "friday", "saturday", "sunday",
]

fn falls_on(days: Days, day: Int) -> Bool {
  // The calendar repeats every 400 years, so this also serves for a warm-up before the year 0.
  weekday = Date.from_day_number(day.floor_mod(146_097)).weekday()
  match days {
    :every_day => true
    :weekdays => weekday <= 5
    :weekends => weekday >= 6
    else => days.name == weekday_names[weekday - 1]
  }
}

fn is_within(hours: Hours, now: Int) -> Bool {
  length = hours.end - hours.start + if hours.end > hours.start { 0 } else { 1440 }
  (now - hours.start).floor_mod(1440) < length
}

fn degrees(temperature: Celsius) -> F64 { F64(temperature.units) / 10.0 }

// Outside its own days, a recording repeats.
fn Recording.date_for(self, day: Int) -> Date {
  @dates[(day - @dates[0].day_number()).floor_mod(@dates.size)]
}

// These run from the night before the warm-up to the day after the readings.
fn Recording.away_days(self, house: House) -> Set<Int> {
  dates = house.away.flat_map(trip => trip.from.through(trip.to))
  days = List.filled_by(@dates.size + 9, index => @dates[0].day_number() - 8 + index)
  Set.of(days.filter(day => dates.has(@date_for(day))))
}

fn in_month<T: Copy>(values: [T], date: Date) -> T {
  if values.size == 1 { values[0] } else { values[date.month - 1] }
}

type Audit {
  house: House,
  control: Control,
  away_days: Set<Int>,
  now: Int,
  layers: [F64; 20],  // The tank's temperatures as this minute begins.
  due_at: Int,
  // Whether the water is still hot from one that wasn't the timer's.
  is_after_due_cycle: Bool = false,
  hot_run: Int = 0,
  hold_burns: List<Burn> = [],   // All the heating after the minute in which this hold began.
  minutes_due_untimed: Int = 0,  // How long this cycle has been due outside `bottom_hours`.
  hold_days: Set<Int> = Set(),
  on_time_days: Set<Int> = Set(),  // When the cycles that took at most 12 hours fell due.
  cool: Set<Int> = Set(),
  books: Map<Int, Usage> = Map(),
  heat: Map<Int, Heat> = Map(),
}

// Joules that left the tank, and how far the program's rounding to whole joules could move them.
data Heat { delivered: F64 = 0.0, lost: F64 = 0.0, rounding: F64 = 0.0 }

fn Audit.layer_litres(self) -> F64 { F64(@house.heater.tank.litres) / 20.0 }

fn Audit.day(self) -> Int { @now.floor_div(1440) }

fn Audit.see(edit self, recording: Recording, minute: Minute, tank: Tank) {
  expect minute.now == @now

  elapsed = (@now - recording.dates[0].day_number() * 1440).floor_mod(recording.minutes.size)
  @see_water(minute, tank, recording.date_for(@day()))
  for burn in minute.burns { @see_burn(burn, recording.minutes[elapsed]) }
  seconds = minute.burns.sum(burn => burn.seconds)
  expect seconds <= 60
  if @away_days.has(@day()) {
    expect minute.burns.all(burn => burn.heating.reason is :cycle)
  } else if seconds < 60 {
    @see_rest(recording.minutes[elapsed])
  }

  @see_cycle(minute.burns, tank)
  @now += 1
}

// The blended water that's wanted in this minute, by uses that began today or yesterday.
fn Audit.millilitres_wanted(self) -> Int {
  var wanted = 0
  for draw in @house.water.showers + @house.water.other_uses {
    for day in [@day() - 1, @day()] {
      if @away_days.has(day) { continue }
      if 0 <= @now - day * 1440 - draw.at.minute < draw.minutes and falls_on(draw.days, day) {
        wanted += draw.litres_per_minute.units * 100
      }
    }
  }

  wanted
}

data Tapped { joules: F64 = 0.0, coolest: F64 = 100.0, steps: Int = 0 }

// Runs the taps in degrees and litres, a layer's worth at a time.
fn Audit.tap(edit self, millilitres: Int, mains: F64) -> Tapped {
  target = degrees(@house.water.shower_degrees)
  layer_millilitres = @house.heater.tank.litres * 50
  var tapped = Tapped { steps: millilitres.ceil_div(layer_millilitres) }
  for step in 0..tapped.steps {
    litres = F64(min(millilitres - step * layer_millilitres, layer_millilitres)) / 1000.0
    outlet = @layers[19]
    tapped.coolest = min(tapped.coolest, outlet)
    tapped.joules += litres * 4180.0 * (min(outlet, target) - mains)
    hot_litres = if outlet > target { litres * (target - mains) / (outlet - mains) } else { litres }
    for at in reverse 0..20 {
      below = if at == 0 { mains } else { @layers[at - 1] }
      @layers[at] += (below - @layers[at]) * hot_litres / @layer_litres()
    }
  }

  tapped
}

fn Audit.see_water(edit self, minute: Minute, tank: Tank, date: Date) {
  expect minute.millilitres == @millilitres_wanted()
  tapped = @tap(minute.millilitres, degrees(in_month(@house.water.mains_degrees, date)))

  // Each step of a draw rounds a layer by under a joule, so the first is judged exactly.
  joules_per_degree = 4180.0 * @layer_litres()
  doubt = F64(max(tapped.steps - 1, 0)) / joules_per_degree
  limit = degrees(@house.water.too_cool_below)
  if minute.is_warm {
    expect tapped.coolest >= limit - doubt
  } else {
    expect tapped.coolest < limit + doubt
    @cool.add(@now)
  }

  // The data sheet's loss is for water that's 55 degrees above the air.
  above_air = @layers.sum() / 20.0 - degrees(in_month(@house.water.air_degrees, date))
  lost = F64(@house.heater.tank.loss_kwh_per_day.units) * 3600.0 / 1440.0 * above_air / 55.0
  heated = minute.burns.sum(burn => burn.heating.watts * burn.seconds)
  stored = @layers.sum() * joules_per_degree - lost + F64(heated)

  // Standing and each step of a draw round every layer by a joule or a little more.
  rounding = F64(22 * (1 + tapped.steps))
  expect (F64(tank.layers.sum()) - stored).abs() <= rounding

  edit today = @heat.get_or_insert(@day(), Heat {})
  today.delivered += tapped.joules
  today.lost += lost
  today.rounding += rounding
  for at, heat in tank.layers {
    @layers[at] = F64(heat) / F64(209 * @house.heater.tank.litres)
  }

  expect @layers[19] < 100.0
}

// The elements only rest if neither has both power to use and cold water at its thermostat.
fn Audit.see_rest(self, reading: Reading) {
  design = @house.heater
  has_sun = @control.diverts_solar and reading.solar > reading.house
  wired: List<(Element?, List<Hours>)> = [
    (design.bottom, @control.bottom_hours),
    (design.top, @control.top_hours),
  ]

  for (fitted, spans) in wired {
    element = fitted else continue
    if not (has_sun or spans.any(hours => is_within(hours, @now))) { continue }
    thermostat = element.thermostat
    expect @layers[thermostat.height_mm * 20 / design.tank.height_mm]
      >= degrees(thermostat.degrees - thermostat.deadband)
  }
}

fn Audit.see_cycle(edit self, burns: [Burn], tank: Tank) {
  design = @house.heater
  rule = design.cycle
  lowest = design.bottom.height_mm * 20 / design.tank.height_mm
  is_hot = tank.layers[lowest] * 20 * 10 >= design.tank.litres * 4180 * rule.degrees.units
  if @is_cycle_due() and not is_hot {
    expect burns is [burn]
      and burn.heating.reason == :cycle
      and burn.heating.element == :bottom
      and burn.heating.watts * burn.seconds == design.bottom.watts * 60
  }

  @hot_run = if is_hot { @hot_run + 1 } else { 0 }
  if @hot_run > 1 { @hold_burns.extend(burns) } else { @hold_burns.clear() }
  if @is_cycle_due() and not @is_bottom_time(@now) { @minutes_due_untimed += 1 }
  if not is_hot { @is_after_due_cycle = false }
  if @hot_run > rule.hold_minutes {
    minutes_taken = @now + 1 - @due_at
    if 0 < minutes_taken <= 720 { @on_time_days.add(@due_at.floor_div(1440)) }
    if @is_cycle_due() and not @hold_days.is_empty() { @is_after_due_cycle = not @is_timers_own() }
    @due_at = (@day() + rule.every_days) * 1440 + rule.start.minute
    if @is_after_due_cycle and @due_at - @now > rule.every_days * 1440 { @due_at -= 1440 }
    @hold_days.add(@day())
    @hot_run = 1
    @hold_burns.clear()
    @minutes_due_untimed = 0
  }
}

// Whether the hold that ends with this minute is the timer's own.
fn Audit.is_timers_own(self) -> Bool {
  minutes_ahead = List.filled_by(@minutes_due_untimed, index => @now + 1 + index)
  @hold_burns.any(burn => burn.heating.reason == :timer and burn.heating.element == :bottom)
    and @hold_burns.all(burn => burn.heating.reason != :cycle)
    and minutes_ahead.all(minute => @is_bottom_time(minute))
}

fn Audit.is_bottom_time(self, now: Int) -> Bool {
  @control.bottom_hours.any(hours => is_within(hours, now))
}

// Whether a hold ended in the `every_days` up to this day's end.
fn Audit.has_recent_hold(self, day: Int) -> Bool {
  @hold_days.any(held => 0 <= day - held < @house.heater.cycle.every_days)
}

fn Audit.is_overdue(self, day: Int) -> Bool {
  not @has_recent_hold(day) and not @on_time_days.has(day)
}

fn Audit.is_cycle_due(self) -> Bool { @now >= @due_at }

fn Audit.see_burn(edit self, burn: Burn, reading: Reading) {
  watts = burn.heating.watts
  net = reading.house - reading.solar
  is_bottom = burn.heating.element == :bottom
  rating = if is_bottom {
    @house.heater.bottom.watts
  } else {
    @house.heater.top?.watts else panic("no top element is fitted")
  }

  spans = if is_bottom { @control.bottom_hours } else { @control.top_hours }
  is_timed = spans.any(hours => is_within(hours, @now))
  match burn.heating.reason {
    :cycle => expect @is_cycle_due() and is_bottom and watts == rating
    :timer => expect is_timed and watts == rating
    :diverter => expect @control.diverts_solar and not is_timed and watts == min(-net, rating)
  }

  (bought, cost) = if is_bottom and is_timed and @control.controlled_load_cents is some(price) {
    (Int(watts), watts * price.units)
  } else {
    (max(net + watts, 0) - max(net, 0), @whole_bill(net + watts) - @whole_bill(net))
  }

  edit today = @books.get_or_insert(@day(), Usage {})
  today.cost += cost * burn.seconds
  today.grid += bought * burn.seconds
  today.solar += (watts - bought) * burn.seconds
  if burn.heating.reason is :cycle {
    today.grid_for_cycle += bought * burn.seconds
    today.is_cycle_forced = true
  }
}

// The whole house's bill for a second, in watts times a price's units.
fn Audit.whole_bill(self, net_watts: Int) -> Int {
  prices = @house.tariff
  periods =
    prices.periods.filter(period => is_within(period.hours, @now) and falls_on(period.days, @day()))
  buy = periods.filter_map(period => period.import_cents).last() else prices.import_cents
  sell = periods.filter_map(period => period.feed_in_cents).last() else prices.feed_in_cents
  if net_watts > 0 { return net_watts * buy.units }
  max(net_watts, -(prices.export_limit_watts else 1_000_000)) * sell.units
}

fn Audit.check_day(self, number: Int, day: Day) {
  booked = @books.get(number) else Usage {}
  expect day.usage.cost == booked.cost
  expect day.usage.solar == booked.solar and day.usage.grid == booked.grid
  expect day.usage.grid_for_cycle == booked.grid_for_cycle
  expect day.usage.is_cycle_forced == booked.is_cycle_forced
  expect day.is_cycle_overdue == @is_overdue(number)

  heat = @heat[number]
  expect (F64(day.usage.delivered) - heat.delivered).abs() <= heat.rounding
  expect (F64(day.usage.lost) - heat.lost).abs() <= heat.rounding

  is_home = not @away_days.has(number)
  taken = @house.water.showers.filter(shower => is_home and falls_on(shower.days, number))
  too_cool = taken.count(shower => {
    start = number * 1440 + shower.at.minute
    @cool.any(now => start <= now < start + shower.minutes)
  })

  expect day.showers == Count { comfortable: taken.size - too_cool, too_cool }
}

fn Audit.check_totals(self, numbers: [Int], sums: Totals) {
  booked = numbers.map(number => @books.get(number) else Usage {})
  expect sums.solar == booked.sum(day => day.solar) and sums.grid == booked.sum(day => day.grid)
  expect sums.grid_for_cycle == booked.sum(day => day.grid_for_cycle)
  expect sums.grid_days == booked.count(day => day.grid != 0)
  expect sums.forced_days == booked.count(day => day.is_cycle_forced)
  expect sums.overdue_days == numbers.count(number => @is_overdue(number))
}

// Runs an option, and returns its totals once they and its days agree with the books.
fn audited(house: House, control: Control, recording: Recording) -> Totals {
  start = recording.dates[0].day_number() - 7

  // The tank starts full of mains water, with each layer's heat rounded up to a joule.
  joules_per_degree = 209 * house.heater.tank.litres
  mains = in_month(house.water.mains_degrees, recording.date_for(start))
  cold = (mains.units * joules_per_degree).ceil_div(10)
  var audit = Audit {
    house,
    control,
    away_days: recording.away_days(house),
    now: start * 1440,
    layers: [F64(cold) / F64(joules_per_degree); 20],
    due_at: start * 1440 + house.heater.cycle.start.minute,
  }

  days = simulation.run(house, control, readings_from(recording.csv), (minute, heater) => {
    audit.see(recording, minute, heater.tank)
    rule = house.heater.cycle
    expect heater.progress.due_day * 1440 + rule.start.minute == audit.due_at
  }).days

  expect days.size == recording.dates.size and audit.day() == start + 7 + days.size + 1
  for index, date in recording.dates { audit.check_day(date.day_number(), days[index]) }
  sums = totals.add_up(days)
  audit.check_totals(recording.dates.map(date => Int(date.day_number())), sums)
  sums
}

// A generated recording may be mostly days of zeros, and then it has to be refused.
fn audit_or_refuse(house: House, recording: Recording) {
  if recording.dates.is_empty() {
    expect readings_from(recording.csv) fails gaps.Refusal(_)
  } else {
    _ = audited(house, house.options[0], recording)
  }
}

test "any house keeps the rules, and never boils" (parts: HouseParts, weather: RecordingParts) {
  set_time_limit(120s)
  audit_or_refuse(parts.house(), weather.recording())
}

test "any house keeps the rules through any trips" (
  parts: HouseParts,
  weather: RecordingParts,
  trips: FewTrips,
) {
  set_time_limit(120s)
  house = House { ..parts.house(), away: trips.map(trip => trip.near(weather.first_date())) }
  audit_or_refuse(house, weather.recording())
}

// Generated houses lean to the ends of their ranges, so the rest are like a real job. Their days
// are sunny, dull and dark in turn.
fn recorded(first: Str, day_count: Int, interval: Int) -> Recording {
  peaks: [Watts; 11] = [7000, 4500, 900, 0, 2000, 0, 1500, 600, 0, 1800, 3000]
  sunshine = List.filled_by(day_count, index => peaks[index % peaks.size])
  jobs.record(date_from(first), interval, sunshine, 1200, seed: 1)
}

test "the example's options keep the rules over a new year and a leap day" {
  set_time_limit(120s)
  house = example_house()
  recording = recorded("2027-12-20", 75, each(5, 30))
  [off_peak, timer, diverter, boosted] =
    house.options.map(control => audited(house, control, recording)) else panic("there are four")

  // Each kind of heating and of shower has to occur, or agreeing about it would show nothing.
  expect off_peak.solar == 0 and off_peak.grid_days == 75
  expect timer.solar > 0 and timer.grid > 0
  expect diverter.too_cool > 0 and diverter.comfortable > 0
  expect 0 < diverter.grid_for_cycle == diverter.grid
  expect 0 < boosted.grid_for_cycle < boosted.grid
  expect 0 < boosted.forced_days < boosted.grid_days < 75
}

test "the example's options keep the rules through six weeks away, and force six cycles" {
  set_time_limit(120s)
  house = House { ..example_house(), away: [trip("2026-06-20", "2026-07-31")] }
  [off_peak, timer, diverter, boosted] = house.options.map(
    control => audited(house, control, recorded("2026-06-15", 54, 30))
  ) else panic("there are four")

  // At home, the night timer never needs one.
  expect off_peak.forced_days == 6 and off_peak.overdue_days == 0
  for sums in [timer, diverter, boosted] { expect sums.forced_days >= 6 and sums.overdue_days == 0 }
}

test "a controlled load buys all its power, even in hours of surplus" {
  hours = Hours { start: 9 * 60, end: 15 * 60 }
  control = Control { name: "Solar soak", bottom_hours: [hours], controlled_load_cents: 12 }
  sums = audited(example_house(), control, recorded("2026-03-28", 7, 5))
  expect sums.solar == 0 and sums.grid_days == 7
}

test "a cycle that starts late is overdue on just the days without a hold or 12 hours' grace" {
  set_time_limit(120s)
  example = example_house()
  start = ClockTime { minute: each(20 * 60 + 30, 23 * 60 + 59) }
  rule = cycle.Rule { ..example.heater.cycle, every_days: each(1, 2, 7), start }

  // The example's own element always finishes by morning, and one that takes about a day doesn't.
  (watts, is_always_in_time) = each((3600, true), (700, false))
  bottom = Element { ..example.heater.bottom, watts }
  late = House { ..example, heater: Design { ..example.heater, bottom, cycle: rule } }
  sums = audited(late, late.options[2], recorded("2026-06-20", 22, 30))
  expect (sums.overdue_days == 0) == is_always_in_time and sums.overdue_days < 22
}

type Quarters = Int where 0 <= it <= 16
type Margin = Int where 0 <= it <= 10

// A cycle that falls due late in the evening, and a timer that comes on near midnight. Times are in
// quarters of an hour, and each part is counted from a house where the timer meets the cycle.
data NightTimer {
  cycle_earlier: Quarters,
  hold_longer: Quarters,
  is_every_other_day: Bool,
  hours_earlier: Quarters,
  hours_later: Quarters,
  hours_shorter: Quarters,
  has_break: Bool,
  degrees_hotter: Margin,
  is_boosted: Bool,
}

fn NightTimer.house(self) -> House {
  var home = example_house()
  home.heater.bottom.thermostat.degrees = Celsius.units(630 + 10 * @degrees_hotter)
  home.heater.cycle = cycle.Rule {
    degrees: 60,
    hold_minutes: 32 + 15 * @hold_longer,
    every_days: if @is_every_other_day { 2 } else { 1 },
    start: ClockTime { minute: 23 * 60 - 15 * @cycle_earlier },
  }

  // The last hour is a span of its own, which may follow a break of a minute.
  start = 15 * (@hours_later - @hours_earlier)
  end = start + 6 * 60 - 15 * @hours_shorter
  home.options[0].bottom_hours = [
    span(end - 60, end),
    span(start, end - if @has_break { 61 } else { 60 }),
  ]
  if @is_boosted { home.options[0].top_hours = [span(0, 1440)] }
  home
}

fn span(start: Int, end: Int) -> Hours {
  Hours { start: start.floor_mod(1440), end: (end - 1).floor_mod(1440) + 1 }
}

test "after a trip, any night timer has just the forced cycles that its own holds don't spare it" (
  timer: NightTimer,
  is_winter: Bool,
) {
  set_time_limit(120s)
  month = if is_winter { "2026-07" } else { "2026-01" }
  house = House { ..timer.house(), away: [trip("{month}-10", "{month}-11")] }
  _ = audited(house, house.options[0], recorded("{month}-09", 10, 60))
}
