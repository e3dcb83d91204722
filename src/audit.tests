// Keeps its own books of a run, using only the words of the rules. It must find each minute's
// reading, hours and prices by itself: a helper that it shared with the program could hide a slip.
import time { Date }
import ./control { Control }
import ./heater { Burn }
import ./house { House }
import ./jobs { HouseParts, Recording, RecordingParts }
import ./readings { Reading }
import ./schedule { Days, Hours }
import ./showers { Count }
import ./simulation { Day, Minute }
import ./tank { Tank }

const weekday_names: [Str; 7] = [
  "monday", "tuesday", "wednesday", "thursday", "friday", "saturday", "sunday",
]

fn falls_on(days: Days, day: Int) -> Bool {
  // The calendar repeats every 400 years, so this also serves for a warm-up before the year 0.
  weekday = Date.from_day_number(day.floor_mod(146_097)).weekday()
  match days {
    :every_day => true
    :weekdays => weekday <= 5
    :weekends => weekday >= 6
    else => days.name == weekday_names[weekday - 1]
  }
}

fn is_within(hours: Hours, now: Int) -> Bool {
  length = hours.end - hours.start + if hours.end > hours.start { 0 } else { 1440 }
  (now - hours.start).floor_mod(1440) < length
}

type Audit {
  house: House,
  control: Control,
  now: Int,
  last_cycle_day: Int,
  hot_run: Int = 0,
  cool: Set<Int> = Set(),
  books: Map<Int, Day> = Map(),
}

fn Audit.day(self) -> Int { @now.floor_div(1440) }

fn Audit.see(edit self, recording: Recording, minute: Minute, tank: Tank) {
  expect minute.now == @now

  // The readings repeat before and after their own days.
  elapsed = (@now - recording.dates[0].day_number() * 1440).floor_mod(recording.minutes.size)
  expect tank.degrees(19) < 100.0
  if not minute.is_warm { @cool.add(@now) }
  if minute.burn is some(burn) { @see_burn(burn, recording.minutes[elapsed]) }
  @see_cycle(minute.burn, tank)
  @now += 1
}

fn Audit.see_cycle(edit self, done: Burn?, tank: Tank) {
  design = @house.heater
  rule = design.cycle
  lowest = design.bottom.height_mm * 20 / design.tank.height_mm
  is_hot = tank.layers[lowest] * 20 * 10 >= design.tank.litres * 4180 * rule.degrees.units
  is_due = @now >= (@last_cycle_day + rule.every_days) * 1440 + rule.start.minute
  if is_due and not is_hot {
    expect done is some(burn)
      and burn.heating.element == :bottom
      and burn.joules() == design.bottom.watts * 60
  }

  @hot_run = if is_hot { @hot_run + 1 } else { 0 }
  if @hot_run > rule.hold_minutes {
    @last_cycle_day = @day()
    @hot_run = 0
  }
}

fn Audit.see_burn(edit self, burn: Burn, reading: Reading) {
  watts = burn.heating.watts
  net = reading.house - reading.solar
  if burn.heating.reason is :diverter { expect watts <= -net }

  cost = match burn.heating.supply {
    :house => @whole_bill(net + watts) - @whole_bill(net)
    :controlled_load(price) => watts * price.units
  }

  edit today = @books.get_or_insert(@day(), Day {})
  today.cost += cost * burn.seconds
}

// The whole house's bill for a second, in watts times a price's units.
fn Audit.whole_bill(self, net_watts: Int) -> Int {
  prices = @house.tariff
  periods =
    prices.periods.filter(period => is_within(period.hours, @now) and falls_on(period.days, @day()))
  buy = periods.filter_map(period => period.import_cents).last() else prices.import_cents
  sell = periods.filter_map(period => period.feed_in_cents).last() else prices.feed_in_cents
  if net_watts > 0 { return net_watts * buy.units }
  max(net_watts, -(prices.export_limit_watts else 1_000_000)) * sell.units
}

fn Audit.check_day(self, number: Int, day: Day) {
  booked = @books.get(number) else Day {}
  expect day.cost == booked.cost

  taken = @house.water.showers.filter(shower => falls_on(shower.days, number))
  too_cool = taken.count(shower => {
    start = number * 1440 + shower.at.minute
    @cool.any(now => start <= now < start + shower.minutes)
  })

  expect day.showers == Count { comfortable: taken.size - too_cool, too_cool }
}

// Runs an option, and returns its days once they agree with the books.
fn audited(house: House, control: Control, recording: Recording) -> List<Day> {
  start = recording.dates[0].day_number() - 7
  var audit = Audit {
    house,
    control,
    now: start * 1440,
    last_cycle_day: start - house.heater.cycle.every_days,
  }

  days = simulation.run(house, control, readings.parse(recording.csv), (minute, heater) => {
    audit.see(recording, minute, heater.tank)
  })

  expect days.size == recording.dates.size and audit.day() == start + 7 + days.size + 1
  for index, date in recording.dates { audit.check_day(date.day_number(), days[index]) }
  days
}

test "any house keeps the rules, and never boils" (parts: HouseParts, weather: RecordingParts) {
  set_time_limit(120s)
  house = parts.house()
  _ = audited(house, house.options[0], weather.recording())
}
