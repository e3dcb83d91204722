// Runs one control option through the readings, a minute at a time.
import time
import ./control { Control }
import ./cycle { Progress }
import ./heater { Burn, Heater }
import ./history { Entry }
import ./house { House }
import ./power { Reading }
import ./readings { Readings }
import ./schedule { MinuteOfDay, minutes_per_day }
import ./showers { Count, Demand }
import ./tank { Celsius, Mixer }
import ./tariff
import ./trips

part proofs/simulation

// Each option first runs for this long uncounted, on the last days of the readings. It then starts
// with the tank that it would really have, and can't gain by using up a full one.
pub const warm_up_days = 7

// The power that a day used, where its heat went and what it cost. Energy is in joules, and the
// cost is in the tariff's units.
pub data Usage {
  solar: Int = 0,
  grid: Int = 0,
  grid_for_cycle: Int = 0,
  delivered: Int = 0,
  lost: Int = 0,
  cost: Int = 0,
  is_cycle_forced: Bool = false,
}

// A shower or a cycle may run past midnight, so a Day is only made once the next has been run.
pub data Day { usage: Usage, showers: Count, is_cycle_overdue: Bool }

// What happened in a minute, for a caller that wants to watch.
pub data Minute { now: Int, millilitres: Int, is_warm: Bool, burns: List<Burn> }

// A Day for each day of the readings, and a log of every minute, including the uncounted ones
// before and after those days.
pub data Run { days: List<Day>, log: ProofOnly<List<Entry>> }

// `watch` sees the heater after each minute of the log.
pub fn run(house: House, control: Control, readings: Readings, watch: fn(Minute, Heater)) -> Run {
  // Every shower of every day is counted exactly once, and an away day has none.
  claim result.days.size == readings.day_count()
  claim every index, day in result.days {
    counts_each_once(day.showers, house, readings, readings.first_day + index)
  }

  // And it's counted on the right side.
  claim every index, day in result.days {
    number = readings.first_day + index
    history.is_away(house, readings, number)
      or history.is_counted(result.log, midnight(index), house, number, day.showers)
  }

  // Every day has had a full hold within the last `every_days`, or its cycle ended within 12 hours
  // of falling due, or else it's reported as overdue.
  claim result.log.size == (warm_up_days + result.days.size + 1) * 1440
  claim every index, day in result.days {
    history.judges_cycle(result.log, midnight(index + 1), house.heater, day.is_cycle_overdue)
  }

  // Each minute is run once, in order, on its own reading and prices, and counted in its own day.
  claim history.is_log_of(result.log, house, readings)
  claim every index, day in result.days {
    history.adds_up(result.log[midnight(index)..midnight(index + 1)], day.usage)
  }

  // Each minute is run by this option's own hours, prices and diverter.
  claim history.obeys(result.log, house.heater, control)

  // An option with no hours buys nothing but what its forced cycles use.
  claim if has_no_hours(control) {
    every day in result.days { day.usage.grid == day.usage.grid_for_cycle }
  }

  // Nobody pays to heat a tank while they're away, except for a cycle.
  claim every index, day in result.days {
    if history.is_away(house, readings, readings.first_day + index) {
      day.usage.heats_only_for_cycle()
    }
  }

  start = readings.first_day - warm_up_days
  var state = State {
    heater: Heater.new(house.heater, house.water.mixer(month_of(start, readings)).mains, start),
    demand: Demand.new(house.water.showers + house.water.other_uses),
  }

  for day in start..readings.first_day { _ = state.run_day(house, control, readings, day, watch) }

  var usages = List<Usage>()
  for index in 0..readings.day_count() {
    invariant usages.size == index
    invariant every at, usage in usages {
      history.adds_up(state.log[midnight(at)..midnight(at + 1)], usage)
    }

    invariant if has_no_hours(control) {
      every usage in usages { usage.grid == usage.grid_for_cycle }
    }

    invariant every at, usage in usages {
      if history.is_away(house, readings, readings.first_day + at) { usage.heats_only_for_cycle() }
    }

    usages.push(state.run_day(house, control, readings, readings.first_day + index, watch))
  }

  // It takes one more day to judge the last.
  _ = state.run_day(house, control, readings, readings.end_day(), watch)

  var days = List<Day>()
  for index, usage in usages {
    invariant days.size == index

    day = readings.first_day + index
    spec end = readings.end_day() + 1
    proof history.judges_day(state.overdue_days, state.log, house.heater, start, end, day)
    days.push(Day {
      usage,
      showers: state.count_showers(house, readings, day),
      is_cycle_overdue: state.overdue_days.has(day),
    })
  }

  Run { days, log: state.log }
}

// Where the counted day with this index begins in the log.
spec fn midnight(index: Int) -> Int { (warm_up_days + index) * 1440 }

spec fn counts_each_once(count: Count, house: House, readings: Readings, day: Int) -> Bool {
  if history.is_away(house, readings, day) { return count == Count {} }
  count.comfortable + count.too_cool
    == house.water.showers.count(shower => shower.days.includes(day))
}

spec fn has_no_hours(control: Control) -> Bool {
  control.bottom_hours.is_empty() and control.top_hours.is_empty()
}

spec fn Usage.heats_only_for_cycle(self) -> Bool {
  @grid == @grid_for_cycle and (@is_cycle_forced or @solar == 0 and @grid == 0 and @cost == 0)
}

fn month_of(day: Int, readings: Readings) -> time.Month {
  time.Date.from_day_number(readings.recorded_day(day)).month
}

// What stays the same through a day.
data Conditions { day: Int, mixer: Mixer, air: Celsius, is_away: Bool, was_away_yesterday: Bool }

fn Conditions.new(house: House, readings: Readings, day: Int) -> Conditions {
  month = month_of(day, readings)
  Conditions {
    day,
    mixer: house.water.mixer(month),
    air: house.water.air(month),
    is_away: trips.is_away(house.away, readings, day),
    was_away_yesterday: trips.is_away(house.away, readings, day - 1),
  }
}

// No use starts on an away day, but one from the night before runs to its end.
fn Conditions.millilitres_wanted(self, demand: Demand, minute: MinuteOfDay) -> Int {
  from_today = if @is_away { 0 } else { demand.at(@day, minute) }
  if @was_away_yesterday { return from_today }
  from_today + demand.at(@day - 1, minutes_per_day + minute)
}

type State {
  heater: Heater,
  demand: Demand,
  cool_minutes: Set<Int> = Set(),
  overdue_days: Set<Int> = Set(),  // The latest may yet be forgiven.
  log: ProofOnly<List<Entry>> = proof_only([]),
}

fn State.run_day(
  edit self,
  house: House,
  control: Control,
  readings: Readings,
  day: Int,
  watch: fn(Minute, Heater),
) -> Usage {
  spec start = readings.first_day - warm_up_days
  proved require @has_reached(house, control, readings, day * 1440)
  proved require @has_judged(house, start, day)
  claim @has_reached(house, control, readings, (day + 1) * 1440)
  claim (old @log).is_prefix_of(@log)
  claim @has_judged(house, start, day + 1)
  claim history.adds_up(@log[old @log.size..], result)
  claim if has_no_hours(control) { result.grid == result.grid_for_cycle }
  claim if history.is_away(house, readings, day) { result.heats_only_for_cycle() }

  // The power that's used is all delivered, lost or stored.
  claim result.solar + result.grid
    == result.delivered + result.lost + @heater.tank.layers.sum() - old @heater.tank.layers.sum()

  today = Conditions.new(house, readings, day)
  var usage = Usage {}
  for minute in 0..minutes_per_day {
    invariant @has_reached(house, control, readings, day * 1440 + minute)
    invariant history.adds_up(@log[old @log.size..], usage)
    invariant if has_no_hours(control) { usage.grid == usage.grid_for_cycle }
    invariant if today.is_away { usage.heats_only_for_cycle() }
    invariant @has_forced_if_needed(house, start, day)

    // The heat adds up after every minute.
    invariant usage.solar + usage.grid
      == usage.delivered + usage.lost + @heater.tank.layers.sum() - old @heater.tank.layers.sum()

    // Yesterday's verdict is right at every minute, since it changes just as its cycle ends.
    invariant @has_judged(house, start, day)

    happened = @run_and_log_minute(house, control, readings, today, minute, edit usage)
    watch(happened, @heater)
  }

  spec earlier = @overdue_days
  if @heater.progress.is_overdue(house.heater.cycle, day) { @overdue_days.add(day) }
  proof history.judges_at_midnight(
    @heater.progress, earlier, @overdue_days, @log, house.heater, start, day,
  )
  usage
}

// The taps run, the tank stands, and then the elements heat it and are paid for.
fn State.run_minute(
  edit self,
  house: House,
  control: Control,
  readings: Readings,
  today: Conditions,
  minute: MinuteOfDay,
  edit usage: Usage,
) -> Minute {
  // With no hours, only a cycle buys power. With nobody home, only a cycle uses any.
  claim if has_no_hours(control) and old usage.grid == old usage.grid_for_cycle {
    usage.grid == usage.grid_for_cycle
  }

  claim if today.is_away and (old usage).heats_only_for_cycle() { usage.heats_only_for_cycle() }

  now = today.day * minutes_per_day + minute
  before = @heater.progress

  millilitres = today.millilitres_wanted(@demand, minute)
  delivery = @heater.draw(millilitres, today.mixer)
  if not delivery.is_warm { @cool_minutes.add(now) }
  usage.delivered += delivery.joules

  usage.lost += @heater.stand(today.air)

  reading = readings.at(today.day, minute)
  burns = @heater.run(control, now, reading, today.is_away)
  proof buys_only_for_cycle(burns, control, now, reading)
  usage.add(burns, reading, house.tariff.rates(today.day, minute))

  @forgive_if_in_time(before, house.heater.cycle, now)
  Minute { now, millilitres, is_warm: delivery.is_warm, burns }
}

// A day that was overdue at midnight is forgiven when its cycle ends within its grace.
fn State.forgive_if_in_time(edit self, before: Progress, rule: cycle.Rule, now: Int) {
  if @heater.progress.has_ended_in_time(before, rule, now) {
    _ = @overdue_days.swap_remove(before.due_day)
  }
}

fn Usage.add(edit self, burns: [Burn], reading: Reading, rates: tariff.Rates) {
  claim @solar + @grid == old @solar + old @grid + burns.sum(burn => burn.joules())
  claim @grid == old @grid + burns.sum(burn => burn.joules_bought(reading))
  claim @cost == old @cost + burns.sum(burn => burn.cost(reading, rates))
  claim @grid_for_cycle == old @grid_for_cycle + burns.sum(burn => burn.bought_for_cycle(reading))
  claim @is_cycle_forced
    == (old @is_cycle_forced or burns.any(burn => burn.heating.reason is :cycle))

  for burn in burns {
    charge = tariff.charge(burn.heating.watts, burn.heating.supply, reading, rates)
    @solar += charge.solar * burn.seconds
    @grid += charge.grid * burn.seconds
    @cost += charge.cost * burn.seconds
    if burn.heating.reason is :cycle {
      @grid_for_cycle += charge.grid * burn.seconds
      @is_cycle_forced = true
    }
  }
}

fn State.count_showers(self, house: House, readings: Readings, day: Int) -> Count {
  spec start = readings.first_day - warm_up_days
  proved require history.is_log_of(@log, house, readings)
  proved require history.lists_cool(@cool_minutes, @log, start)
  claim counts_each_once(result, house, readings, day)
  claim history.is_away(house, readings, day)
    or history.is_counted(@log, midnight(day - readings.first_day), house, day, result)

  if trips.is_away(house.away, readings, day) { return Count {} }
  count = showers.count(house.water.showers, day, @cool_minutes)
  proof history.counts_showers(@log, @cool_minutes, house, readings, day, count)
  count
}
