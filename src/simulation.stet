// Runs one control option through the readings, a minute at a time.
import time
import ./control { Control }
import ./heater { Burn, Heater }
import ./history { Entry }
import ./house { House }
import ./power { Reading }
import ./readings { Readings }
import ./schedule { minutes_per_day }
import ./showers { Count, Demand }
import ./tariff
import ./trips

// Each option first runs for this long uncounted, on the last days of the readings. It then starts
// with the tank that it would really have, and can't gain by using up a full one.
pub const warm_up_days = 7

// The power that a day used, where its heat went and what it cost. Energy is in joules, and the
// cost is in the tariff's units.
pub data Usage {
  solar: Int = 0,
  grid: Int = 0,
  grid_for_cycle: Int = 0,
  delivered: Int = 0,
  lost: Int = 0,
  cost: Int = 0,
  is_cycle_forced: Bool = false,
}

// A shower or a cycle may run past midnight, so a Day is only made once the next has been run.
pub data Day { usage: Usage, showers: Count, is_cycle_overdue: Bool }

// What happened in a minute, for a caller that wants to watch.
pub data Minute { now: Int, millilitres: Int, is_warm: Bool, burns: List<Burn> }

// A Day for each day of the readings, and a log of every minute, including the uncounted ones
// before and after those days.
pub data Run { days: List<Day>, log: ProofOnly<List<Entry>> }

// `watch` sees the heater after each minute of the log.
pub fn run(house: House, control: Control, readings: Readings, watch: fn(Minute, Heater)) -> Run {
  // Every shower of every day is counted exactly once, and an away day has none.
  claim result.days.size == readings.day_count()
  claim every index, day in result.days {
    counts_each_once(day.showers, house, readings, readings.first_day + index)
  }

  // And it's counted on the right side.
  claim every index, day in result.days {
    number = readings.first_day + index
    history.is_away(house, readings, number)
      or history.is_counted(result.log, midnight(index), house, number, day.showers)
  }

  // Every day has had a full hold within the last `every_days`, or its cycle ended within 12 hours
  // of falling due, or else it's reported as overdue.
  claim result.log.size == (warm_up_days + result.days.size + 1) * 1440
  claim every index, day in result.days {
    history.judges_cycle(result.log, midnight(index + 1), house.heater, day.is_cycle_overdue)
  }

  // Each minute is run once, in order, on its own reading and prices, and counted in its own day.
  claim history.is_log_of(result.log, house, readings)
  claim every index, day in result.days {
    history.adds_up(result.log[midnight(index)..midnight(index + 1)], day.usage)
  }

  // Each minute is run by this option's own hours, prices and diverter.
  claim history.obeys(result.log, house.heater, control)

  // An option with no hours buys nothing but what its forced cycles use.
  claim if has_no_hours(control) {
    every day in result.days { day.usage.grid == day.usage.grid_for_cycle }
  }

  // Nobody pays to heat a tank while they're away, except for a cycle.
  claim every index, day in result.days {
    if history.is_away(house, readings, readings.first_day + index) {
      day.usage.heats_only_for_cycle()
    }
  }

  start = readings.first_day - warm_up_days
  var state = State {
    heater: Heater.new(house.heater, house.water.mixer(month_of(start, readings)).mains, start),
    demand: Demand.new(house.water.showers + house.water.other_uses),
  }

  for day in start..readings.first_day { _ = state.run_day(house, control, readings, day, watch) }

  var usages = List<Usage>()
  for index in 0..readings.day_count() {
    invariant usages.size == index
    invariant every at, usage in usages {
      history.adds_up(state.log[midnight(at)..midnight(at + 1)], usage)
    }

    invariant if has_no_hours(control) {
      every usage in usages { usage.grid == usage.grid_for_cycle }
    }

    invariant every at, usage in usages {
      if history.is_away(house, readings, readings.first_day + at) { usage.heats_only_for_cycle() }
    }

    usages.push(state.run_day(house, control, readings, readings.first_day + index, watch))
  }

  // It takes one more day to judge the last.
  _ = state.run_day(house, control, readings, readings.end_day(), watch)

  var days = List<Day>()
  for index, usage in usages {
    invariant days.size == index
    invariant every at, judged in days {
      judged.usage == usages[at]
        and counts_each_once(judged.showers, house, readings, readings.first_day + at)
        and history.judges_cycle(state.log, midnight(at + 1), house.heater, judged.is_cycle_overdue)
    }

    day = readings.first_day + index
    spec end = readings.end_day() + 1
    proof history.judges_day(state.overdue_days, state.log, house.heater, start, end, day)
    days.push(Day {
      usage,
      showers: state.count_showers(house, readings, day),
      is_cycle_overdue: state.overdue_days.has(day),
    })
  }

  Run { days, log: state.log }
}

// Where the counted day with this index begins in the log.
spec fn midnight(index: Int) -> Int { (warm_up_days + index) * 1440 }

spec fn counts_each_once(count: Count, house: House, readings: Readings, day: Int) -> Bool {
  if history.is_away(house, readings, day) { return count == Count {} }
  count.comfortable + count.too_cool
    == house.water.showers.count(shower => shower.days.includes(day))
}

spec fn has_no_hours(control: Control) -> Bool {
  control.bottom_hours.is_empty() and control.top_hours.is_empty()
}

spec fn Usage.heats_only_for_cycle(self) -> Bool {
  @grid == @grid_for_cycle and (@is_cycle_forced or @solar == 0 and @grid == 0 and @cost == 0)
}

fn month_of(day: Int, readings: Readings) -> time.Month {
  time.Date.from_day_number(readings.recorded_day(day)).month
}

type State {
  heater: Heater,
  demand: Demand,
  cool_minutes: Set<Int> = Set(),
  overdue_days: Set<Int> = Set(),  // The latest may yet be forgiven.
  log: ProofOnly<List<Entry>> = proof_only([]),
}

// Whether this is the state of a run just before the minute `now`.
spec fn State.has_reached(
  self,
  house: House,
  control: Control,
  readings: Readings,
  now: Int,
) -> Bool {
  start = readings.first_day - warm_up_days
  @heater.design == house.heater
    and @log.size == now - start * 1440
    and history.is_log_of(@log, house, readings)
    and history.obeys(@log, house.heater, control)
    and @demand.draws == house.water.showers + house.water.other_uses
    and (@log.last() is not some(last) or last.tank == @heater.tank)
    and (@log.last() is not some(latest) or latest.progress == @heater.progress)
    and history.lists_cool(@cool_minutes, @log, start)
    and history.tracks(@heater.progress, @log, house.heater, start)
}

// Whether the days before `today` are rightly called overdue or not, so far.
spec fn State.has_judged(self, house: House, start: Int, today: Int) -> Bool {
  history.lists_overdue(@overdue_days, @log, house.heater, start, today)
    and history.awaits_cycle(@heater.progress, @overdue_days, @log, house.heater, start, today)
}

fn State.run_day(
  edit self,
  house: House,
  control: Control,
  readings: Readings,
  day: Int,
  watch: fn(Minute, Heater),
) -> Usage {
  spec start = readings.first_day - warm_up_days
  proved require @has_reached(house, control, readings, day * 1440)
  proved require @has_judged(house, start, day)
  claim @has_reached(house, control, readings, (day + 1) * 1440)
  claim (old @log).is_prefix_of(@log)
  claim @has_judged(house, start, day + 1)
  claim history.adds_up(@log[old @log.size..], result)
  claim if has_no_hours(control) { result.grid == result.grid_for_cycle }
  claim if history.is_away(house, readings, day) { result.heats_only_for_cycle() }

  // The power that's used is all delivered, lost or stored.
  claim result.solar + result.grid
    == result.delivered + result.lost + @heater.tank.layers.sum() - old @heater.tank.layers.sum()

  rule = house.heater.cycle
  month = month_of(day, readings)
  mixer = house.water.mixer(month)
  air = house.water.air(month)
  is_away = trips.is_away(house.away, readings, day)
  was_away = trips.is_away(house.away, readings, day - 1)
  var usage = Usage {}
  for minute in 0..minutes_per_day {
    invariant @has_reached(house, control, readings, day * 1440 + minute)
    invariant if has_no_hours(control) { usage.grid == usage.grid_for_cycle }
    invariant if is_away { usage.heats_only_for_cycle() }
    invariant if day >= @heater.progress.last_day + house.heater.cycle.every_days {
      history.is_forced(@log, house.heater, old @log.size + house.heater.cycle.start.minute)
    }

    // Yesterday's verdict is right at every minute, since it changes just as its cycle ends.
    invariant @has_judged(house, start, day)

    before = @heater.progress
    spec so_far = usage
    spec overdue = @overdue_days
    now = day * minutes_per_day + minute
    from_today = if is_away { 0 } else { @demand.at(day, minute) }
    from_last_night = if was_away { 0 } else { @demand.at(day - 1, minutes_per_day + minute) }
    millilitres = from_today + from_last_night
    delivery = @heater.draw(millilitres, mixer)
    if not delivery.is_warm { @cool_minutes.add(now) }
    usage.delivered += delivery.joules
    usage.lost += @heater.stand(air)

    reading = readings.at(day, minute)
    rates = house.tariff.rates(day, minute)
    burns = @heater.run(control, now, reading, is_away)
    usage.add(burns, reading, rates)
    if @heater.progress.has_ended_in_time(before, rule, now) {
      _ = @overdue_days.swap_remove(before.due_day)
    }

    happened = Minute { now, millilitres, is_warm: delivery.is_warm, burns }
    spec entry = Entry {
      minute: happened,
      reading,
      rates,
      is_away,
      tank: @heater.tank,
      progress: @heater.progress,
    }

    proof {
      history.logs_next(@log, entry, house, readings)
      history.obeys_next(@log, entry, house.heater, control)
      history.tracks_next(before, @heater.progress, @log, entry, house.heater, start)
      history.forgives_next(before, overdue, @overdue_days, @log, entry, house.heater, start, day)
      history.adds_next(@log, old @log.size, entry, so_far, usage)
    }

    @log = proof_only(@log + [entry])
    watch(happened, @heater)
  }

  spec earlier = @overdue_days
  if @heater.progress.is_overdue(rule, day) { @overdue_days.add(day) }
  proof history.judges_at_midnight(
    @heater.progress, earlier, @overdue_days, @log, house.heater, start, day,
  )
  usage
}

fn Usage.add(edit self, burns: [Burn], reading: Reading, rates: tariff.Rates) {
  claim @solar + @grid == old @solar + old @grid + burns.sum(burn => burn.joules())
  claim @grid == old @grid + burns.sum(burn => burn.joules_bought(reading))
  claim @cost == old @cost + burns.sum(burn => burn.cost(reading, rates))
  claim @grid_for_cycle == old @grid_for_cycle + burns.sum(burn => burn.bought_for_cycle(reading))
  claim @is_cycle_forced
    == (old @is_cycle_forced or burns.any(burn => burn.heating.reason is :cycle))

  for burn in burns {
    charge = tariff.charge(burn.heating.watts, burn.heating.supply, reading, rates)
    @solar += charge.solar * burn.seconds
    @grid += charge.grid * burn.seconds
    @cost += charge.cost * burn.seconds
    if burn.heating.reason is :cycle {
      @grid_for_cycle += charge.grid * burn.seconds
      @is_cycle_forced = true
    }
  }
}

fn State.count_showers(self, house: House, readings: Readings, day: Int) -> Count {
  spec start = readings.first_day - warm_up_days
  proved require history.is_log_of(@log, house, readings)
  proved require history.lists_cool(@cool_minutes, @log, start)
  claim counts_each_once(result, house, readings, day)
  claim history.is_away(house, readings, day)
    or history.is_counted(@log, midnight(day - readings.first_day), house, day, result)

  if trips.is_away(house.away, readings, day) { return Count {} }
  count = showers.count(house.water.showers, day, @cool_minutes)
  proof history.counts_showers(@log, @cool_minutes, house, readings, day, count)
  count
}
