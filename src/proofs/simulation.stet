part of simulation

// Whether this is the state of a run just before the minute `now`.
spec fn State.has_reached(
  self,
  house: House,
  control: Control,
  readings: Readings,
  now: Int,
) -> Bool {
  start = readings.first_day - warm_up_days
  @heater.design == house.heater
    and @log.size == now - start * 1440
    and history.is_log_of(@log, house, readings)
    and history.obeys(@log, house.heater, control)
    and @demand.draws == house.water.showers + house.water.other_uses
    and (@log.last() is not some(last) or last.tank == @heater.tank)
    and (@log.last() is not some(latest) or latest.progress == @heater.progress)
    and history.lists_cool(@cool_minutes, @log, start)
    and history.tracks(@heater.progress, @log, house.heater, start)
}

// Whether the days before `today` are rightly called overdue or not, so far.
spec fn State.has_judged(self, house: House, start: Int, today: Int) -> Bool {
  history.lists_overdue(@overdue_days, @log, house.heater, start, today)
    and history.awaits_cycle(@heater.progress, @overdue_days, @log, house.heater, start, today)
}

// Whether the heater has done all that it could since the cycle's start, if today needs a hold.
spec fn State.has_forced_if_needed(self, house: House, start: Int, today: Int) -> Bool {
  rule = house.heater.cycle
  today < @heater.progress.last_day + rule.every_days
    or history.is_forced(@log, house.heater, (today - start) * 1440 + rule.start.minute)
}

// The log is only for claims, so all that's built of this is its call of `run_minute`.
fn State.run_and_log_minute(
  edit self,
  house: House,
  control: Control,
  readings: Readings,
  today: Conditions,
  minute: MinuteOfDay,
  edit usage: Usage,
) -> Minute {
  spec start = readings.first_day - warm_up_days
  spec day = today.day
  spec from = (day - start) * 1440
  proved require start <= day and @has_reached(house, control, readings, day * 1440 + minute)
  proved require @has_judged(house, start, day) and @has_forced_if_needed(house, start, day)
  proved require history.adds_up(@log[from..], usage)
  proved require today.mixer.too_cool_below == house.water.too_cool_below
  proved require today.is_away == history.is_away(house, readings, day)
  proved require today.was_away_yesterday == history.is_away(house, readings, day - 1)
  claim @has_reached(house, control, readings, day * 1440 + minute + 1)
  claim @has_judged(house, start, day) and @has_forced_if_needed(house, start, day)
  claim history.adds_up(@log[from..], usage) and (old @log).is_prefix_of(@log)

  spec before = @heater.progress
  spec overdue = @overdue_days
  spec so_far = usage
  happened = @run_minute(house, control, readings, today, minute, edit usage)
  spec entry = Entry {
    minute: happened,
    reading: readings.at(day, minute),
    rates: house.tariff.rates(day, minute),
    is_away: today.is_away,
    tank: @heater.tank,
    progress: @heater.progress,
  }

  proof {
    history.logs_next(@log, entry, house, readings)
    history.obeys_next(@log, entry, house.heater, control)
    history.tracks_next(before, @heater.progress, @log, entry, house.heater, start)
    history.forces_next(before, @log, entry, house.heater, start, day)
    history.forgives_next(before, overdue, @overdue_days, @log, entry, house.heater, start, day)
    history.adds_next(@log, from, entry, so_far, usage)
  }

  @log = proof_only(@log + [entry])
  happened
}

proof fn buys_only_for_cycle(burns: [Burn], control: Control, now: Int, reading: Reading) {
  require every burn in burns { burn.is_allowed(control, now, reading, is_cycle_due: true) }
  claim if has_no_hours(control) {
    burns.sum(burn => burn.joules_bought(reading))
      == burns.sum(burn => burn.bought_for_cycle(reading))
  }
}
