part of simulation

// Whether this is the state of a run just before the minute `now`.
spec fn State.has_reached(
  self,
  house: House,
  control: Control,
  readings: Readings,
  now: Int,
) -> Bool {
  start = readings.first_day - warm_up_days
  @heater.design == house.heater
    and @log.size == now - start * 1440
    and history.is_log_of(@log, house, readings)
    and history.obeys(@log, house.heater, control)
    and @demand.draws == house.water.showers + house.water.other_uses
    and (@log.last() is not some(last) or last.tank == @heater.tank)
    and (@log.last() is not some(latest) or latest.progress == @heater.progress)
    and history.lists_cool(@cool_minutes, @log, start)
    and history.tracks(@heater.progress, @log, house.heater, start)
}

// Whether the days before `today` are rightly called overdue or not, so far.
spec fn State.has_judged(self, house: House, start: Int, today: Int) -> Bool {
  history.lists_overdue(@overdue_days, @log, house.heater, start, today)
    and history.awaits_cycle(@heater.progress, @overdue_days, @log, house.heater, start, today)
}

proof fn buys_only_for_cycle(burns: [Burn], control: Control, now: Int, reading: Reading) {
  require every burn in burns { burn.is_allowed(control, now, reading, is_cycle_due: true) }
  claim if has_no_hours(control) {
    burns.sum(burn => burn.joules_bought(reading))
      == burns.sum(burn => burn.bought_for_cycle(reading))
  }
}
