// What the rules mean for a whole run. A run's log has an entry for each minute, and is only kept
// for claims to read, so none of this is built.
import ./cycle { Progress }
import ./heater { Design, is_cycle_hot, is_full_burn }
import ./house { House }
import ./readings { Reading, Readings }
import ./simulation { Day, Minute, warm_up_days }
import ./tank { Tank }
import ./tariff { Rates, Tariff }

part proofs/history

// A minute, its reading and prices, and the tank as it left it.
pub data Entry { minute: Minute, reading: Reading, rates: Rates, tank: Tank }

// Whether the log has each minute in turn from the start of the warm-up, with that minute's own
// reading and prices, and a diverter never took more than that reading's surplus.
pub spec fn is_log_of(log: [Entry], house: House, readings: Readings) -> Bool {
  opaque
  every at, entry in log {
    entry.minute.now == (readings.first_day - warm_up_days) * 1440 + at
      and entry.has_own_inputs(readings, house.tariff)
      and entry.diverts_only_surplus()
  }
}

spec fn Entry.has_own_inputs(self, readings: Readings, prices: Tariff) -> Bool {
  day = @minute.now.floor_div(1440)
  minute = @minute.now.floor_mod(1440)
  @reading == readings.at(day, minute) and @rates == prices.rates(day, minute)
}

spec fn Entry.diverts_only_surplus(self) -> Bool {
  burn = @minute.burn else return true
  burn.heating.reason is not :diverter or burn.heating.watts <= @reading.solar - @reading.house
}

spec fn Entry.joules_used(self) -> Int {
  burn = @minute.burn else return 0
  burn.heating.watts * burn.seconds
}

spec fn Entry.joules_bought(self) -> Int {
  burn = @minute.burn else return 0
  burn.joules_bought(@reading)
}

spec fn Entry.cost(self) -> Int {
  burn = @minute.burn else return 0
  burn.cost(@reading, @rates)
}

spec fn Entry.is_for_cycle(self) -> Bool {
  @minute.burn is some(burn) and burn.heating.reason is :cycle
}

// Whether a day's power and cost are those of these minutes.
pub spec fn adds_up(entries: [Entry], day: Day) -> Bool {
  opaque
  day.solar + day.grid == entries.sum(entry => entry.joules_used())
    and day.grid == entries.sum(entry => entry.joules_bought())
    and day.grid_for_cycle
      == entries.sum(entry => if entry.is_for_cycle() { entry.joules_bought() } else { 0 })
    and day.cost == entries.sum(entry => entry.cost())
    and day.is_cycle_forced == entries.any(entry => entry.is_for_cycle())
}

// Whether a day is rightly called overdue or not, given the log up to its midnight.
pub spec fn keeps_cycle(log: [Entry], design: Design, is_overdue: Bool) -> Bool {
  rule = design.cycle
  since = log.size - rule.every_days * 1440
  if not is_overdue { return has_hold(log, design, since) }

  // No hold lay within those days, though the element did all that it could from the start time.
  not has_hold(log, design, since + rule.hold_minutes)
    and is_forced(log, design, log.size - 1440 + rule.start.minute)
}

// Whether a full hold ends at this entry or a later one.
pub spec fn has_hold(log: [Entry], design: Design, from: Int) -> Bool {
  any end in from..log.size { ends_hold(log, design, end) }
}

spec fn ends_hold(log: [Entry], design: Design, end: Int) -> Bool {
  start = end - design.cycle.hold_minutes
  0 <= start
    and end < log.size
    and every at in start..end + 1 { is_cycle_hot(log[at].tank, design) }
}

// Whether each minute from this entry on left the water hot, or ran the bottom element throughout.
pub spec fn is_forced(log: [Entry], design: Design, from: Int) -> Bool {
  every at, entry in log {
    at < from or is_cycle_hot(entry.tank, design) or is_full_burn(entry.minute.burn, design)
  }
}
