// What the rules mean for a whole run. A run's log has an entry for each minute, and is only kept
// for claims to read, so none of this is built.
import ./control { Control }
import ./cycle { Progress }
import ./heater { Design, is_cycle_hot, is_full_burn, may_rest }
import ./house { House }
import ./power { Reading }
import ./readings { Readings }
import ./showers { Count, Draw }
import ./simulation { Minute, Usage, warm_up_days }
import ./tank { Tank }
import ./tariff { Rates }
import ./trips

part proofs/history

// A minute, its inputs, and the tank and the cycle's progress as it left them.
pub data Entry {
  minute: Minute,
  reading: Reading,
  rates: Rates,
  is_away: Bool,
  tank: Tank,
  progress: Progress,
}

// Whether the log has each minute in turn from the start of the warm-up, with that minute's own
// reading, prices and flow, and each kept the rules of diverting and of warmth.
pub spec fn is_log_of(log: [Entry], house: House, readings: Readings) -> Bool {
  opaque
  every at, entry in log {
    entry.minute.now == (readings.first_day - warm_up_days) * 1440 + at
      and entry.has_own_inputs(house, readings)
      and entry.diverts_only_surplus()
      and (at == 0 or entry.is_judged_by(log[at - 1].tank, house))
  }
}

spec fn Entry.has_own_inputs(self, house: House, readings: Readings) -> Bool {
  day = @minute.now.floor_div(1440)
  minute = @minute.now.floor_mod(1440)
  @reading == readings.at(day, minute)
    and @rates == house.tariff.rates(day, minute)
    and @is_away == is_away(house, readings, day)
    and @minute.millilitres
      == wanted(house, readings, day, minute) + wanted(house, readings, day - 1, 1440 + minute)
}

pub spec fn is_away(house: House, readings: Readings, day: Int) -> Bool {
  trips.cover(house.away, readings, day)
}

// What the uses that start on a day draw, this many minutes after it began.
spec fn wanted(house: House, readings: Readings, day: Int, elapsed: Int) -> Int {
  if is_away(house, readings, day) { return 0 }
  showers.wanted(house.water.showers + house.water.other_uses, day, elapsed)
}

spec fn Entry.diverts_only_surplus(self) -> Bool {
  every burn in @minute.burns {
    burn.heating.reason is not :diverter or burn.heating.watts <= @reading.solar - @reading.house
  }
}

// Whether the elements took turns in each minute, as this control allows and requires. On an
// away day, only a cycle heats. That it was really due is only claimed of `Heater.run`.
pub spec fn obeys(log: [Entry], design: Design, control: Control) -> Bool {
  opaque
  every entry in log { entry.obeys(design, control) }
}

pub spec fn Entry.obeys(self, design: Design, control: Control) -> Bool {
  seconds = @minute.burns.sum(burn => burn.seconds)
  can_rest = @is_away or may_rest(@tank, design, control, @minute.now, @reading)
  (seconds == 60 or seconds < 60 and can_rest) and every burn in @minute.burns {
    burn.is_allowed(control, @minute.now, @reading, is_cycle_due: true)
      and (not @is_away or burn.heating.reason is :cycle)
  }
}

// Whether a minute is called warm or not in keeping with the tank that it began with. Only a draw
// that's larger than a layer can start warm and then run cool.
spec fn Entry.is_judged_by(self, before: Tank, house: House) -> Bool {
  if @minute.millilitres <= 0 { return @minute.is_warm }
  if not has_warm_water(before, house) { return not @minute.is_warm }
  @minute.is_warm or @minute.millilitres * 20 > house.heater.tank.litres * 1000
}

spec fn has_warm_water(water: Tank, house: House) -> Bool {
  water.layers[19] * 20 * 10 >= house.heater.tank.litres * 4180 * house.water.too_cool_below.units
}

// Whether a day's too cool showers are just those that ran cool in some minute, and these include
// every one whose warm water ran out. The day begins at the entry `midnight`.
pub spec fn is_counted(log: [Entry], midnight: Int, house: House, day: Int, count: Count) -> Bool {
  opaque
  all = house.water.showers
  count.too_cool
      == all.count(shower => shower.days.includes(day) and ran_cool(log, midnight, shower))
    and every shower in all {
      if shower.days.includes(day) and ran_out(log, midnight, shower, house) {
        ran_cool(log, midnight, shower)
      }
    }
}

spec fn ran_cool(log: [Entry], midnight: Int, shower: Draw) -> Bool {
  start = midnight + shower.at.minute
  any at in start..start + shower.minutes { 0 <= at < log.size and not log[at].minute.is_warm }
}

// Whether any of a shower's minutes began with no warm water in the tank.
spec fn ran_out(log: [Entry], midnight: Int, shower: Draw, house: House) -> Bool {
  start = midnight + shower.at.minute
  any at in start..start + shower.minutes {
    0 < at < log.size and not has_warm_water(log[at - 1].tank, house)
  }
}

spec fn Entry.joules_used(self) -> Int {
  @minute.burns.sum(burn => burn.heating.watts * burn.seconds)
}

spec fn Entry.joules_bought(self) -> Int { @minute.burns.sum(burn => burn.joules_bought(@reading)) }

spec fn Entry.bought_for_cycle(self) -> Int {
  @minute.burns.sum(burn => burn.bought_for_cycle(@reading))
}

spec fn Entry.cost(self) -> Int { @minute.burns.sum(burn => burn.cost(@reading, @rates)) }

spec fn Entry.is_for_cycle(self) -> Bool {
  @minute.burns.any(burn => burn.heating.reason is :cycle)
}

// Whether a day's power and cost are those of these minutes.
pub spec fn adds_up(entries: [Entry], usage: Usage) -> Bool {
  opaque
  usage.solar + usage.grid == entries.sum(entry => entry.joules_used())
    and usage.grid == entries.sum(entry => entry.joules_bought())
    and usage.grid_for_cycle == entries.sum(entry => entry.bought_for_cycle())
    and usage.cost == entries.sum(entry => entry.cost())
    and usage.is_cycle_forced == entries.any(entry => entry.is_for_cycle())
}

// Whether a day is rightly called overdue or not. It ends just before the entry `midnight`.
pub spec fn judges_cycle(log: [Entry], midnight: Int, design: Design, is_overdue: Bool) -> Bool {
  opaque
  if not (0 < midnight <= log.size) { return false }
  is_waiting = log[midnight - 1].is_waiting(design)

  // The grace can't hide two days in a row, since the day before had a hold within `every_days`.
  // Only the warm-up's first day has no day before it.
  since = midnight - (design.cycle.every_days + 1) * 1440
  if is_waiting and midnight > 1440 and not has_hold(log[..midnight], design, since) {
    return false
  }

  if is_waiting and has_hold_in_grace(log, midnight, design) { return not is_overdue }
  keeps_cycle(log[..midnight], design, is_overdue)
}

// Whether a day's last minute left a cycle unfinished that had fallen due on that same day.
spec fn Entry.is_waiting(self, design: Design) -> Bool {
  @progress.due_at(design.cycle) == @minute.now - 1439 + design.cycle.start.minute
}

// Whether a full hold ends after this midnight, and within 12 hours of the last `start` before it.
spec fn has_hold_in_grace(log: [Entry], midnight: Int, design: Design) -> Bool {
  due = midnight - 1440 + design.cycle.start.minute
  any end in midnight..due + 720 { ends_hold(log, design, end) }
}

// Whether a day is rightly called overdue or not, given only the log up to its midnight.
spec fn keeps_cycle(log: [Entry], design: Design, is_overdue: Bool) -> Bool {
  rule = design.cycle
  since = log.size - rule.every_days * 1440
  if not is_overdue { return has_hold(log, design, since) }

  // No hold lay within those days, though the element did all that it could from the start time.
  // A hold that begins at their first midnight begins with the entry before them.
  not has_hold(log, design, since - 1 + rule.hold_minutes)
    and is_forced(log, design, log.size - 1440 + rule.start.minute)
}

// Whether a full hold ends at this entry or a later one.
pub spec fn has_hold(log: [Entry], design: Design, from: Int) -> Bool {
  any end in from..log.size { ends_hold(log, design, end) }
}

spec fn ends_hold(log: [Entry], design: Design, end: Int) -> Bool {
  start = end - design.cycle.hold_minutes
  0 <= start
    and end < log.size
    and every at in start..end + 1 { is_cycle_hot(log[at].tank, design) }
}

// Whether each minute from this entry on left the water hot, or ran the bottom element throughout.
pub spec fn is_forced(log: [Entry], design: Design, from: Int) -> Bool {
  every at, entry in log {
    at < from or is_cycle_hot(entry.tank, design) or is_full_burn(entry.minute.burns, design)
  }
}
