part of history

// Whether a heater's progress is true to a log that began at midnight on the day `start`.
pub spec fn tracks(progress: Progress, log: [Entry], design: Design, start: Int) -> Bool {
  opaque
  rule = design.cycle
  last_midnight = (progress.last_day - start) * 1440
  hot_from = log.size - progress.hold.hot_minutes
  0 <= progress.hold.hot_minutes <= min(rule.hold_minutes, log.size)
    and (every at in hot_from..log.size { is_cycle_hot(log[at].tank, design) })
    // The count began with the log, after a cool minute, or as the last hold ended.
    and (hot_from == 0
      or not is_cycle_hot(log[hot_from - 1].tank, design)
      or hot_from < last_midnight + 1440)
    and last_midnight <= log.size
    and progress.is_spaced(rule)
    and (progress.last_day == start - rule.every_days or has_hold(log, design, last_midnight))
    and not has_hold(log, design, last_midnight + 1439 + rule.hold_minutes)
}

// This and the other lemmas about one more entry keep the proof of a minute small and quick.
pub proof fn tracks_next(
  before: Progress,
  after: Progress,
  log: [Entry],
  entry: Entry,
  design: Design,
  start: Int,
) {
  require tracks(before, log, design, start)
  require after.follows(
    before,
    design.cycle,
    start * 1440 + log.size,
    is_cycle_hot(entry.tank, design),
  )
  claim tracks(after, log + [entry], design, start)
  claim after.last_day >= before.last_day
}

// On a day that needs a hold, the cycle is due from `start` on, so the heater does all it can.
pub proof fn forces_next(
  before: Progress,
  log: [Entry],
  entry: Entry,
  design: Design,
  start: Int,
  today: Int,
) {
  spec rule = design.cycle
  spec from = (today - start) * 1440 + rule.start.minute

  require tracks(before, log, design, start)
  require if before.due_at(rule) <= start * 1440 + log.size {
    is_cycle_hot(entry.tank, design) or is_full_burn(entry.minute.burns, design)
  }

  claim if today >= before.last_day + rule.every_days and is_forced(log, design, from) {
    is_forced(log + [entry], design, from)
  }
}

// Whether the set has just the days before `today` that are overdue, as far as this log can tell.
pub spec fn lists_overdue(
  overdue: Set<Int>,
  log: [Entry],
  design: Design,
  start: Int,
  today: Int,
) -> Bool {
  opaque
  (every day in overdue { day < today }) and every day in start..today {
    judges_cycle(log, (day + 1 - start) * 1440, design, overdue.has(day))
  }
}

// How the progress now bears on yesterday, which is the only day that can still be forgiven.
pub spec fn awaits_cycle(
  progress: Progress,
  overdue: Set<Int>,
  log: [Entry],
  design: Design,
  start: Int,
  today: Int,
) -> Bool {
  opaque
  rule = design.cycle
  midnight = (today - start) * 1440
  if midnight <= 0 { return true }
  if midnight > log.size { return false }
  is_waiting = log[midnight - 1].is_waiting(design)
  is_still_due = progress.due_at(rule) == (today - 1) * 1440 + rule.start.minute
  is_in_grace = log.size < midnight - 720 + rule.start.minute
  (is_waiting or not is_still_due)
    and if overdue.has(today - 1) and is_waiting and is_in_grace {
      is_still_due and today - 1 >= progress.last_day + rule.every_days
    } else {
      true
    }
}

proof fn keeps_verdict(
  log: [Entry],
  entry: Entry,
  midnight: Int,
  design: Design,
  is_overdue: Bool,
) {
  spec is_in_grace = log.size < midnight - 720 + design.cycle.start.minute
  spec is_forgiven = 0 < midnight <= log.size
    and log[midnight - 1].is_waiting(design)
    and is_in_grace
    and ends_hold(log + [entry], design, log.size)

  require judges_cycle(log, midnight, design, is_overdue)

  claim judges_cycle(log + [entry], midnight, design, is_overdue and not is_forgiven)
}

pub proof fn forgives_next(
  before: Progress,
  was_overdue: Set<Int>,
  overdue: Set<Int>,
  log: [Entry],
  entry: Entry,
  design: Design,
  start: Int,
  today: Int,
) {
  spec rule = design.cycle
  spec now = start * 1440 + log.size
  spec due_at = before.due_at(rule)
  spec is_in_time = due_at <= now < entry.progress.due_at(rule) and now < due_at + 720

  require start <= today, 0 <= now - today * 1440 < 1440
  require tracks(before, log, design, start)
  require entry.progress.follows(before, rule, now, is_cycle_hot(entry.tank, design))
  require lists_overdue(was_overdue, log, design, start, today)
  require awaits_cycle(before, was_overdue, log, design, start, today)
  require every day: Int {
    overdue.has(day)
      == (was_overdue.has(day) and not (is_in_time and due_at == day * 1440 + rule.start.minute))
  }

  claim lists_overdue(overdue, log + [entry], design, start, today)
  claim awaits_cycle(entry.progress, overdue, log + [entry], design, start, today)

  prove every day in start..today {
    judges_cycle(log + [entry], (day + 1 - start) * 1440, design, overdue.has(day))
  } by {
    keeps_verdict(log, entry, (day + 1 - start) * 1440, design, was_overdue.has(day))
  }
}

pub proof fn judges_at_midnight(
  progress: Progress,
  was_overdue: Set<Int>,
  overdue: Set<Int>,
  log: [Entry],
  design: Design,
  start: Int,
  today: Int,
) {
  spec is_overdue = today >= progress.last_day + design.cycle.every_days

  require tracks(progress, log, design, start), start <= today
  require log.size == (today + 1 - start) * 1440
  require log[log.size - 1].progress == progress
  require log[log.size - 1].minute.now == today * 1440 + 1439
  require if is_overdue {
    is_forced(log, design, log.size - 1440 + design.cycle.start.minute)
  }

  require lists_overdue(was_overdue, log, design, start, today)
  require every day: Int {
    overdue.has(day) == (was_overdue.has(day) or day == today and is_overdue)
  }

  claim lists_overdue(overdue, log, design, start, today + 1)
  claim awaits_cycle(progress, overdue, log, design, start, today + 1)
}

pub proof fn judges_day(
  overdue: Set<Int>,
  log: [Entry],
  design: Design,
  start: Int,
  today: Int,
  day: Int,
) {
  require lists_overdue(overdue, log, design, start, today), start <= day < today
  claim judges_cycle(log, (day + 1 - start) * 1440, design, overdue.has(day))
}

pub proof fn adds_next(log: [Entry], from: Int, entry: Entry, before: Usage, after: Usage) {
  require 0 <= from <= log.size, adds_up(log[from..], before)
  require after.solar + after.grid == before.solar + before.grid + entry.joules_used()
  require after.grid == before.grid + entry.joules_bought()
  require after.grid_for_cycle == before.grid_for_cycle + entry.bought_for_cycle()
  require after.cost == before.cost + entry.cost()
  require after.is_cycle_forced == (before.is_cycle_forced or entry.is_for_cycle())
  claim adds_up((log + [entry])[from..], after)
}

pub proof fn logs_next(log: [Entry], entry: Entry, house: House, readings: Readings) {
  require is_log_of(log, house, readings), entry.diverts_only_surplus()
  require entry.minute.now == (readings.first_day - warm_up_days) * 1440 + log.size
  require entry.has_own_inputs(house, readings)
  require if log.last() is some(last) { entry.is_judged_by(last.tank, house) }
  claim is_log_of(log + [entry], house, readings)
}

pub proof fn obeys_next(log: [Entry], entry: Entry, design: Design, control: Control) {
  require obeys(log, design, control), entry.obeys(design, control)
  claim obeys(log + [entry], design, control)
}

// Whether the set has just the minutes that ran cool, in a log that began on the day `start`.
pub spec fn lists_cool(cool: Set<Int>, log: [Entry], start: Int) -> Bool {
  every now: Int {
    at = now - start * 1440
    cool.has(now) == (0 <= at < log.size and not log[at].minute.is_warm)
  }
}

proof fn judges_shower(
  log: [Entry],
  cool: Set<Int>,
  house: House,
  readings: Readings,
  day: Int,
  shower: Draw,
) {
  spec start = readings.first_day - warm_up_days
  spec midnight = (day - start) * 1440
  spec first = day * 1440 + shower.at.minute

  require is_log_of(log, house, readings), lists_cool(cool, log, start)
  require house.water.showers.has(shower), not is_away(house, readings, day)

  claim ran_cool(log, midnight, shower) == shower.overlaps(day, cool)
  claim if shower.days.includes(day) and ran_out(log, midnight, shower, house) {
    ran_cool(log, midnight, shower)
  }

  prove every entry in log {
    if shower.days.includes(day) and first <= entry.minute.now < first + shower.minutes {
      entry.minute.millilitres > 0
    }
  } by {
    // A minute with no flow is called warm, so this rests on the shower drawing water throughout.
    showers.is_wanted(
      house.water.showers + house.water.other_uses,
      shower,
      day,
      entry.minute.now - day * 1440,
    )
  }
}

pub proof fn counts_showers(
  log: [Entry],
  cool: Set<Int>,
  house: House,
  readings: Readings,
  day: Int,
  count: Count,
) {
  spec start = readings.first_day - warm_up_days
  spec midnight = (day - start) * 1440

  require is_log_of(log, house, readings), lists_cool(cool, log, start)
  require not is_away(house, readings, day)
  require count.too_cool
    == house.water.showers.count(shower => shower.days.includes(day) and shower.overlaps(day, cool))

  claim is_counted(log, midnight, house, day, count)

  prove every shower in house.water.showers {
    is_cool = ran_cool(log, midnight, shower)
    is_cool == shower.overlaps(day, cool)
      and (is_cool or not shower.days.includes(day) or not ran_out(log, midnight, shower, house))
  } by {
    judges_shower(log, cool, house, readings, day, shower)
  }
}
