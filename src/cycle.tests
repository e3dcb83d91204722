const rule = Rule { degrees: 60, hold_minutes: 32, every_days: 7, start: ClockTime { minute: 840 } }

fn Progress.stay_hot(edit self, from: Int, minutes: Int) {
  for now in from..from + minutes { @record(rule, now, true, Causes {}, bottom_hours: []) }
}

test "the first cycle is due on the first day, and stays due" {
  progress = Progress.new(rule, 100)
  expect not progress.is_due(rule, rule.start.on(100) - 1)
  expect progress.is_due(rule, rule.start.on(100)) and progress.is_due(rule, 5000 * 1440)
  expect progress.is_overdue(rule, 100)
}

test "a full hold puts the next cycle a week later, even if it wasn't due" {
  var progress = Progress.new(rule, 100)
  progress.stay_hot(98 * 1440, 33)
  expect not progress.is_due(rule, rule.start.on(105) - 1)
  expect progress.is_due(rule, rule.start.on(105))
  expect not progress.is_overdue(rule, 104) and progress.is_overdue(rule, 105)
}

test "a hold that's broken starts again" {
  var progress = Progress.new(rule, 100)
  start = rule.start.on(100)
  progress.stay_hot(start, 32)
  progress.record(rule, start + 32, false, Causes {}, bottom_hours: [])
  progress.stay_hot(start + 33, 32)
  expect progress.is_due(rule, start + 65)
  progress.stay_hot(start + 65, 1)
  expect not progress.is_due(rule, start + 66)
}

test "water that never cools is never overdue, even for a 24-hour hold that's required daily" {
  daily = Rule { ..rule, hold_minutes: 1440, every_days: 1 }
  var progress = Progress.new(daily, 0)
  for now in 1439..5 * 1440 {
    progress.record(daily, now, true, Causes {}, bottom_hours: [])
    if now > 1440 and now % 1440 == 1439 { expect not progress.is_overdue(daily, now / 1440) }
  }
}

test "a cycle that falls due at 22:00 is in time if its hold ends by 10:00" {
  evening = Rule { ..rule, start: ClockTime { minute: 22 * 60 } }
  (ends_at, is_in_time) = each((23 * 60, true), (34 * 60, true), (34 * 60 + 1, false))

  // The water stays hot for several more holds, none of which is the cycle that was due.
  var progress = Progress.new(evening, 0), in_time = List<Int>()
  for now in ends_at - 33..ends_at + 100 {
    before = progress
    progress.record(evening, now, true, Causes {}, bottom_hours: [])
    if progress.has_ended_in_time(before, evening, now) { in_time.push(now + 1) }
  }

  expect in_time == if is_in_time { [ends_at] } else { [] }
}
