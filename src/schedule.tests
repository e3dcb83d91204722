import ./testing/literals { hours_from }

fn minutes_in(text: Str) -> Int {
  var count = 0
  for minute in 0..minutes_per_day {
    if hours_from(text).includes(minute) { count += 1 }
  }

  count
}

test minutes_in {
  "10:00-15:00" => 300
  "22:00-07:00" => 540
  "22:00-00:00" => 120
  "22:00-24:00" => 120
  "00:00-24:00" => 1440
}

test "hours include their start and not their end" {
  night = hours_from("22:00-07:00")
  expect night.includes(22 * 60) and not night.includes(22 * 60 - 1)
  expect night.includes(7 * 60 - 1) and not night.includes(7 * 60)
}

test "hours that are malformed, or could mean all day or never, are refused" {
  text = each("", "10:00", "10-15", "10:00-10:00", "00:00-00:00", "24:00-07:00", "10:00:30-11:00")
  expect Hours.read(text) is none
}

test "hours read back as they're printed" (span: Hours) { expect Hours.read("{span}") == span }

test "days agree with the calendar" (date: time.Date) {
  expect Days.every_day.includes(date.day_number())
  expect Days.weekdays.includes(date.day_number()) == (date.weekday() <= 5)
  expect Days.weekends.includes(date.day_number()) == (date.weekday() >= 6)
  expect Days.monday.includes(date.day_number()) == (date.weekday() == 1)
}
