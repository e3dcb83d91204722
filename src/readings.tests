import ./testing/parsing { readings_from }
import ./testing/portal { numbered_rows }

test "a reading holds from its time until the next" {
  readings = readings_from(numbered_rows())
  first = readings.first_day
  expect "{time.Date.from_day_number(first)}" == "2026-02-28" and readings.day_count() == 2
  expect readings.at(first, 59) == Reading { solar: 0, house: 10 }
  expect readings.at(first, 60).solar == 1 and readings.at(first + 1, 1439).solar == 47
}

test "the readings repeat before and after their days" {
  readings = readings_from(numbered_rows())
  expect readings.at(readings.first_day - 1, 0).solar == 24
  expect readings.at(readings.end_day(), 0).solar == 0
}
