import ./testing/edits { edited }
import ./testing/parsing { problem, readings_from }
import ./testing/portal { numbered_rows, rows_at }

test "a reading holds from its time until the next" {
  readings = readings_from(numbered_rows())
  first = readings.first_day
  expect "{time.Date.from_day_number(first)}" == "2026-02-28" and readings.day_count() == 2
  expect readings.at(first, 59) == Reading { solar: 0, house: 10 }
  expect readings.at(first, 60).solar == 1 and readings.at(first + 1, 1439).solar == 47
}

test "the readings repeat before and after their days" {
  readings = readings_from(numbered_rows())
  expect readings.at(readings.first_day - 1, 0).solar == 24
  expect readings.at(readings.end_day(), 0).solar == 0
}

test "a spreadsheet's way of writing the file reads the same" {
  spaced = edited(edited(numbered_rows(), " ", "T"), ":00,", ":00:00, ")
  text = edited(edited(spaced, "\n", ",note\r\n"), "time,", "Time, ")
  expect readings_from("\u{feff}" + text)
    == Readings { ..readings_from(numbered_rows()), suspect_columns: 1 }
}

test "an absent row and a blank cell are filled alike" {
  absent = readings_from(edited(numbered_rows(), "2026-02-28 02:00,0.002,0.010\n", ""))
  expect absent.at(absent.first_day, 120) == Reading { solar: 1, house: 10 }
  expect readings_from(edited(numbered_rows(), "0.002,0.010", each(",0.5", "0.5,"))) == absent
}

test "a power that's out of range is refused" {
  wrong = each("-0.5", "4500", "1e300")
  expect problem(edited(numbered_rows(), "0.002", wrong))
    == "line 4: solar_kw must be 0 to 1000 kW on average, or at most 100 W below 0"
}

test "part of a day is left out, even if it has blank rows" {
  expect readings_from(numbered_rows() + "2026-03-02 00:00,0,0\n2026-03-02 23:00,,\n")
    == readings_from(numbered_rows())
  expect readings_from(edited(numbered_rows(), "2026-02-28 00:00,0.000,0.010\n", "")).day_count()
    == 2
  expect readings_from(edited(edited(numbered_rows(), "0.000,", ","), "0.001,", ",")).day_count()
    == 1
}

test "a file with no day in it is refused" {
  expect problem("time,solar_kw,house_kw\n" + each("", "1/1/2026 0:00,0,0", "1/1/2026 0:00,,"))
    == "the readings must cover one or more days, at least from 01:00 to 23:00"
}

test "a mistyped year is refused without making room for its readings" {
  expect problem(rows_at([0, 1, 2]) + "9999-12-31 23:59,0,0.3\n")
    == "over half the readings are missing: 4,193,834,396 of 4,193,834,400"
}
