import ./testing/edits { edited }
import ./testing/literals { date_from }
import ./testing/parsing { problem, readings_from }
import ./testing/portal { numbered_rows, rows_at }

test "a reading holds from its time until the next" {
  readings = readings_from(numbered_rows())
  first = readings.first_day
  expect "{time.Date.from_day_number(first)}" == "2026-02-28" and readings.day_count() == 2
  expect readings.at(first, 59) == Reading { solar: 0, house: 10 }
  expect readings.at(first, 60).solar == 1 and readings.at(first + 1, 1439).solar == 47
}

test "the readings repeat before and after their days" {
  readings = readings_from(numbered_rows())
  expect readings.at(readings.first_day - 1, 0).solar == 24
  expect readings.at(readings.end_day(), 0).solar == 0
}

test "a spreadsheet's way of writing the file reads the same" {
  spaced = edited(edited(numbered_rows(), " ", "T"), ":00,", ":00:00, ")
  text = edited(edited(spaced, "\n", ",note\r\n"), "time,", "Time, ")
  expect readings_from("\u{feff}" + text)
    == Readings { ..readings_from(numbered_rows()), suspect_columns: 1 }
}

test "a repeat or a row out of order is refused" {
  wrong = each("2026-02-28 01:00", "2025-02-28 02:00")
  expect problem(edited(numbered_rows(), "2026-02-28 02:00", wrong))
    == "line 4: the time must be later than the one before"
  expect problem(edited(numbered_rows(), "28 02:00", "28 03:00"))
    .starts_with("line 5: the time must be later")
  expect problem(edited(numbered_rows(), "28 01:00", "28 00:00"))
    .starts_with("line 3: the time must be later")
  expect problem(edited(numbered_rows(), "28 01:00", "28 02:00"))
    .starts_with("line 4: the time must be later")
}

test "an absent row and a blank cell are filled alike" {
  absent = readings_from(edited(numbered_rows(), "2026-02-28 02:00,0.002,0.010\n", ""))
  expect absent.at(absent.first_day, 120) == Reading { solar: 1, house: 10 }
  expect readings_from(edited(numbered_rows(), "0.002,0.010", each(",0.5", "0.5,"))) == absent
}

test "a power that's out of range is refused" {
  wrong = each("-0.5", "4500", "1e300")
  expect problem(edited(numbered_rows(), "0.002", wrong))
    == "line 4: solar_kw must be 0 to 1000 kW on average, or at most 100 W below 0"
}

test "part of a day is left out, even if it has blank rows" {
  expect readings_from(numbered_rows() + "2026-03-02 00:00,0,0\n2026-03-02 23:00,,\n")
    == readings_from(numbered_rows())
  expect readings_from(edited(numbered_rows(), "2026-02-28 00:00,0.000,0.010\n", "")).day_count()
    == 2
  expect readings_from(edited(edited(numbered_rows(), "0.000,", ","), "0.001,", ",")).day_count()
    == 1
}

test "a file with no day in it is refused" {
  expect problem("time,solar_kw,house_kw\n" + each("", "1/1/2026 0:00,0,0", "1/1/2026 0:00,,"))
    == "the readings must cover one or more days, at least from 01:00 to 23:00"
}

test "a mistyped year is refused without making room for its readings" {
  expect problem(rows_at([0, 1, 2]) + "9999-12-31 23:59,0,0.3\n")
    == "over half the readings are missing: 4,193,834,396 of 4,193,834,400"
}

test "the calendar's first and last days can be read, on either clock" {
  (first, second) = each(("0000-01-01", "0000-01-02"), ("9999-12-30", "9999-12-31"))
  text = edited(edited(numbered_rows(), "2026-02-28", first), "2026-03-01", second)
  expect readings_from(text, each(false, true)).day_count() == 2
}

// A day's rows, but for those from `start` until `end`.
fn day_without(date: Str, interval: Int, start: Int, end: Int) -> Text {
  var minutes = List<MinuteOfDay>()
  for minute in 0..1440 by interval {
    if not (start <= minute < end) { minutes.push(minute) }
  }

  rows_at(minutes, date)
}

test "skipping October's hour needs --daylight-saving" {
  interval = each(1, 5, 30, 60)
  expect problem(day_without("2026-10-04", interval, 120, 180))
    == "line {2 + 120 / interval}: the rows skip from 02:00 to 03:00: "
      + "use --daylight-saving if the readings' clock changes"
}

test "no other gap is taken for a change of clocks" {
  (date, start, end) = each(
    ("2026-10-04", 90, 180),
    ("2026-10-04", 120, 210),
    ("2026-10-04", 150, 180),
    ("2026-10-04", 150, 210),
    ("2026-10-04", 60, 120),
    ("2026-10-04", 180, 240),
    ("2026-10-11", 120, 180),
    ("2026-04-05", 120, 180),
  )

  next = date_from(date).plus_days(1) else panic("that's a date")
  whole_day = day_without("{next}", 30, 0, 0).lines()[1..].join("\n")
  expect problem(day_without(date, 30, start, end) + whole_day) == "none"
}

test "repeating April's hour needs --daylight-saving, and it can only come twice" {
  reason = "the time must be later than the one before"
  text = rows_at([60, 120, 120, 120], "2026-04-05")
  expect problem(text) == "line 4: {reason}: use --daylight-saving if the readings' clock changes"
  expect problem(text, has_daylight_saving: true) == "line 5: {reason}"
  expect problem(rows_at([120, 180, 180], "2026-04-05")) == "line 4: {reason}"
}

test "a time in the skipped hour is refused" {
  expect problem(rows_at([60, each(120, 179)], "2026-10-04"), has_daylight_saving: true)
    == "line 3: the time is in the hour that daylight saving skips"
}
