// Two days of hourly readings, whose solar output in watts is the row's index.
fn two_days() -> Text {
  var text = "time,solar_kw,house_kw\n"
  for index in 0..48 {
    date = if index < 24 { "2026-02-28" } else { "2026-03-01" }
    text.add("{date} {(index % 24).zero_pad(2)}:00,0.{index.zero_pad(3)},0.01\n")
  }

  text
}

fn problem(text: Str) -> Text {
  _ = parse(text) catch e { return "{e}" }
  "none"
}

test "a reading holds from its time until the next" {
  readings = parse(two_days())
  first = readings.first_day
  expect "{time.Date.from_day_number(first)}" == "2026-02-28" and readings.day_count() == 2
  expect readings.at(first, 59) == Reading { solar: 0, house: 10 }
  expect readings.at(first, 60).solar == 1 and readings.at(first + 1, 1439).solar == 47
}

test "the readings repeat before and after their days" {
  readings = parse(two_days())
  expect readings.at(readings.first_day - 1, 0).solar == 24
  expect readings.at(readings.end_day(), 0).solar == 0
}

test "a spreadsheet's way of writing the file reads the same" {
  text = two_days().replace(" ", "T").replace(":00,", ":00:00, ").replace("\n", ",note\r\n")
  expect parse("\u{feff}" + text.replace("time,", "Time, ")) == parse(two_days())
}

test "a repeat or a row out of order is refused" {
  wrong = each("2026-02-28 01:00", "2025-02-28 02:00")
  expect problem(two_days().replace("2026-02-28 02:00", wrong))
    == "line 4: the time must be later than the one before"
  expect problem(two_days().replace("28 02:00", "28 03:00"))
    .starts_with("line 5: the time must be later")
  expect problem(two_days().replace("28 01:00", "28 00:00"))
    .starts_with("line 3: the time must be later")
  expect problem(two_days().replace("28 01:00", "28 02:00"))
    .starts_with("line 4: the time must be later")
}

test "a gap is refused" {
  expect problem(two_days().replace("2026-02-28 02:00,0.002,0.01\n", ""))
    == "line 4: the readings must have no gaps"
}

test "a power that's out of range is refused" {
  wrong = each("-0.5", "4500", "1e300")
  expect problem(two_days().replace("0.002", wrong))
    == "line 4: solar_kw must be 0 to 1000 kW on average, or at most 100 W below 0"
}

test "part of a day is refused" {
  expect problem(two_days().replace("2026-02-28 00:00,0.000,0.01\n", ""))
    == "line 2: the readings must start at 00:00"
  expect problem(two_days() + "2026-03-02 00:00,0,0\n")
    == "line 50: the readings must cover one or more whole days"
  expect problem("time,solar_kw,house_kw\n")
    == "line 1: the readings must cover one or more whole days"
}

// Rows at these minutes of one day.
fn rows_at(minutes: [MinuteOfDay]) -> Text {
  rows = minutes.map(minute => "2026-02-28 {schedule.ClockTime { minute }},0,0\n")
  "time,solar_kw,house_kw\n" + rows.join("")
}

test "the interval is the commonest step, and the shortest in a tie" {
  (minutes, interval): (List<MinuteOfDay>, Int) = each(
    ([0, 60, 90, 120], 30),
    ([0, 5, 35, 65], 30),
    ([0, 30, 60, 75, 90], 15),
    ([0, 15, 30, 60, 90], 15),
  )

  expect clock.read_timeline(open(rows_at(minutes)), 0).interval == interval
}

test "a row that's between intervals is refused" {
  reason = "the time must be a whole number of 60-minute intervals from midnight"
  expect problem(two_days().replace("28 01:00", "28 00:07")) == "line 3: {reason}"
  expect problem(two_days().replace(":00,", ":30,")) == "line 2: {reason}"
}

test "an odd interval or time is refused" {
  step = each(7, 45, 120)
  expect problem(rows_at([0, step, 2 * step, 2 * step + 1])).starts_with("line 3: the interval")
  expect problem(two_days() + ",,\n").starts_with("line 50: the time must look")
  expect problem(two_days().replace("02-28 01", "02-30 01"))
    .starts_with("line 3: the time must look")
}
