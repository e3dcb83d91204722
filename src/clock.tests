import server/scenarios { CommandResult }
import ./schedule { MinuteOfDay }
import ./testing/commands { refusal, run_on }
import ./testing/edits { edited }
import ./testing/houses { plain_house }
import ./testing/literals { date_from }
import ./testing/moments { daylight_clock, moment, times }
import ./testing/parsing { problem, readings_from }
import ./testing/portal { numbered_rows, on_daylight_clock, rows_at }

test "every way of writing a time reads the same" (date: Date, at: ClockTime) {
  year = date.year.zero_pad(4)
  dates: List<Text> = [
    "{date}",
    "{date.day}/{date.month}/{year}",
    "{date.day.zero_pad(2)}/{date.month.zero_pad(2)}/{year}",
  ]

  short = "{at.minute / 60}:{(at.minute % 60).zero_pad(2)}"
  for day in dates {
    for text in ["{day} {at}", "{day} {short}", "{day}T{short}:00"] {
      expect parse(text) == date.day_number() * 1440 + at.minute
    }
  }
}

test "a date that's month first, short or impossible isn't read" {
  date = each("1/31/2026", "1/2/26", "29/2/2026", "001/2/2026", "+1/2/2026", "2026/2/1", "2026-2-1")
  expect parse("{date} 09:30") is none
}

test "only the hour may have one digit" {
  expect parse("1/2/2026 {each("9:3", ":30", "009:30", "24:00", "9:30:01", "9:30 PM", "")}") is none
}

test "a time that's blank or impossible is refused" {
  expect problem(numbered_rows() + ",,\n").starts_with("line 50: the time must look")
  expect problem(edited(numbered_rows(), "02-28 01", "02-30 01"))
    .starts_with("line 3: the time must look")
}

fn parsed_time(text: Str) -> Int { parse(text) else panic("that's a time") }

// October 2023 and April 2029 begin on a Sunday, and October 2029 and April 2024 on a Monday.
test "a clock with daylight saving is turned back into standard time all year" {
  year = each(1, 1969, 2023, 2024, 2026, 2029, 9998)
  step = each(1, 60)
  start = parsed_time("1/1/{year.zero_pad(4)} 0:00")
  for now in start..start + 366 * 1440 by step {
    expect standard_time(daylight_clock(now), now - step) == now
  }
}

test "a time in the repeated hour is daylight time if that's after the row before" {
  shown = parsed_time("5/4/2026 2:30")
  expect standard_time(shown, none) == parsed_time("5/4/2026 1:30")
  expect standard_time(shown, parsed_time("5/4/2026 1:29")) == parsed_time("5/4/2026 1:30")
  expect standard_time(shown, parsed_time("5/4/2026 1:30")) == shown
}

test "a repeat or a row out of order is refused" {
  wrong = each("2026-02-28 01:00", "2025-02-28 02:00")
  expect problem(edited(numbered_rows(), "2026-02-28 02:00", wrong))
    == "line 4: the time must be later than the one before"
  expect problem(edited(numbered_rows(), "28 02:00", "28 03:00"))
    .starts_with("line 5: the time must be later")
  expect problem(edited(numbered_rows(), "28 01:00", "28 00:00"))
    .starts_with("line 3: the time must be later")
  expect problem(edited(numbered_rows(), "28 01:00", "28 02:00"))
    .starts_with("line 4: the time must be later")
}

test "the calendar's first and last days can be read, on either clock" {
  (first, second) = each(("0000-01-01", "0000-01-02"), ("9999-12-30", "9999-12-31"))
  text = edited(edited(numbered_rows(), "2026-02-28", first), "2026-03-01", second)
  expect readings_from(text, each(false, true)).day_count() == 2
}

// A day's rows, but for those from `start` until `end`.
fn day_without(date: Str, interval: Int, start: Int, end: Int) -> Text {
  var minutes = List<MinuteOfDay>()
  for minute in 0..1440 by interval {
    if not (start <= minute < end) { minutes.push(minute) }
  }

  rows_at(minutes, date)
}

test "skipping October's hour needs --daylight-saving" {
  interval = each(1, 5, 30, 60)
  expect problem(day_without("2026-10-04", interval, 120, 180))
    == "line {2 + 120 / interval}: the rows skip from 02:00 to 03:00: "
      + "use --daylight-saving if the readings' clock changes"
}

test "no gap but October's lost hour is taken for a change of clocks" {
  (date, start, end) = each(
    ("2026-10-04", 90, 180),
    ("2026-10-04", 120, 210),
    ("2026-10-04", 150, 180),
    ("2026-10-04", 150, 210),
    ("2026-10-04", 60, 120),
    ("2026-10-04", 180, 240),
    ("2026-10-11", 120, 180),
    ("2026-04-05", 120, 180),
  )

  next = date_from(date).plus_days(1) else panic("that's a date")
  whole_day = day_without("{next}", 30, 0, 0).lines()[1..].join("\n")
  expect problem(day_without(date, 30, start, end) + whole_day) == "none"
}

test "repeating April's hour needs --daylight-saving, and it can only come twice" {
  reason = "the time must be later than the one before"
  text = rows_at([60, 120, 120, 120], "2026-04-05")
  expect problem(text) == "line 4: {reason}: use --daylight-saving if the readings' clock changes"
  expect problem(text, has_daylight_saving: true) == "line 5: {reason}"
  expect problem(rows_at([120, 180, 180], "2026-04-05")) == "line 4: {reason}"
}

test "a time in the skipped hour is refused" {
  expect problem(rows_at([60, each(120, 179)], "2026-10-04"), has_daylight_saving: true)
    == "line 3: the time is in the hour that daylight saving skips"
}

test "--daylight-saving reads April's repeated hour, and fills nothing" with scenarios {
  text = on_daylight_clock(times(moment(4, 3, 23), moment(4, 7)))
  stdout = """
    Hot water from 2026-04-04 to 2026-04-06 (3 days)

                          Timer  Diverter
    Cost                  $3.61     $1.06
    Comfortable showers       6         6
    Too cool showers          0         0
    Solar used (kWh)       11.7      21.3
    Grid used (kWh)        10.1       0.0
      by forced cycles      0.0       0.0
    Days using the grid       3         0
    Days forcing a cycle      0         0
    Heat to taps (kWh)     17.2      17.2
    Heat lost (kWh)         4.6       4.0

    A payback needs at least 7 days of readings.

    """

  expect run_on(plain_house(), text, "--daylight-saving") == CommandResult { stdout }
}

test "October's lost hour is read with --daylight-saving, and refused without" with scenarios {
  text = on_daylight_clock(times(moment(10, 3), moment(10, 5, 23)))
  stdout = """
    Hot water from 2026-10-03 to 2026-10-05 (3 days)
    Note: filled in 2 of 144 readings.

                          Timer  Diverter
    Cost                  $3.47     $1.08
    Comfortable showers       6         6
    Too cool showers          0         0
    Solar used (kWh)       12.3      21.6
    Grid used (kWh)         9.5       0.0
      by forced cycles      0.0       0.0
    Days using the grid       3         0
    Days forcing a cycle      0         0
    Heat to taps (kWh)     17.2      17.2
    Heat lost (kWh)         4.6       4.4

    A payback needs at least 7 days of readings.

    """

  expect run_on(plain_house(), text, "--daylight-saving") == CommandResult { stdout }
  message = "power.csv: line 54: the rows skip from 02:00 to 03:00: "
    + "use --daylight-saving if the readings' clock changes"
  expect run_on(plain_house(), text) == refusal(message)
}
