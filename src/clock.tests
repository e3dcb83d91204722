import ./testing/edits { edited }
import ./testing/moments { daylight_clock }
import ./testing/parsing { problem }
import ./testing/portal { numbered_rows }

test "every way of writing a time reads the same" (date: Date, at: ClockTime) {
  year = date.year.zero_pad(4)
  dates: List<Text> = [
    "{date}",
    "{date.day}/{date.month}/{year}",
    "{date.day.zero_pad(2)}/{date.month.zero_pad(2)}/{year}",
  ]

  short = "{at.minute / 60}:{(at.minute % 60).zero_pad(2)}"
  for day in dates {
    for text in ["{day} {at}", "{day} {short}", "{day}T{short}:00"] {
      expect parse(text) == date.day_number() * 1440 + at.minute
    }
  }
}

test "a date that's month first, short or impossible isn't read" {
  date = each("1/31/2026", "1/2/26", "29/2/2026", "001/2/2026", "+1/2/2026", "2026/2/1", "2026-2-1")
  expect parse("{date} 09:30") is none
}

test "only the hour may have one digit" {
  expect parse("1/2/2026 {each("9:3", ":30", "009:30", "24:00", "9:30:01", "9:30 PM", "")}") is none
}

test "a time that's blank or impossible is refused" {
  expect problem(numbered_rows() + ",,\n").starts_with("line 50: the time must look")
  expect problem(edited(numbered_rows(), "02-28 01", "02-30 01"))
    .starts_with("line 3: the time must look")
}

fn parsed_time(text: Str) -> Int { parse(text) else panic("that's a time") }

// October 2023 and April 2029 begin on a Sunday, and October 2029 and April 2024 on a Monday.
test "a clock with daylight saving is turned back into standard time all year" {
  year = each(1, 1969, 2023, 2024, 2026, 2029, 9998)
  step = each(1, 60)
  start = parsed_time("1/1/{year.zero_pad(4)} 0:00")
  for now in start..start + 366 * 1440 by step {
    expect standard_time(daylight_clock(now), now - step) == now
  }
}

test "a time in the repeated hour is daylight time if that's after the row before" {
  shown = parsed_time("5/4/2026 2:30")
  expect standard_time(shown, none) == parsed_time("5/4/2026 1:30")
  expect standard_time(shown, parsed_time("5/4/2026 1:29")) == parsed_time("5/4/2026 1:30")
  expect standard_time(shown, parsed_time("5/4/2026 1:30")) == shown
}
