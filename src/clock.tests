test "every way of writing a time reads the same" (date: Date, at: ClockTime) {
  year = date.year.zero_pad(4)
  dates: List<Text> = [
    "{date}",
    "{date.day}/{date.month}/{year}",
    "{date.day.zero_pad(2)}/{date.month.zero_pad(2)}/{year}",
  ]

  short = "{at.minute / 60}:{(at.minute % 60).zero_pad(2)}"
  for day in dates {
    for text in ["{day} {at}", "{day} {short}", "{day}T{short}:00"] {
      expect parse(text) == date.day_number() * 1440 + at.minute
    }
  }
}

test "a date that's month first, short or impossible isn't read" {
  date = each("1/31/2026", "1/2/26", "29/2/2026", "001/2/2026", "+1/2/2026", "2026/2/1", "2026-2-1")
  expect parse("{date} 09:30") is none
}

test "only the hour may have one digit" {
  expect parse("1/2/2026 {each("9:3", ":30", "009:30", "24:00", "9:30:01", "9:30 PM", "")}") is none
}
