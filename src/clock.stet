// The times of the readings' rows, as minutes from the start of 1970.
import time { Date }
import ./schedule { ClockTime }

// Reads a time such as 2026-01-31 13:30 or 1/2/2026 9:30.
pub fn parse(text: Str) -> Int? {
  (date, some(time_of_day)) = text.cut(if text.has('T') { 'T' } else { ' ' }) else return none
  clock_time = try (ClockTime.read(time_of_day) else ClockTime.read("0{time_of_day}"))
  clock_time.on((try (Date.parse(date) else parse_day_first(date))).day_number())
}

fn parse_day_first(text: Str) -> Date? {
  (day, some(rest)) = text.cut('/') else return none
  (month, some(year)) = rest.cut('/') else return none
  if day.size > 2 or month.size > 2 or year.size != 4 { return none }
  Date.of(try year.parse_digits(10), try month.parse_digits(10), try day.parse_digits(10))
}
