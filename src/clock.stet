// The times of the readings' rows, as minutes from the start of 1970, and daylight saving.
import time { Date }
import ./bad_line { BadLine }
import ./power { Interval }
import ./schedule { ClockTime }

// Clocks change on the first Sundays of these months.
const april = 4
const october = 10

const option_advice = "use --daylight-saving if the readings' clock changes"

// Reads a row's time, as standard time. `before` is the standard time of the row before.
pub fn read(cell: Str, line: Int, before: Int?, has_daylight_saving: Bool) -> Int {
  shown = parse(cell.trim()) else fail BadLine {
    line,
    reason: "the time must look like 2026-01-31 13:30 or 31/1/2026 13:30",
  }

  now = if has_daylight_saving {
    standard_time(shown, before)
      else fail BadLine { line, reason: "the time is in the hour that daylight saving skips" }
  } else {
    shown
  }

  if before is some(earlier) and now <= earlier {
    fail BadLine { line, reason: out_of_order(shown, has_daylight_saving) }
  }

  now
}

fn out_of_order(shown: Int, has_daylight_saving: Bool) -> Text {
  reason = "the time must be later than the one before"
  if has_daylight_saving or not is_changing(shown, april) { return reason }
  "{reason}: {option_advice}"
}

// A clock that skips just October's lost hour has daylight saving, whatever the user said.
pub fn refuse_lost_hour(before: Int, now: Int, interval: Interval, line: Int) {
  if now - before == interval + 60 and now % 60 == 0 and is_changing(now - 60, october) {
    fail BadLine { line, reason: "the rows skip from 02:00 to 03:00: {option_advice}" }
  }
}

// The standard time at which a clock with daylight saving shows this, or none if it never does.
// `before` is the standard time of the row before.
fn standard_time(shown: Int, before: Int?) -> Int? {
  if is_changing(shown, october) { return none }
  if is_changing(shown, april) {
    return if before is some(earlier) and shown - 60 <= earlier { shown } else { shown - 60 }
  }

  year = year_of(shown)
  if change_time(year, april) < shown < change_time(year, october) { shown } else { shown - 60 }
}

// Whether this is from 02:00 to 02:59 on the month's first Sunday.
fn is_changing(shown: Int, month: time.Month) -> Bool {
  0 <= shown - change_time(year_of(shown), month) < 60
}

// 02:00 on the month's first Sunday.
fn change_time(year: time.Year, month: time.Month) -> Int {
  first = Date { year, month, day: 1 }
  ClockTime { minute: 2 * 60 }.on(first.day_number() + 7 - first.weekday())
}

fn year_of(shown: Int) -> time.Year { Date.from_day_number(schedule.day_of(shown)).year }

// Reads a time such as 2026-01-31 13:30 or 1/2/2026 9:30.
fn parse(text: Str) -> Int? {
  (date, some(time_of_day)) = text.cut(if text.has('T') { 'T' } else { ' ' }) else return none
  clock_time = try (ClockTime.read(time_of_day) else ClockTime.read("0{time_of_day}"))
  clock_time.on((try (Date.parse(date) else parse_day_first(date))).day_number())
}

fn parse_day_first(text: Str) -> Date? {
  (day, some(rest)) = text.cut('/') else return none
  (month, some(year)) = rest.cut('/') else return none
  if day.size > 2 or month.size > 2 or year.size != 4 { return none }
  Date.of(try year.parse_digits(10), try month.parse_digits(10), try day.parse_digits(10))
}
