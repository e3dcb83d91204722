// The times of the readings' rows, as minutes from the start of 1970.
import csv
import time { Date }
import ./readings { Interval, Invalid }
import ./schedule { ClockTime }

// The time of each row, in order, and the minutes that each reading lasts.
pub data Timeline { times: List<Int>, interval: Interval }

// How often rows are some number of minutes apart, and the line where they first are.
data Step { minutes: Int, line: Int, count: Int = 0 }

pub fn read_timeline(take reader: csv.Reader, column: Int) -> Timeline {
  var times = List<Int>(), steps = Map<Int, Step>()
  while reader.next() {
    line = reader.line
    now = parse(reader.row[column].trim()) else fail Invalid {
      line,
      reason: "the time must look like 2026-01-31 13:30 or 31/1/2026 13:30",
    }

    if times.last() is some(before) {
      minutes = now - before
      if minutes <= 0 {
        fail Invalid { line, reason: "the time must be later than the one before" }
      }

      steps.get_or_insert(minutes, Step { minutes, line }).count += 1
    }

    times.push(now)
  }

  Timeline { times, interval: interval_of(steps.values()) }
}

fn interval_of(steps: [Step]) -> Interval {
  // Fewer than two rows can't cover a day at any interval, and are refused for that later.
  commonest = steps.min_by(step => (-step.count, step.minutes)) else return 60
  if 60 % commonest.minutes == 0 { return commonest.minutes }
  fail Invalid {
    line: commonest.line,
    reason: "the interval between readings must divide an hour evenly, as 5 or 30 minutes does",
  }
}

// Says why the row at this index doesn't fit the interval, if it doesn't.
pub fn Timeline.problem(self, index: Int) -> Text? {
  if schedule.minute_of(@times[index]) % @interval != 0 {
    return "the time must be a whole number of {@interval}-minute intervals from midnight"
  }

  none
}

// Reads a time such as 2026-01-31 13:30 or 1/2/2026 9:30.
fn parse(text: Str) -> Int? {
  (date, some(time_of_day)) = text.cut(if text.has('T') { 'T' } else { ' ' }) else return none
  clock_time = try (ClockTime.read(time_of_day) else ClockTime.read("0{time_of_day}"))
  clock_time.on((try (Date.parse(date) else parse_day_first(date))).day_number())
}

fn parse_day_first(text: Str) -> Date? {
  (day, some(rest)) = text.cut('/') else return none
  (month, some(year)) = rest.cut('/') else return none
  if day.size > 2 or month.size > 2 or year.size != 4 { return none }
  Date.of(try year.parse_digits(10), try month.parse_digits(10), try day.parse_digits(10))
}
