// The times of the readings' rows, as minutes from the start of 1970, and daylight saving.
import csv
import time { Date }
import ./bad_line { BadLine }
import ./power { Interval }
import ./schedule { ClockTime }

// Clocks change on the first Sundays of these months.
const april = 4
const october = 10

const option_advice = "use --daylight-saving if the readings' clock changes"

// This many equal steps in a row are a new interval, and not a run of gaps.
const steps_in_change = 12

// The standard time of each row, in order, and the minutes that each reading lasts.
pub data Timeline { times: List<Int>, interval: Interval, has_daylight_saving: Bool }

// How often rows are some number of minutes apart, and the line where they first are.
data Step {
  minutes: Int,
  line: Int,
  count: Int = 0,
  steady_line: Int? = none,  // Where `steps_in_change` of them in a row first end.
}

pub fn read_timeline(
  take reader: csv.Reader,
  column: Int,
  has_daylight_saving: Bool,
  has_energy: Bool,
) -> Timeline {
  var times = List<Int>(), steps = Map<Int, Step>()
  var last_minutes = 0, equal_steps = 0
  while reader.next() {
    line = reader.line
    shown = parse(reader.row[column].trim()) else fail BadLine {
      line,
      reason: "the time must look like 2026-01-31 13:30 or 31/1/2026 13:30",
    }

    now = if has_daylight_saving {
      standard_time(shown, times.last())
        else fail BadLine { line, reason: "the time is in the hour that daylight saving skips" }
    } else {
      shown
    }

    if times.last() is some(before) {
      minutes = now - before
      if minutes <= 0 {
        fail BadLine { line, reason: out_of_order(shown, has_daylight_saving) }
      }

      equal_steps = if minutes == last_minutes { equal_steps + 1 } else { 1 }
      last_minutes = minutes
      edit step = steps.get_or_insert(minutes, Step { minutes, line })
      step.count += 1
      if equal_steps == steps_in_change and step.steady_line is none { step.steady_line = line }
    }

    times.push(now)
  }

  interval = interval_of(steps.values())
  if has_energy { refuse_change(steps.values(), interval) }
  Timeline { times, interval, has_daylight_saving }
}

fn out_of_order(shown: Int, has_daylight_saving: Bool) -> Text {
  reason = "the time must be later than the one before"
  if has_daylight_saving or not is_changing(shown, april) { return reason }
  "{reason}: {option_advice}"
}

fn interval_of(steps: [Step]) -> Interval {
  // Fewer than two rows can't cover a day at any interval, and are refused for that later.
  commonest = steps.min_by(step => (-step.count, step.minutes)) else return 60
  if 60 % commonest.minutes == 0 { return commonest.minutes }
  fail BadLine {
    line: commonest.line,
    reason: "the interval between readings must divide an hour evenly, as 5 or 30 minutes does",
  }
}

// A row's energy is spread over one interval, so one that covers more would give too much power.
fn refuse_change(steps: [Step], interval: Interval) {
  changes = steps
    .filter(step => step.minutes > interval)
    .filter_map(step => (try step.steady_line, step.minutes))
  (line, minutes) = changes.min() else return
  fail BadLine {
    line,
    reason: "the interval changes from {interval} to {minutes} minutes: "
      + "give energy at one interval throughout, or give power in W or kW",
  }
}

// Says why the row at this index doesn't fit the interval, if it doesn't.
pub fn Timeline.problem(self, index: Int) -> Text? {
  now = @times[index]
  if schedule.minute_of(now) % @interval != 0 {
    return "the time must be a whole number of {@interval}-minute intervals from midnight"
  }

  follows_lost_hour = index > 0 and now - @times[index - 1] == @interval + 60 and now % 60 == 0
  if follows_lost_hour and not @has_daylight_saving and is_changing(now - 60, october) {
    return "the rows skip from 02:00 to 03:00: {option_advice}"
  }

  none
}

// The standard time at which a clock with daylight saving shows this, or none if it never does.
// `before` is the standard time of the row before.
fn standard_time(shown: Int, before: Int?) -> Int? {
  if is_changing(shown, october) { return none }
  if is_changing(shown, april) {
    return if before is some(earlier) and shown - 60 <= earlier { shown } else { shown - 60 }
  }

  year = year_of(shown)
  if change_time(year, april) < shown < change_time(year, october) { shown } else { shown - 60 }
}

// Whether this is from 02:00 to 02:59 on the month's first Sunday.
fn is_changing(shown: Int, month: time.Month) -> Bool {
  0 <= shown - change_time(year_of(shown), month) < 60
}

// 02:00 on the month's first Sunday.
fn change_time(year: time.Year, month: time.Month) -> Int {
  first = Date { year, month, day: 1 }
  ClockTime { minute: 2 * 60 }.on(first.day_number() + 7 - first.weekday())
}

fn year_of(shown: Int) -> time.Year { Date.from_day_number(schedule.day_of(shown)).year }

// Reads a time such as 2026-01-31 13:30 or 1/2/2026 9:30.
fn parse(text: Str) -> Int? {
  (date, some(time_of_day)) = text.cut(if text.has('T') { 'T' } else { ' ' }) else return none
  clock_time = try (ClockTime.read(time_of_day) else ClockTime.read("0{time_of_day}"))
  clock_time.on((try (Date.parse(date) else parse_day_first(date))).day_number())
}

fn parse_day_first(text: Str) -> Date? {
  (day, some(rest)) = text.cut('/') else return none
  (month, some(year)) = rest.cut('/') else return none
  if day.size > 2 or month.size > 2 or year.size != 4 { return none }
  Date.of(try year.parse_digits(10), try month.parse_digits(10), try day.parse_digits(10))
}
