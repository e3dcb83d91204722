// The solar output and household demand, from a CSV file that covers whole days at an even
// interval.
import csv
import time
import ./clock
import ./schedule { MinuteOfDay, minutes_per_day }

pub type Watts = Int where 0 <= it <= 1_000_000

// The average power over one interval. The house's demand leaves out the water heater.
pub data Reading { solar: Watts, house: Watts }

// The solar power that the house isn't using.
pub fn Reading.surplus(self) -> Watts { max(@solar - @house, 0) }

type Interval = Int where 1 <= it <= 60

pub type Readings {
  pub readonly first_day: time.DayNumber,
  pub readonly interval_minutes: Interval,
  rows: List<Reading>,
}

pub data Invalid { line: Int, reason: Text }

Invalid is Shown {
  fn text(self) -> Text { "line {@line}: {@reason}" }
}

data Row { time: Text, solar_kw: F64, house_kw: F64 }
Row is csv.Csv

pub fn parse(text: Str) -> Readings {
  var reader = csv.named_reader(text, ','), rows = List<Reading>(), start = 0, interval = 0
  reader.rename_columns(name => name.trim().lower_ascii())
  var line = 1
  while reader.next() {
    line = reader.line
    row = reader.decode<Row>(csv.RecordOptions { trim_cells: true })
    now = clock.parse(row.time) else fail Invalid {
      line,
      reason: "the time must look like 2026-01-31 13:30 or 31/1/2026 13:30",
    }

    if rows.size == 0 { start = now }
    if rows.size == 1 { interval = now - start }
    if timing_problem(now, rows.size, start, interval) is some(reason) {
      fail Invalid { line, reason }
    }

    rows.push(Reading {
      solar: watts(row.solar_kw) else fail Invalid { line, reason: "solar_kw must be 0 to 1000" },
      house: watts(row.house_kw) else fail Invalid { line, reason: "house_kw must be 0 to 1000" },
    })
  }

  if rows.size < 2 or rows.size * interval % minutes_per_day != 0 {
    fail Invalid { line, reason: "the readings must cover one or more whole days" }
  }

  Readings { first_day: schedule.day_of(start), interval_minutes: interval, rows }
}

// Says why the row at this index can't have this time, if it can't.
fn timing_problem(now: Int, index: Int, start: Int, interval: Int) -> Text? {
  if index == 0 {
    return if schedule.minute_of(now) == 0 { none } else { "the readings must start at 00:00" }
  }

  if not (1 <= interval <= 60 and 60 % interval == 0) {
    return "the interval between readings must divide an hour evenly, as 5 or 30 minutes does"
  }

  if now == start + index * interval { return none }
  "the time must be {interval.with_noun("minute", "minutes")} after the one before, "
    + "with no gaps, repeats or daylight saving"
}

fn watts(kilowatts: F64) -> Watts? { Watts.of(try (kilowatts * 1000.0).round().to_int()) }

pub fn Readings.day_count(self) -> Int { @rows.size * @interval_minutes / minutes_per_day }

// The day after the last.
pub fn Readings.end_day(self) -> Int { @first_day + @day_count() }

// Outside the days that they cover, the readings repeat. This returns the day that stands in.
pub fn Readings.recorded_day(self, day: Int) -> time.DayNumber {
  @first_day + (day - @first_day).floor_mod(@day_count())
}

pub fn Readings.at(self, day: Int, minute: MinuteOfDay) -> Reading {
  // Each row holds from its own time until the next row's.
  spec elapsed = (day - @first_day) * 1440 + minute
  claim if @first_day <= day < @end_day() {
    every index, row in @rows {
      if 0 <= elapsed - index * @interval_minutes < @interval_minutes { result == row }
    }
  }

  @rows[((@recorded_day(day) - @first_day) * minutes_per_day + minute) / @interval_minutes]
}
