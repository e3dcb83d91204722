// The solar output and household demand, from a CSV file that covers whole days at an even
// interval.
import csv
import time
import ./clock
import ./columns { Columns }
import ./schedule { MinuteOfDay, minutes_per_day }

pub type Watts = Int where 0 <= it <= 1_000_000

// The average power over one interval. The house's demand leaves out the water heater.
pub data Reading { solar: Watts, house: Watts }

// The solar power that the house isn't using.
pub fn Reading.surplus(self) -> Watts { max(@solar - @house, 0) }

pub type Interval = Int where 1 <= it <= 60

pub type Readings {
  pub readonly first_day: time.DayNumber,
  pub readonly interval_minutes: Interval,
  rows: List<Reading>,
}

pub data Invalid { line: Int, reason: Text }

Invalid is Shown {
  fn text(self) -> Text { "line {@line}: {@reason}" }
}

pub fn parse(text: Str, has_daylight_saving: Bool = false) -> Readings {
  var reader = open(text), rows = List<Reading>()
  layout = Columns.new(reader)

  // The times are read first, since it takes all of them to find the interval.
  timeline = clock.read_timeline(open(text), layout.time, has_daylight_saving)
  interval = timeline.interval
  var line = 1
  while reader.next() {
    line = reader.line
    if timeline.problem(rows.size) is some(reason) { fail Invalid { line, reason } }
    if schedule.minute_of(timeline.times[0]) != 0 {
      fail Invalid { line, reason: "the readings must start at 00:00" }
    }

    if timeline.times[rows.size] != timeline.times[0] + rows.size * interval {
      fail Invalid { line, reason: "the readings must have no gaps" }
    }

    rows.push(layout.reading(reader, interval)
      else fail Invalid { line, reason: "a power is blank" })
  }

  if rows.size < 2 or rows.size * interval % minutes_per_day != 0 {
    fail Invalid { line, reason: "the readings must cover one or more whole days" }
  }

  Readings { first_day: schedule.day_of(timeline.times[0]), interval_minutes: interval, rows }
}

fn open(text: Str) -> csv.Reader {
  var reader = csv.named_reader(text, ',')
  reader.rename_columns(name => name.trim().lower_ascii())
  reader
}

pub fn Readings.day_count(self) -> Int { @rows.size * @interval_minutes / minutes_per_day }

// The day after the last.
pub fn Readings.end_day(self) -> Int { @first_day + @day_count() }

// Outside the days that they cover, the readings repeat. This returns the day that stands in.
pub fn Readings.recorded_day(self, day: Int) -> time.DayNumber {
  @first_day + (day - @first_day).floor_mod(@day_count())
}

pub fn Readings.at(self, day: Int, minute: MinuteOfDay) -> Reading {
  // Each row holds from its own time until the next row's.
  spec elapsed = (day - @first_day) * 1440 + minute
  claim if @first_day <= day < @end_day() {
    every index, row in @rows {
      if 0 <= elapsed - index * @interval_minutes < @interval_minutes { result == row }
    }
  }

  @rows[((@recorded_day(day) - @first_day) * minutes_per_day + minute) / @interval_minutes]
}
