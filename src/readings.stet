// The solar output and household demand through whole days, with any gaps filled.
import time
import ./gaps { Real }
import ./power { Interval, Reading }
import ./schedule { MinuteOfDay, minutes_per_day }

pub type Readings {
  pub readonly first_day: time.DayNumber,
  pub readonly interval_minutes: Interval,
  rows: List<Reading>,
  is_filled: List<Bool>,  // For each row, whether it was missing from the file.
}

pub fn Readings.new(real: [Real], interval: Interval) -> Readings {
  // A real reading is kept at its own time, and just the others are marked as filled.
  claim if succeeds { result.is_filled.size == result.rows.size }
  claim if succeeds and gaps.is_in_step(real, interval) {
    every at, reading in result.rows {
      start = result.first_day * 1440 + at * result.interval_minutes
      (every row in real {
        if row.start == start { reading == row.reading }
      }) and result.is_filled[at] == (every row in real { row.start != start })
    }
  }

  // No reading is made up, and none has one row's solar with another's house.
  claim if succeeds and gaps.is_in_step(real, interval) {
    every reading in result.rows {
      any row in real { row.reading == reading }
    }
  }

  grid = gaps.lay_out(real, interval)
  Readings {
    first_day: grid.first_day,
    interval_minutes: interval,
    rows: gaps.fill(grid.slots, interval),
    is_filled: grid.slots.map(slot => slot is none),
  }
}

pub fn Readings.day_count(self) -> Int { @rows.size * @interval_minutes / minutes_per_day }

// The day after the last.
pub fn Readings.end_day(self) -> Int { @first_day + @day_count() }

// How many readings there are, and how many of those were filled in.
pub data Tally { filled: Size, total: Size }

pub fn Readings.tally(self) -> Tally {
  claim result.filled == @is_filled.count(mark => mark) and result.total == @is_filled.size

  tally_of(@is_filled)
}

pub fn Readings.tally_on(self, day: Int) -> Tally {
  require @first_day <= day < @end_day()

  per_day = minutes_per_day / @interval_minutes
  start = (day - @first_day) * per_day
  tally_of(@is_filled[start..start + per_day])
}

fn tally_of(marks: [Bool]) -> Tally {
  Tally { filled: marks.count(is_filled => is_filled), total: marks.size }
}

pub fn Readings.count(self, is_wanted: fn(Reading) -> Bool) -> Size { @rows.count(is_wanted) }

// Outside the days that they cover, the readings repeat. This returns the day that stands in.
pub fn Readings.recorded_day(self, day: Int) -> time.DayNumber {
  @first_day + (day - @first_day).floor_mod(@day_count())
}

pub fn Readings.at(self, day: Int, minute: MinuteOfDay) -> Reading {
  // Each row holds from its own time until the next row's.
  spec elapsed = (day - @first_day) * 1440 + minute
  claim if @first_day <= day < @end_day() {
    every index, row in @rows {
      if 0 <= elapsed - index * @interval_minutes < @interval_minutes { result == row }
    }
  }

  @rows[((@recorded_day(day) - @first_day) * minutes_per_day + minute) / @interval_minutes]
}
