// Times in the readings, which are minutes from the start of 1970, and ways to write them.
import time { Date }
import ../schedule { ClockTime, day_of, minute_of }

pub fn moment(month: time.Month, day: Int, hour: Int = 0) -> Int {
  Date { year: 2026, month, day }.day_number() * 1440 + hour * 60
}

pub fn times(start: Int, end: Int, interval: Int = 30) -> List<Int> {
  List.filled_by((end - start) / interval, index => start + index * interval)
}

pub fn date_of(now: Int) -> Date { Date.from_day_number(day_of(now)) }

pub fn hour_of(now: Int) -> Int { minute_of(now) / 60 }

pub fn year_first(now: Int) -> Text { "{date_of(now)} {ClockTime { minute: minute_of(now) }}" }

pub fn day_first(now: Int) -> Text {
  date = date_of(now)
  "{date.day}/{date.month}/{date.year} {minute_of(now) / 60}:{(now % 60).zero_pad(2)}"
}

// What a clock with daylight saving shows at this standard time. Both changes come at 02:00
// standard time, so it's ahead if the latest Sunday 02:00 was in October to March.
pub fn daylight_clock(now: Int) -> Int {
  day = (now - 120).floor_div(1440)
  sunday = time.Date.from_day_number(day - time.Date.from_day_number(day).weekday() % 7)
  if 4 <= sunday.month < 10 { now } else { now + 60 }
}
