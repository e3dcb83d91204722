// Times of day and days of the week. Across days, time is a count of days or minutes from the start
// of 1970 on the house's clock, which has no daylight saving.
import json { Json }
import time

pub const minutes_per_day = 24 * 60

pub type MinuteOfDay = Int where 0 <= it < minutes_per_day

pub fn day_of(now: Int) -> Int { now.floor_div(minutes_per_day) }

pub fn minute_of(now: Int) -> MinuteOfDay { now.floor_mod(minutes_per_day) }

// A time of day, written as 06:45.
pub data ClockTime { minute: MinuteOfDay }

ClockTime is Shown {
  fn text(self) -> Text { "{(@minute / 60).zero_pad(2)}:{(@minute % 60).zero_pad(2)}" }
}

pub ClockTime is FromText {
  misfit = "must be a time from 00:00 to 23:59"

  fn read(text: Str) -> ClockTime? {
    parsed = try time.TimeOfDay.parse(text)
    if parsed.second != 0 or parsed.ms != 0 { return none }
    ClockTime { minute: parsed.hour * 60 + parsed.minute }
  }
}

pub fn ClockTime.on(self, day: Int) -> Int { day * minutes_per_day + @minute }

// Part of each day, written as 22:00-07:00. It may run past midnight, and 00:00-24:00 is all day.
pub data Hours { start: MinuteOfDay, end: Int } where 0 < end <= minutes_per_day, start != end

Hours is Shown {
  fn text(self) -> Text {
    end = if @end == minutes_per_day { "24:00" } else { "{ClockTime { minute: @end }}" }
    "{ClockTime { minute: @start }}-{end}"
  }
}

pub Hours is FromText {
  misfit = "must be two different times, such as 22:00-07:00, or 00:00-24:00 for all day"

  fn read(text: Str) -> Hours? {
    (start_text, some(end_text)) = text.cut('-') else return none
    start = (try ClockTime.read(start_text)).minute
    end = if end_text == "24:00" { minutes_per_day } else { (try ClockTime.read(end_text)).minute }
    if start == end { return none }
    Hours { start, end: if end == 0 { minutes_per_day } else { end } }
  }
}

pub fn Hours.includes(self, minute: MinuteOfDay) -> Bool {
  // Going round the clock from the start, the minute comes no later than the span's last one.
  claim result == ((minute - @start).floor_mod(1440) <= (@end - 1 - @start).floor_mod(1440))

  if @start < @end { @start <= minute < @end } else { minute >= @start or minute < @end }
}

pub spec fn covers(spans: [Hours], now: Int) -> Bool {
  minute = now.floor_mod(1440)

  // The range always holds, but the prover needs it beside the call.
  spans.any(hours => 0 <= minute < 1440 and hours.includes(minute))
}

pub fn is_within(spans: [Hours], now: Int) -> Bool {
  claim result == covers(spans, now)

  spans.any(hours => hours.includes(minute_of(now)))
}

// Each case is a run of weekdays, where Monday is 1.
pub table Days | first: Int | last: Int {
  every_day    | 1          | 7
  weekdays     | 1          | 5
  weekends     | 6          | 7
  monday       | 1          | 1
  tuesday      | 2          | 2
  wednesday    | 3          | 3
  thursday     | 4          | 4
  friday       | 5          | 5
  saturday     | 6          | 6
  sunday       | 7          | 7
}

pub Days is Json

pub fn Days.includes(self, day: Int) -> Bool {
  weekday = (day.floor_mod(7) + 3) % 7 + 1  // 1970 began on a Thursday.
  @first <= weekday <= @last
}
