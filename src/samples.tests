// Inputs that several modules' tests share.
import time
import ./readings { Readings }

// Hourly readings, by default from Monday 29 June 2026. The house's demand is steady, and from
// 09:00 to 15:00 on each day the roof makes that day's watts.
pub fn readings_csv(solar_watts: [Int], first: Str = "2026-06-29", house_kw: F64 = 0.5) -> Text {
  first_date = time.Date.read(first) else panic("that's a date")
  var text = "time,solar_kw,house_kw\n"
  for index, watts in solar_watts {
    date = first_date.plus_days(index) else panic("that's a date")
    for hour in 0..24 {
      solar = if 9 <= hour < 15 { F64(watts) / 1000.0 } else { 0.0 }
      text.add("{date} {hour.zero_pad(2)}:00,{solar},{house_kw}\n")
    }
  }

  text
}

pub fn days_of(solar_watts: [Int]) -> Readings {
  readings.parse(readings_csv(solar_watts)) catch _ { panic("the sample is valid") }
}

// What a clock with daylight saving shows at this standard time. Both changes come at 02:00
// standard time, so it's ahead if the latest Sunday 02:00 was in October to March.
pub fn daylight_clock(now: Int) -> Int {
  day = (now - 120).floor_div(1440)
  sunday = time.Date.from_day_number(day - time.Date.from_day_number(day).weekday() % 7)
  if 4 <= sunday.month < 10 { now } else { now + 60 }
}
