// Made-up solar output and household demand.
import math { pi }
import ../schedule { day_of, minute_of }
import ./moments { date_of, moment }

// The solar watts in each hour of one day.
pub type Sun = [Int; 24]

pub const clear_sun: Sun = [
  0, 0, 0, 0, 0, 0, 600, 1680, 2640, 3480, 4080, 4320, 4320, 4080, 3480, 2640, 1680, 600, 0, 0, 0,
  0, 0, 0,
]

// The same from 09:00 to 15:00, which makes sums easy to do by hand.
pub fn flat_sun(watts: Int) -> Sun {
  var sun = [0; 24]
  for hour in 9..15 { sun[hour] = watts }
  sun
}

// Rises at 06:00 and sets at 18:00, in steps of 100 W.
pub fn arched_sun(peak_watts: Int) -> Sun {
  var sun = [0; 24]
  for hour in 6..18 {
    height = ((F64(hour) - 5.5) / 12.0 * pi).sin()
    sun[hour] = 100 * ((F64(peak_watts) * height / 100.0).round().to_int() else panic("it's small"))
  }

  sun
}

// The watts at noon on each day from 1 June, over and over.
const peaks = [600, 2200, 1000, 1700, 1200, 2600, 700, 0, 900, 3000, 1500]

// This and `demand` change from row to row, so that a reading at the wrong time shows.
pub fn solar(now: Int) -> Int {
  peak = peaks[day_of(now - moment(6, 1)).floor_mod(peaks.size)]
  height = (F64(minute_of(now) - 360) / 720.0 * pi).sin()
  20 * (F64(peak) * height / 20.0).round().to_int_clamped(0, peak)
}

pub fn demand(now: Int) -> Int { 300 + 100 * ((date_of(now).day + minute_of(now) / 60) % 3) }
