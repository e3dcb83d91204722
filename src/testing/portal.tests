// Writes readings as a monitoring portal would. Use `hourly` unless the test needs its own columns,
// times or cells, and then use `export`.
import ../readings { Readings }
import ../schedule { MinuteOfDay }
import ./literals { date_from }
import ./moments { daylight_clock, times, year_first }
import ./parsing { readings_from }
import ./weather { Sun, demand, flat_sun, solar }

// A file with a row for each of `starts`. `names` are the columns after the time.
pub fn export(names: Str, starts: [Int], row: fn(Int) -> Text) -> Text {
  "time,{names}\n{starts.map(row).join("\n")}\n"
}

// A day of hourly readings for each sun, by default from Monday 29 June 2026.
pub fn hourly(days: [Sun], first: Str = "2026-06-29", house_watts: Int = 500) -> Text {
  start = date_from(first).day_number() * 1440
  export("solar_kw,house_kw", times(start, start + days.size * 1440, 60), now => {
    hours = (now - start) / 60
    "{year_first(now)},{kilowatts(days[hours / 24][hours % 24])},{kilowatts(house_watts)}"
  })
}

fn kilowatts(watts: Int) -> Text { (F64(watts) / 1000.0).to_fixed(3) }

// For a test that needs no file. Each day has a flat sun of that day's watts.
pub fn days_of(solar_watts: [Int]) -> Readings { readings_from(hourly(solar_watts.map(flat_sun))) }

// This and `on_daylight_clock` write the same changeable weather, in two ways.
pub fn in_kilowatts(starts: [Int]) -> Text {
  export("solar_kw,house_kw", starts, now => {
    "{year_first(now)},{kilowatts(solar(now))},{kilowatts(demand(now))}"
  })
}

pub fn on_daylight_clock(starts: [Int]) -> Text {
  export("solar_w,house_w", starts, now => {
    "{year_first(daylight_clock(now))},{solar(now)},{demand(now)}"
  })
}

// Hourly readings of 28 February and 1 March 2026, whose solar watts are the row's index.
pub fn numbered_rows() -> Text {
  var days = [[0; 24]; 2]
  for index in 0..48 { days[index / 24][index % 24] = index }
  hourly(days, "2026-02-28", house_watts: 10)
}

// Rows at these minutes of one day.
pub fn rows_at(minutes: [MinuteOfDay], date: Str = "2026-02-28") -> Text {
  starts = minutes.map(minute => date_from(date).day_number() * 1440 + minute)
  export("solar_kw,house_kw", starts, now => "{year_first(now)},0,0.3")
}
