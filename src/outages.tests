// A day of nothing but zeros is an outage, and counts as missing.
import server/scenarios { CommandResult }
import ./schedule { day_of, minute_of }
import ./testing/commands { refusal, run_on }
import ./testing/houses { sunny_house }
import ./testing/moments { date_of, daylight_clock, hour_of, moment, times, year_first }
import ./testing/parsing { parsed }
import ./testing/portal { export }
import ./testing/weather { Sun, arched_sun, demand, solar }

test "a whole day of zeros is missing, and zeros on other days are real" with scenarios {
  hazy_sun: Sun = [
    0, 0, 0, 0, 0, 0, 480, 1320, 2040, 2640, 3000, 3240, 3240, 3000, 2640, 2040, 1320, 480, 0, 0, 0,
    0, 0, 0,
  ]

  csv = export("solar_w,house_w", times(moment(3, 1), moment(3, 13), 60), now => {
    cells: Text = match (date_of(now).day, hour_of(now)) {
      (4, 3) => "-5,0"
      (4, 5) => "0,"
      (1, _) | (3, 12..=23) | (4, _) | (5, 0..=8) => "0,0"
      else => "{hazy_sun[hour_of(now)]},360"
    }

    "{year_first(now)},{cells}"
  })

  stdout = """
    Hot water from 2026-03-02 to 2026-03-12 (11 days)
    Note: filled in 24 of 264 readings.

                          Day timer  Diverter
    Cost                      $8.96     $3.49
    Comfortable showers          42        42
    Too cool showers              0         0
    Solar used (kWh)           65.6      87.2
    Grid used (kWh)            20.5       0.0
      by forced cycles          0.0       0.0
    Days using the grid          11         0
    Days forcing a cycle          0         0
    Heat to taps (kWh)         71.9      71.9
    Heat lost (kWh)            14.1      15.2

    Upgrade   Instead of  Extra price  Saves a year  Cool showers a year  Pays back in
    Diverter  Day timer       $950.00       $181.50                 same     5 yr 3 mo
    Note: a year is scaled from 11 days, which don't cover the seasons evenly.
    Note: 60-minute readings hide passing clouds and appliances, which flatters a daytime timer.

    """

  expect run_on(sunny_house(), csv) == CommandResult { stdout }
}

type HalfHour = Int where 0 <= it < 48

// What a portal wrote for a day. Two kinds are all zeros but for one half hour.
type Logged =
  | usual
  | zeros
  | noise
  | only_heater
  | one_blank_cell(HalfHour)
  | one_watt(HalfHour, is_solar: Bool)

fn Logged.cells(self, now: Int) -> Text {
  half_hour = minute_of(now) / 30
  match self {
    :usual => "{solar(now)},{demand(now)},0"
    :noise => "-100,0.4,0"
    :only_heater => "0,2400,2450"
    :one_blank_cell(at) if at == half_hour => "900,,0"
    :one_watt(at, is_solar) if at == half_hour => if is_solar { "1,0,0" } else { "0,1,0" }
    else => "0,0,0"
  }
}

fn Logged.is_outage(self) -> Bool { self is not :usual | :one_watt(_, _) }

test "a day of nothing but zeros reads as that day left blank, and no other day does" (
  days: [Logged; 6],
  is_april: Bool,
  has_daylight_saving: Bool,
) {
  start = moment(if is_april { 4 } else { 10 }, 2)
  [as_written, left_blank] = [false, true].map(blanks_outages => {
    text = export("solar_w,house_w,heater_w", times(start, start + 6 * 1440), now => {
      logged = days[day_of(now - start)]
      shown = year_first(if has_daylight_saving { daylight_clock(now) } else { now })
      if blanks_outages and logged.is_outage() {
        "{shown},,,"
      } else {
        "{shown},{logged.cells(now)}"
      }
    })

    parsed(text, has_daylight_saving)
  }) else panic("there are two")

  expect as_written == left_blank
  :accepted(recorded) = as_written else return
  tally = recorded.tally()
  expect tally.total - tally.filled == 48 * days.count(logged => not logged.is_outage())
}

test "three days of zeros in five are refused as mostly missing" with scenarios {
  csv = export("solar_kw,house_kw", times(moment(3, 2), moment(3, 7), 60), now => {
    if date_of(now).day is 3..=5 { return "{year_first(now)},0,0" }
    "{year_first(now)},{F64(arched_sun(4000)[hour_of(now)]) / 1000.0},0.4"
  })

  expect run_on(sunny_house(export_limit: 5000), csv)
    == refusal("power.csv: over half the readings are missing: 72 of 120")
}
