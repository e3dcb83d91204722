// The note about solar power that an inverter may have held back.
import server/scenarios { CommandResult }
import ./testing/commands { run_on }
import ./testing/houses { sunny_house }
import ./testing/moments { date_of, hour_of, moment, times, year_first }
import ./testing/portal { export }
import ./testing/weather { clear_sun }

// With a house of 360 W, six hours of 2 March are within 50 W of exporting 1,500 W.
fn near_limit(now: Int, second_noon: Int) -> Int {
  hour = hour_of(now)
  match (date_of(now).day, hour) {
    (2, 9..=14) => [1860, 1910, 1810, 1860, 1870, 1860][hour - 9]
    (3, 11) => 1911
    (3, 12) => second_noon
    else => clear_sun[hour]
  }
}

test "a twentieth of the readings may sit at the export limit, and one more gets a note"
    with scenarios {
  home = sunny_house(export_limit: 1500)
  seven = export("solar_w,house_w,HWS", times(moment(3, 2), moment(3, 7), 60), now => {
    "{year_first(now)},{near_limit(now, second_noon: 1810)},360,0"
  })

  stdout = """
    Hot water from 2026-03-02 to 2026-03-06 (5 days)
    Note: ignored 1 column, and found no heater column such as heater_kw.
    Note: 7 of 120 readings sit at the export limit, so solar may be understated.

                          Day timer  Diverter
    Cost                      $2.81     $1.12
    Comfortable showers          20        20
    Too cool showers              0         0
    Solar used (kWh)           32.7      40.5
    Grid used (kWh)             7.2       0.0
      by forced cycles          0.0       0.0
    Days using the grid           2         0
    Days forcing a cycle          0         0
    Heat to taps (kWh)         33.4      33.4
    Heat lost (kWh)             6.4       7.0

    A payback needs at least 7 days of readings.

    """

  expect run_on(home, seven) == CommandResult { stdout }

  six = export("solar_w,house_w,heater_w,volts", times(moment(3, 2), moment(3, 7), 60), now => {
    "{year_first(now)},{near_limit(now, second_noon: 1809)},360,0,240"
  })

  without_notes = stdout.split('\n').filter(line => not line.starts_with("Note")).join("\n")
  expect run_on(home, six) == CommandResult { stdout: without_notes }
}

type Power = Int where 0 <= it <= 4000
type MeterError = Int where -52 <= it <= 52

test "any inverter that holds solar back gets a note, in filled readings too" (
  limit: Power,
  demand: Power,
  meter_error: MeterError,
  heater: Power,
) with scenarios {
  solar = clear_sun.map(watts => min(watts, max(demand + limit + meter_error, 0)))

  // The second day's long gap is filled from the first, which is just like it.
  csv = export("solar_w,house_w,heater_w", times(moment(3, 2), moment(3, 4), 60), now => {
    if moment(3, 3, 8) <= now < moment(3, 3, 13) { return "{year_first(now)},,," }
    load = if hour_of(now) == 20 { 2000 } else { demand }
    "{year_first(now)},{solar[hour_of(now)]},{load + heater},{heater}"
  })

  count = 2 * solar.count(watts => watts > 0 and limit - 50 <= watts - demand <= limit + 50)
  note = "Note: {count} of 48 readings sit at the export limit, so solar may be understated."
  expect run_on(sunny_house(limit), csv).stdout.lines()[2] == if count > 2 { note } else { "" }
  expect run_on(sunny_house(), csv).stdout.lines()[2] == ""
}
