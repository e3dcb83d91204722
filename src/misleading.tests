// The command's output, for inputs that could give a wrong payback unnoticed.
import server/scenarios { CommandResult }
import ./control { Control }
import ./heater { Heater, Setting }
import ./house { House }
import ./testing/commands { output_of, run_on }
import ./testing/houses { example_house, off_peak, sunny_house }
import ./testing/literals { hours_from, time_from, trip }
import ./testing/moments { date_of, hour_of, moment, times, year_first }
import ./testing/portal { export, hourly }
import ./testing/weather { clear_sun }
import ./trips { Trip }

test "a heater column that goes by another name gets a note" with scenarios {
  csv = export("solar_w,house_w,Heater (kW)", times(moment(3, 2), moment(3, 3), 60), now => {
    house_and_heater = if hour_of(now) is 10 | 11 { "3960,3.6" } else { "360,0.0" }
    "{year_first(now)},{clear_sun[hour_of(now)]},{house_and_heater}"
  })

  expect run_on(sunny_house(), csv).stdout.lines()[1]
    == "Note: ignored 1 column, and found no heater column such as heater_kw."
}

data OtherColumn { name: Text, place: u8 }
type OtherColumns = List<OtherColumn> where it.size <= 4

test "without a heater column, every named column that's ignored is counted, and no figure changes" (
  others: OtherColumns,
  has_heater: Bool,
) with scenarios {
  var names: List<Text> = ["solar_w", "house_w"]
  if has_heater { names.push("heater_wh") }
  var expected = steady_report(names)

  var named = 0
  for index, other in others {
    // The index keeps the names apart from each other, and from those that are read.
    name = if other.name.is_blank() { other.name } else { "{other.name}{index}" }
    if not name.is_blank() { named += 1 }
    names.insert(other.place % (names.size + 1), `"` + name.replace(`"`, `""`) + `"`)
  }

  if named > 0 and not has_heater {
    columns = if named == 1 { "1 column" } else { "{named} columns" }
    expected.insert(1, "Note: ignored {columns}, and found no heater column such as heater_kw.")
  }

  expect steady_report(names) == expected
}

// The report's lines, for a day in which each of these columns has 900 throughout.
fn steady_report(names: [Text]) -> List<Text> {
  cells = List.filled(names.size, "900").join(",")
  starts = times(moment(3, 2), moment(3, 3), 60)
  csv = export(names.join(","), starts, now => "{year_first(now)},{cells}")
  output_of(run_on(sunny_house(), csv)).lines().map(line => "{line}")
}

test "the notes come in order, and --day has neither of the last two" with scenarios {
  home = sunny_house(export_limit: 1500, away: [trip("2026-03-04", "2026-03-04")])
  starts = times(moment(3, 2), moment(3, 5), 60).filter(now => now != moment(3, 3, 2))
  csv = export("solar_w,house_w,Heater (kW),volts", starts, now => {
    watts = clear_sun[hour_of(now)]
    if hour_of(now) is 10 | 11 { return "{year_first(now)},{watts},3960,3.6,240" }
    "{year_first(now)},{min(watts, 1860)},360,0.0,240"
  })

  stdout = """
    Hot water from 2026-03-02 to 2026-03-04 (3 days)
    Note: filled in 1 of 72 readings.
    Note: away on 1 of 3 days.
    Note: ignored 2 columns, and found no heater column such as heater_kw.
    Note: 18 of 72 readings sit at the export limit, so solar may be understated.

                          Day timer  Diverter
    Cost                      $4.71     $0.69
    Comfortable showers           8         8
    Too cool showers              0         0
    Solar used (kWh)            2.0      17.2
    Grid used (kWh)            14.9       0.0
      by forced cycles          0.0       0.0
    Days using the grid           2         0
    Days forcing a cycle          0         0
    Heat to taps (kWh)         13.4      13.4
    Heat lost (kWh)             3.6       3.7

    A payback needs at least 7 days of readings.

    """

  expect run_on(home, csv) == CommandResult { stdout }
  day = run_on(home, csv, "--day 2026-03-02")
  expect day.exit_code == 0 and not day.stdout.contains("Note")
}

// With a house of 360 W, six hours of 2 March are within 50 W of exporting 1,500 W.
fn near_limit(now: Int, second_noon: Int) -> Int {
  hour = hour_of(now)
  match (date_of(now).day, hour) {
    (2, 9..=14) => [1860, 1910, 1810, 1860, 1870, 1860][hour - 9]
    (3, 11) => 1911
    (3, 12) => second_noon
    else => clear_sun[hour]
  }
}

test "a twentieth of the readings may sit at the export limit, and one more gets a note"
    with scenarios {
  home = sunny_house(export_limit: 1500)
  seven = export("solar_w,house_w,HWS", times(moment(3, 2), moment(3, 7), 60), now => {
    "{year_first(now)},{near_limit(now, second_noon: 1810)},360,0"
  })

  stdout = """
    Hot water from 2026-03-02 to 2026-03-06 (5 days)
    Note: ignored 1 column, and found no heater column such as heater_kw.
    Note: 7 of 120 readings sit at the export limit, so solar may be understated.

                          Day timer  Diverter
    Cost                      $2.81     $1.12
    Comfortable showers          20        20
    Too cool showers              0         0
    Solar used (kWh)           32.7      40.5
    Grid used (kWh)             7.2       0.0
      by forced cycles          0.0       0.0
    Days using the grid           2         0
    Days forcing a cycle          0         0
    Heat to taps (kWh)         33.4      33.4
    Heat lost (kWh)             6.4       7.0

    A payback needs at least 7 days of readings.

    """

  expect run_on(home, seven) == CommandResult { stdout }

  six = export("solar_w,house_w,heater_w,volts", times(moment(3, 2), moment(3, 7), 60), now => {
    "{year_first(now)},{near_limit(now, second_noon: 1809)},360,0,240"
  })

  without_notes = stdout.split('\n').filter(line => not line.starts_with("Note")).join("\n")
  expect run_on(home, six) == CommandResult { stdout: without_notes }
}

type Power = Int where 0 <= it <= 4000
type MeterError = Int where -52 <= it <= 52

test "any inverter that holds solar back gets a note, in filled readings too" (
  limit: Power,
  demand: Power,
  meter_error: MeterError,
  heater: Power,
) with scenarios {
  solar = clear_sun.map(watts => min(watts, max(demand + limit + meter_error, 0)))

  // The second day's long gap is filled from the first, which is just like it.
  csv = export("solar_w,house_w,heater_w", times(moment(3, 2), moment(3, 4), 60), now => {
    if moment(3, 3, 8) <= now < moment(3, 3, 13) { return "{year_first(now)},,," }
    load = if hour_of(now) == 20 { 2000 } else { demand }
    "{year_first(now)},{solar[hour_of(now)]},{load + heater},{heater}"
  })

  count = 2 * solar.count(watts => watts > 0 and limit - 50 <= watts - demand <= limit + 50)
  note = "Note: {count} of 48 readings sit at the export limit, so solar may be understated."
  expect run_on(sunny_house(limit), csv).stdout.lines()[2] == if count > 2 { note } else { "" }
  expect run_on(sunny_house(), csv).stdout.lines()[2] == ""
}

// A night timer, and a daily cycle at 23:00.
fn nightly_house(hours: Str, thermostat: Setting, away: [Trip] = []) -> House {
  timer = Control { ..off_peak, bottom_hours: [hours_from(hours)] }
  var home = example_house([timer], away, thermostat)
  home.heater.cycle.every_days = 1
  home.heater.cycle.start = time_from("23:00")
  home
}

test "after a day away, a night timer takes its daily cycle over again" with scenarios {
  home = nightly_house("00:00-06:00", thermostat: 63, away: [trip("2026-01-10", "2026-01-10")])
  stdout = """
    Hot water from 2026-01-09 to 2026-01-21 (13 days)
    Note: away on 1 of 13 days.

                          Off-peak
    Cost                    $18.21
    Comfortable showers         45
    Too cool showers             0
    Solar used (kWh)           0.0
    Grid used (kWh)           85.0
      by forced cycles         6.9
    Days using the grid         13
    Days forcing a cycle         2
    Heat to taps (kWh)        69.6
    Heat lost (kWh)           15.4

    """

  csv = hourly([clear_sun; 13], "2026-01-09", house_watts: 360)
  expect run_on(home, csv) == CommandResult { stdout }
}

test "a timer whose hours are too short for a daily cycle doesn't take it over" with scenarios {
  home = nightly_house("01:30-03:30", thermostat: 65)
  stdout = """
    Hot water from 2026-07-06 to 2026-07-13 (8 days)

                          Off-peak
    Cost                    $26.18
    Comfortable showers         30
    Too cool showers             0
    Solar used (kWh)           0.0
    Grid used (kWh)           90.5
      by forced cycles        77.1
    Days using the grid          8
    Days forcing a cycle         8
    Heat to taps (kWh)        79.2
    Heat lost (kWh)           12.3

    """

  csv = hourly([clear_sun; 8], "2026-07-06", house_watts: 360)
  expect run_on(home, csv) == CommandResult { stdout }
}
