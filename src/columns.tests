import server/scenarios { CommandResult }
import ./schedule { minute_of }
import ./testing/commands { output_of, refusal, run_on }
import ./testing/edits { edited }
import ./testing/houses { example_house, off_peak, plain_house, sunny_house }
import ./testing/moments { day_first, hour_of, moment, times, year_first }
import ./testing/parsing { problem }
import ./testing/portal { export, hourly, numbered_rows }
import ./testing/weather { arched_sun, clear_sun, demand, solar }

// What one row's powers are read as, in watts, or why they're refused.
fn outcome(names: Str, cells: Str, interval: Interval = 30) -> Text {
  first_reading("time,{names}\n,{cells}\n", interval) catch e { "{e}" }
}

fn first_reading(text: Str, interval: Interval) -> Text {
  var reader = csv.named_reader(text, ',')
  found = Columns.new(reader)
  _ = reader.next()
  reading = found.reading(reader, interval) else return "missing"
  "{reading.solar} {reading.house}"
}

test "energy is spread over its interval" {
  expect outcome("solar_kwh,house_wh", "1.2,250") == "2400 500"
  expect outcome("house_wh,solar_kwh", "250,1.2", interval: 5) == "14400 3000"
  expect outcome("solar_kw,house_w", "1.2,250", interval: 5) == "1200 250"
}

test "a number may be written in any usual way" {
  cell =
    each("750", "+750.", " 0750.0\t", "7.5e2", ".75E+3", "7500e-1", "749.99999999999999999999999")
  expect outcome("solar_wh,house_wh", "{cell},0e99999999999999999999") == "1500 0"
}

test "a power is rounded, and counts as 0 down to -100 W" {
  expect outcome("solar_w,house_w", "-100.4,-1") == "0 0"
  expect outcome("solar_w,house_w", "1000000.4,10.6") == "1000000 11"
  (name, cell) = each(
    ("solar_w", "-100.6"),
    ("solar_kw", "-0.101"),
    ("solar_wh", "-51"),
    ("solar_w", "1000001"),
    ("solar_kwh", "501"),
  )

  expect outcome("{name},house_w", "{cell},0")
    == "line 2: {name} must be 0 to 1000 kW on average, or at most 100 W below 0"
}

test "the heater is taken off the house, once each is rounded and raised to 0" {
  names = "solar_w,house_w,heater_kwh"
  expect outcome(names, "7,2900,1.2") == "7 500"
  expect outcome(names, "7,2300,1.2") == "7 0"
  expect outcome(names, "7,500,-0.05") == "7 500"
  expect outcome(names, "7,-100,0.05") == "7 0"
  expect outcome(names, "7,10.4,0.0003") == "7 9"
  expect outcome(names, "7,2299,1.2")
    == "line 2: the heater uses over 100 W more than the whole house"
}

test "a blank power leaves no reading, but doesn't excuse the row's other cells" {
  names = "solar_w,house_w,heater_w"
  for cells in [",1,1", "1, ,1", "1,1,", ",,"] { expect outcome(names, cells) == "missing" }
  expect outcome(names, ",,n/a") == "line 2: heater_w must be a number"
  expect outcome(names, ",0,101").starts_with("line 2: the heater")
}

test "each thing has one column, and other columns are ignored" {
  thing = each("solar", "house", "heater")
  expect outcome("solar_w,house_w,heater_w,{thing}_kwh", "0,0,0,0")
    == "line 1: there's more than one {thing} column"
  expect outcome("solar_w,house", "0,0")
    == "line 1: there's no column called house_kw, house_w, house_kwh or house_wh"
  expect outcome("solar_w,house_w,heater_on,solar_kva,grid_kw", "1,2,3,,x") == "1 2"
}

test "a heater with no unit is refused, even beside one that has a unit" {
  expect outcome("solar_w,house_w,heater,{each("solar_kva", "heater_w")},grid_kw", "1,2,3,,x")
    == "line 1: the heater column needs a unit: call it heater_kw, heater_w, heater_kwh or heater_wh"
}

// These are multiples of 1.5 W, so that their energy can be written exactly at every interval.
test "half a watt rounds the same way in every unit, as it does in kW" {
  interval: Interval = each(1, 2, 3, 4, 5, 6, 10, 12, 15, 20, 30, 60)
  for tenths in 15..50_000 by 30 {
    kilowatts = "{tenths}e-4".to_float() else panic("that's a number")
    watts = (kilowatts * 1000.0).round()
    milliwatt_hours = tenths * 100 * interval / 60
    expect outcome("solar_kw,house_w", "{kilowatts},{tenths / 10}.5", interval) == "{watts} {watts}"
    expect outcome(
      "solar_kwh,house_wh",
      "{milliwatt_hours}e-6,{F64(milliwatt_hours) / 1000.0}",
      interval,
    ) == "{watts} {watts}"
  }
}

test "a file may mix units, and have a heater and an inverter that draws at night" with scenarios {
  text = export("solar_wh,house_w,heater_kwh", times(moment(6, 1), moment(6, 3)), now => {
    at_night = if minute_of(now) < 60 { -50 } else { -2 }
    heater = if 600 <= minute_of(now) < 780 { 2400 } else { 0 }
    house = if now == moment(6, 1, 12) { 2300 } else { demand(now) + heater }
    watt_hours = if solar(now) == 0 { at_night } else { solar(now) / 2 }
    "{day_first(now)},{watt_hours},{house},{F64(heater) / 2000.0}"
  })

  stdout = """
    Hot water from 2026-06-01 to 2026-06-02 (2 days)

                          Timer  Diverter
    Cost                  $2.89     $0.67
    Comfortable showers       4         4
    Too cool showers          0         0
    Solar used (kWh)        5.9      13.5
    Grid used (kWh)         8.6       0.0
      by forced cycles      0.0       0.0
    Days using the grid       2         0
    Days forcing a cycle      0         0
    Heat to taps (kWh)     11.5      11.5
    Heat lost (kWh)         3.0       2.2

    A payback needs at least 7 days of readings.

    """

  expect run_on(plain_house(), text) == CommandResult { stdout }
}

test "a heater that uses 101 W more than the house is refused" with scenarios {
  text = export("solar_w,house_w,heater_w", times(moment(6, 1), moment(6, 2), 60), now => {
    "{year_first(now)},{solar(now)},{demand(now)},{if now == moment(6, 1, 22) { 601 } else { 0 }}"
  })

  message = "power.csv: line 24: the heater uses over 100 W more than the whole house"
  expect run_on(plain_house(), text) == refusal(message)
}

test "the command refuses a heater with no unit, whatever its case or spacing" with scenarios {
  plain = hourly([arched_sun(4000)], "2026-03-02", house_watts: 400)
  named = edited(plain, "house_kw", "house_kw,{each("heater", " Heater ")}")
  csv = edited(named, "0.400\n", "0.400,0\n")
  message = "power.csv: line 1: the heater column needs a unit: "
    + "call it heater_kw, heater_w, heater_kwh or heater_wh"
  expect run_on(example_house([off_peak]), csv) == refusal(message)
}

test "a heater column that goes by another name gets a note" with scenarios {
  csv = export("solar_w,house_w,Heater (kW)", times(moment(3, 2), moment(3, 3), 60), now => {
    house_and_heater = if hour_of(now) is 10 | 11 { "3960,3.6" } else { "360,0.0" }
    "{year_first(now)},{clear_sun[hour_of(now)]},{house_and_heater}"
  })

  expect run_on(sunny_house(), csv).stdout.lines()[1]
    == "Note: ignored 1 column, and found no heater column such as heater_kw."
}

data OtherColumn { name: Text, place: u8 }
type OtherColumns = List<OtherColumn> where it.size <= 4

test "without a heater column, every named column that's ignored is counted, and no figure changes" (
  others: OtherColumns,
  has_heater: Bool,
) with scenarios {
  var names: List<Text> = ["solar_w", "house_w"]
  if has_heater { names.push("heater_wh") }
  var expected = steady_report(names)

  var named = 0
  for index, other in others {
    // The index keeps the names apart from each other, and from those that are read.
    name = if other.name.is_blank() { other.name } else { "{other.name}{index}" }
    if not name.is_blank() { named += 1 }
    names.insert(other.place % (names.size + 1), `"` + name.replace(`"`, `""`) + `"`)
  }

  if named > 0 and not has_heater {
    columns = if named == 1 { "1 column" } else { "{named} columns" }
    expected.insert(1, "Note: ignored {columns}, and found no heater column such as heater_kw.")
  }

  expect steady_report(names) == expected
}

// The report's lines, for a day in which each of these columns has 900 throughout.
fn steady_report(names: [Text]) -> List<Text> {
  cells = List.filled(names.size, "900").join(",")
  starts = times(moment(3, 2), moment(3, 3), 60)
  csv = export(names.join(","), starts, now => "{year_first(now)},{cells}")
  output_of(run_on(sunny_house(), csv)).lines().map(line => "{line}")
}

test "a power that's out of range is refused" {
  wrong = each("-0.5", "4500", "1e300")
  expect problem(edited(numbered_rows(), "0.002", wrong))
    == "line 4: solar_kw must be 0 to 1000 kW on average, or at most 100 W below 0"
}
