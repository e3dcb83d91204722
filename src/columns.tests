// What one row's powers are read as, in watts, or why they're refused.
fn outcome(names: Str, cells: Str, interval: Interval = 30) -> Text {
  first_reading("time,{names}\n,{cells}\n", interval) catch e { "{e}" }
}

fn first_reading(text: Str, interval: Interval) -> Text {
  var reader = csv.named_reader(text, ',')
  found = Columns.new(reader)
  _ = reader.next()
  reading = found.reading(reader, interval) else return "missing"
  "{reading.solar} {reading.house}"
}

test "energy is spread over its interval" {
  expect outcome("solar_kwh,house_wh", "1.2,250") == "2400 500"
  expect outcome("house_wh,solar_kwh", "250,1.2", interval: 5) == "14400 3000"
  expect outcome("solar_kw,house_w", "1.2,250", interval: 5) == "1200 250"
}

test "a number may be written in any usual way" {
  cell =
    each("750", "+750.", " 0750.0\t", "7.5e2", ".75E+3", "7500e-1", "749.99999999999999999999999")
  expect outcome("solar_wh,house_wh", "{cell},0e99999999999999999999") == "1500 0"
}

test "a power is rounded, and counts as 0 down to -100 W" {
  expect outcome("solar_w,house_w", "-100.4,-1") == "0 0"
  expect outcome("solar_w,house_w", "1000000.4,10.6") == "1000000 11"
  (name, cell) = each(
    ("solar_w", "-100.6"),
    ("solar_kw", "-0.101"),
    ("solar_wh", "-51"),
    ("solar_w", "1000001"),
    ("solar_kwh", "501"),
  )

  expect outcome("{name},house_w", "{cell},0")
    == "line 2: {name} must be 0 to 1000 kW on average, or at most 100 W below 0"
}

test "the heater is taken off the house, once each is rounded and raised to 0" {
  names = "solar_w,house_w,heater_kwh"
  expect outcome(names, "7,2900,1.2") == "7 500"
  expect outcome(names, "7,2300,1.2") == "7 0"
  expect outcome(names, "7,500,-0.05") == "7 500"
  expect outcome(names, "7,-100,0.05") == "7 0"
  expect outcome(names, "7,10.4,0.0003") == "7 9"
  expect outcome(names, "7,2299,1.2")
    == "line 2: the heater uses over 100 W more than the whole house"
}

test "a blank power leaves no reading, but doesn't excuse the row's other cells" {
  names = "solar_w,house_w,heater_w"
  for cells in [",1,1", "1, ,1", "1,1,", ",,"] { expect outcome(names, cells) == "missing" }
  expect outcome(names, ",,n/a") == "line 2: heater_w must be a number"
  expect outcome(names, ",0,101").starts_with("line 2: the heater")
}

test "each thing has one column, and other columns are ignored" {
  thing = each("solar", "house", "heater")
  expect outcome("solar_w,house_w,heater_w,{thing}_kwh", "0,0,0,0")
    == "line 1: there's more than one {thing} column"
  expect outcome("solar_w,house", "0,0")
    == "line 1: there's no column called house_kw, house_w, house_kwh or house_wh"
  expect outcome("solar_w,house_w,heater_on,solar_kva,grid_kw", "1,2,3,,x") == "1 2"
}

test "a heater with no unit is refused, even beside one that has a unit" {
  expect outcome("solar_w,house_w,heater,{each("solar_kva", "heater_w")},grid_kw", "1,2,3,,x")
    == "line 1: the heater column needs a unit: call it heater_kw, heater_w, heater_kwh or heater_wh"
}

// These are multiples of 1.5 W, so that their energy can be written exactly at every interval.
test "half a watt rounds the same way in every unit, as it always has in kW" {
  interval: Interval = each(1, 2, 3, 4, 5, 6, 10, 12, 15, 20, 30, 60)
  for tenths in 15..50_000 by 30 {
    kilowatts = "{tenths}e-4".to_float() else panic("that's a number")
    watts = (kilowatts * 1000.0).round()
    milliwatt_hours = tenths * 100 * interval / 60
    expect outcome("solar_kw,house_w", "{kilowatts},{tenths / 10}.5", interval) == "{watts} {watts}"
    expect outcome(
      "solar_kwh,house_wh",
      "{milliwatt_hours}e-6,{F64(milliwatt_hours) / 1000.0}",
      interval,
    ) == "{watts} {watts}"
  }
}
