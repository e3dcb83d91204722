// Finds the columns of the readings, and turns each row's cells into watts.
import csv
import ./bad_line { BadLine }
import ./power { Interval, Reading, Watts }

// Meters read a little below zero when nothing is flowing.
const noise_watts = 100

// A unit is 10 to the power of `exponent` kW, or kWh.
table Unit | exponent: Int | is_energy: Bool {
  kw       | 0             | false
  w        | -3            | false
  kwh      | 0             | true
  wh       | -3            | true
}

data Column { index: Int, unit: Unit }

pub type Columns {
  pub readonly time: Int,
  solar: Column,
  house: Column,
  heater: Column?,
  pub readonly ignored_count: Size,  // This leaves out columns that have no name.
}

pub fn Columns.new(header: csv.Reader) -> Columns {
  time = header.names.find("time")
    else fail BadLine { line: header.line, reason: "there's no column called time" }
  solar = find_needed(header, "solar")
  house = find_needed(header, "house")
  heater = find_heater(header)

  used_count = if heater is none { 3 } else { 4 }
  ignored_count = header.names.count(name => not name.is_empty()) - used_count
  Columns { time, solar, house, heater, ignored_count }
}

fn find(header: csv.Reader, thing: Str) -> Column? {
  found = Unit.all.filter_map(unit => Column {
    index: try header.names.find("{thing}_{unit.name}"),
    unit,
  })

  if found.size > 1 {
    fail BadLine { line: header.line, reason: "there's more than one {thing} column" }
  }

  found.first()
}

fn find_needed(header: csv.Reader, thing: Str) -> Column {
  find(header, thing) else fail BadLine {
    line: header.line,
    reason: "there's no column called {thing}_kw, {thing}_w, {thing}_kwh or {thing}_wh",
  }
}

// Ignoring a heater that has no unit would leave it in `house`, and skew the payback unseen.
fn find_heater(header: csv.Reader) -> Column? {
  if header.names.has("heater") {
    fail BadLine {
      line: header.line,
      reason: "the heater column needs a unit: call it heater_kw, heater_w, heater_kwh or heater_wh",
    }
  }

  find(header, "heater")
}

pub fn Columns.has_energy(self) -> Bool {
  @solar.unit.is_energy
    or @house.unit.is_energy
    or @heater is some(column) and column.unit.is_energy
}

pub fn Columns.has_heater(self) -> Bool { @heater is not none }

// The reading in the reader's current row, or none if a power is blank. The rest are still checked.
pub fn Columns.reading(self, reader: csv.Reader, interval: Interval) -> Reading? {
  solar = @solar.power(reader, interval)
  house = @house.power(reader, interval)
  heater: Watts? = if @heater is some(column) { column.power(reader, interval) } else { 0 }
  rest_of_house = without_noise((try house) - (try heater)) else fail BadLine {
    line: reader.line,
    reason: "the heater uses over {noise_watts} W more than the whole house",
  }

  Reading { solar: try solar, house: rest_of_house }
}

fn Column.power(self, reader: csv.Reader, interval: Interval) -> Watts? {
  cell = reader.row[@index].trim()
  if cell.is_empty() { return none }
  kilowatts = @unit.kilowatts(cell, interval) else fail @invalid(reader, "must be a number")
  watts = nearest_watt(kilowatts) else fail @invalid(
    reader,
    "must be 0 to 1000 kW on average, or at most {noise_watts} W below 0",
  )

  watts
}

fn Column.invalid(self, reader: csv.Reader, rule: Str) -> BadLine {
  BadLine { line: reader.line, reason: "{reader.names[@index]} {rule}" }
}

// The same power gives the very same float in every unit, so that half a watt rounds the same way.
fn Unit.kilowatts(self, cell: Str, interval: Interval) -> F64? {
  number = try cell.to_float()
  if self is :kw or number == 0.0 { return number }
  scale(cell, if @is_energy { 60 / interval } else { 1 }, @exponent)
}

// Multiplies a written number by a factor and a power of ten. It works on the digits, since a
// product of floats would be rounded twice.
fn scale(number: Str, factor: Int, exponent: Int) -> F64? {
  (mantissa, suffix) = number.cut(if number.has('E') { 'E' } else { 'e' })
  own_exponent = if suffix is some(text) { try text.to_int() } else { 0 }
  var digits = copy mantissa.trim_prefix("-").trim_prefix("+").bytes, carry = 0
  for at in reverse 0..digits.size {
    digit = digits[at].to_digit(10) else continue
    product = Int(digit) * factor + carry
    digits[at] = '0' + u8(product % 10)
    carry = product / 10
  }

  sign = if mantissa.starts_with("-") { "-" } else { "" }
  "{sign}{carry}{try digits.utf8()}e{own_exponent + exponent}".to_float()
}

fn nearest_watt(kilowatts: F64) -> Watts? {
  without_noise(try (kilowatts * 1000.0).round().to_int())
}

fn without_noise(watts: Int) -> Watts? {
  claim (result is not none) == (-100 <= watts <= 1_000_000)
  claim if result is some(kept) { kept == max(watts, 0) }

  if -noise_watts <= watts < 0 { 0 } else { Watts.of(watts) }
}
