// Reads the CSV file that a monitoring portal exports.
import csv
import ./clock
import ./columns { Columns }
import ./gaps { Real }
import ./intervals { Step, Steps }
import ./readings { Readings }

pub data ReadingsFile { columns: Columns, readings: Readings }

pub fn parse(text: Str, has_daylight_saving: Bool) -> ReadingsFile {
  var reader = open(text)
  layout = Columns.new(reader)

  // The times are read first, since it takes all of them to find the interval.
  (times, steps) = read_times(open(text), layout.time, has_daylight_saving)
  interval = steps.interval()
  if layout.has_energy() { steps.refuse_change(interval) }

  var real = List<Real>(), index = 0
  while reader.next() {
    start = times[index]
    intervals.refuse_between(start, interval, reader.line)
    if index > 0 and not has_daylight_saving {
      clock.refuse_lost_hour(times[index - 1], start, interval, reader.line)
    }

    if layout.reading(reader, interval) is some(reading) { real.push(Real { start, reading }) }
    index += 1
  }

  gaps.drop_outages(edit real)
  ReadingsFile { columns: layout, readings: Readings.new(real, interval) }
}

// Returns the standard time of each row, and the steps between them.
fn read_times(
  take reader: csv.Reader,
  column: Int,
  has_daylight_saving: Bool,
) -> (List<Int>, Steps) {
  var times = List<Int>(), steps = Steps.new()
  while reader.next() {
    now = clock.read(reader.row[column], reader.line, times.last(), has_daylight_saving)
    if times.last() is some(before) { steps.add(Step { minutes: now - before, line: reader.line }) }
    times.push(now)
  }

  (times, steps)
}

fn open(text: Str) -> csv.Reader {
  var reader = csv.named_reader(text, ',')
  reader.rename_columns(name => name.trim().lower_ascii())
  reader
}
