// Reads the CSV file that a monitoring portal exports.
import csv
import ./bad_line { BadLine }
import ./clock
import ./columns { Columns }
import ./gaps { Real }
import ./readings { Readings }

pub data ReadingsFile { columns: Columns, readings: Readings }

pub fn parse(text: Str, has_daylight_saving: Bool) -> ReadingsFile {
  var reader = open(text), real = List<Real>()
  layout = Columns.new(reader)

  // The times are read first, since it takes all of them to find the interval.
  timeline = clock.read_timeline(open(text), layout.time, has_daylight_saving, layout.has_energy())
  var index = 0
  while reader.next() {
    if timeline.problem(index) is some(reason) { fail BadLine { line: reader.line, reason } }
    if layout.reading(reader, timeline.interval) is some(reading) {
      real.push(Real { start: timeline.times[index], reading })
    }

    index += 1
  }

  gaps.drop_outages(edit real)
  ReadingsFile { columns: layout, readings: Readings.new(real, timeline.interval) }
}

fn open(text: Str) -> csv.Reader {
  var reader = csv.named_reader(text, ',')
  reader.rename_columns(name => name.trim().lower_ascii())
  reader
}
