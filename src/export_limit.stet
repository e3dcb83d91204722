// Whether an inverter may have been holding solar power back, which it doesn't record.
import ./power { Reading, Watts }
import ./readings { Readings }

// A reading this close to the limit, on either side, sits at it.
const margin_watts = 50

// Up to one reading in this many may sit at the limit without a note.
const tolerated_one_in = 20

pub fn count_at(limit: Watts, readings: Readings) -> Size {
  readings.count(reading => sits_at(limit, reading))
}

fn sits_at(limit: Watts, reading: Reading) -> Bool {
  reading.solar > 0 and (reading.solar - reading.house - limit).abs() <= margin_watts
}

pub fn needs_note(count_at_limit: Size, total: Size) -> Bool {
  count_at_limit * tolerated_one_in > total
}
