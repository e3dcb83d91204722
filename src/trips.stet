// When the household is away.
import json { Json }
import time { Date }
import ./readings { Readings }

// Whole days, with both dates included.
pub data Trip { from: Date, to: Date } where from <= to, "has `to` before `from`"
pub Trip is Json

// A day outside the readings is away if the day whose readings it borrows is.
pub fn is_away(trips: [Trip], readings: Readings, day: Int) -> Bool {
  recorded = readings.recorded_day(day)
  trips.any(trip => trip.from.day_number() <= recorded <= trip.to.day_number())
}
