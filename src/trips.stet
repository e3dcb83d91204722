// When the household is away.
import json { Json }
import time { Date }
import ./readings { Readings }

// Whole days, with both dates included.
pub data Trip { from: Date, to: Date } where from <= to, "has `to` before `from`"
pub Trip is Json

// A day outside the readings is away if the day whose readings it borrows is.
pub spec fn cover(trips: [Trip], readings: Readings, day: Int) -> Bool {
  opaque
  if readings.day_count() <= 0 { return false }
  recorded = readings.first_day + (day - readings.first_day).floor_mod(readings.day_count())
  any trip in trips {
    trip.from.day_number() <= recorded and recorded <= trip.to.day_number()
  }
}

pub fn is_away(trips: [Trip], readings: Readings, day: Int) -> Bool {
  claim result == cover(trips, readings, day)

  recorded = readings.recorded_day(day)
  trips.any(trip => trip.from.day_number() <= recorded <= trip.to.day_number())
}

// Trips that miss the readings leave the household home on every day, even an uncounted one.
pub proof fn ignores_other_dates(trips: [Trip], readings: Readings, day: Int) {
  require every trip in trips {
    trip.to.day_number() < readings.first_day
      or trip.from.day_number() >= readings.first_day + readings.day_count()
  }

  claim not cover(trips, readings, day)
}

pub fn days_away(trips: [Trip], readings: Readings) -> Int {
  days = List.filled_by(readings.day_count(), index => readings.first_day + index)
  days.count(day => is_away(trips, readings, day))
}
