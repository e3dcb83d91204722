// Dates, times and trips, written as they are in a house file. A mistyped one panics.
import time { Date }
import ../schedule { ClockTime, Hours }
import ../trips { Trip }

pub fn date_from(text: Str) -> Date { Date.read(text) else panic("that's a date") }

pub fn time_from(text: Str) -> ClockTime { ClockTime.read(text) else panic("that's a time") }

pub fn hours_from(text: Str) -> Hours { Hours.read(text) else panic("those are hours") }

pub fn trip(from: Str, to: Str) -> Trip { Trip { from: date_from(from), to: date_from(to) } }
