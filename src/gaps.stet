// Decides which days the real readings cover, and fills in those that are missing from them.
import ./readings { Interval, Reading }
import ./schedule { ClockTime, minutes_per_day }

// A reading that the file gives, and the standard time at which it starts.
pub data Real { start: Int, reading: Reading }

// A slot for each interval of the remaining days. A missing reading's is none.
pub data Grid { first_day: Int, slots: List<Reading?> }

pub type Refusal = no_days | mostly_missing(missing: Int, total: Int) | no_day_has(ClockTime)

Refusal is Shown {
  fn text(self) -> Text {
    match self {
      :no_days => "the readings must cover one or more days, at least from 01:00 to 23:00"
      :mostly_missing(missing, total) =>
        "over half the readings are missing: {missing.with_commas()} of {total.with_commas()}"
      :no_day_has(needed) => "no day has a reading at {needed}, so that gap can't be filled"
    }
  }
}

// The readings have to be in order, and each a whole number of intervals from midnight.
pub fn lay_out(real: [Real], interval: Interval) -> Grid {
  if real.is_empty() { fail Refusal.no_days }

  // The first day may lack its first hour, and the last day its last.
  first_day = (real[0].start - 60).ceil_div(minutes_per_day)
  end_day = schedule.day_of(real[real.size - 1].start + interval + 60)
  if end_day <= first_day { fail Refusal.no_days }

  // This is counted before the slots are made, since one mistyped year could call for billions.
  total = (end_day - first_day) * minutes_per_day / interval
  missing = total - real.count(row => first_day <= schedule.day_of(row.start) < end_day)
  if 2 * missing > total { fail Refusal.mostly_missing(missing, total) }

  var slots: List<Reading?> = List.filled(total, none)
  for row in real {
    if first_day <= schedule.day_of(row.start) < end_day {
      slots[(row.start - first_day * minutes_per_day) / interval] = row.reading
    }
  }

  Grid { first_day, slots }
}

pub fn fill(slots: [Reading?], interval: Interval) -> List<Reading> {
  per_day = minutes_per_day / interval
  weeks_away = nearest_real(slots, 7 * per_day)
  days_away = nearest_real(slots, per_day)
  var rows = List<Reading>()
  for at, slot in slots {
    if slot is some(reading) {
      rows.push(reading)
      continue
    }

    source = (beside_short_gap(slots, at, 60 / interval) else weeks_away[at] else days_away[at])
      else fail Refusal.no_day_has(ClockTime { minute: schedule.minute_of(at * interval) })
    rows.push(slots[source] else panic("only real readings are copied"))
  }

  rows
}

// The slot that the gap around `at` repeats, unless that gap has more than `longest` slots.
fn beside_short_gap(slots: [Reading?], at: Size, longest: Size) -> Size? {
  var start = at, end = at + 1
  while end - start <= longest and start > 0 and slots[start - 1] is none { start -= 1 }
  while end - start <= longest and end < slots.size and slots[end] is none { end += 1 }
  if end - start > longest { return none }
  if start > 0 { start - 1 } else { end }
}

// For each slot, the nearest real one that's whole periods away. The earlier wins a tie.
// It sweeps once each way, since a search from each slot would be slow in years of gaps.
fn nearest_real(slots: [Reading?], period: Size) -> List<Size?> {
  var nearest = List<Size?>()
  for at, slot in slots {
    nearest.push(
      if slot is not none { at } else if at >= period { nearest[at - period] } else { none }
    )
  }

  for at in reverse 0..slots.size {
    if at + period < slots.size and nearest[at + period] is some(other) {
      if nearest[at] is not some(earlier) or (other - at).abs() < at - earlier {
        nearest[at] = other
      }
    }
  }

  nearest
}
