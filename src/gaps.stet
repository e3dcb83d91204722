// Decides which days the real readings cover, and fills in those that are missing from them.
import ./power { Interval, Reading }
import ./schedule { ClockTime, minutes_per_day }

// A reading that the file gives, and the standard time at which it starts.
pub data Real { start: Int, reading: Reading }

// A slot for each interval of the remaining days. A missing reading's is none.
pub data Grid { first_day: Int, slots: List<Reading?> }

pub type Refusal = no_days | mostly_missing(missing: Int, total: Int) | no_day_has(ClockTime)

Refusal is Shown {
  fn text(self) -> Text {
    match self {
      :no_days => "the readings must cover one or more days, at least from 01:00 to 23:00"
      :mostly_missing(missing, total) =>
        "over half the readings are missing: {missing.with_commas()} of {total.with_commas()}"
      :no_day_has(needed) => "no day has a reading at {needed}, so that gap can't be filled"
    }
  }
}

// Whether the readings are in order, and each is a whole number of intervals from midnight.
pub spec fn is_in_step(real: [Real], interval: Interval) -> Bool {
  60 % interval == 0
    and (every row in real { row.start % interval == 0 })
    and every later in 0..real.size {
      every at in 0..later { real[at].start < real[later].start }
    }
}

// Drops each day that has nothing but zeros, which is how some portals write an outage.
pub fn drop_outages(edit rows: List<Real>) {
  claim rows == (old rows).filter(row => has_power_on(old rows, row.start.floor_div(1440)))

  var live_days = Set<Int>()
  for index, row in rows {
    invariant every day: Int { live_days.has(day) == has_power_on(rows[..index], day) }

    if row.reading != Reading { solar: 0, house: 0 } { live_days.add(schedule.day_of(row.start)) }
  }

  rows.retain(row => live_days.has(schedule.day_of(row.start)))
}

spec fn has_power_on(rows: [Real], day: Int) -> Bool {
  any row in rows {
    row.start.floor_div(1440) == day and row.reading.solar + row.reading.house > 0
  }
}

pub fn lay_out(real: [Real], interval: Interval) -> Grid {
  // The first real reading's day is left out just if it starts after 01:00, and the last one's
  // just if it ends before 23:00.
  claim if succeeds and is_in_step(real, interval) {
    (first, last) = (real[0].start, real[real.size - 1].start)
    first_day = first.floor_div(1440) + if first.floor_mod(1440) > 60 { 1 } else { 0 }
    last_day = last.floor_div(1440) - if last.floor_mod(1440) + interval < 1380 { 1 } else { 0 }
    result.first_day == first_day
      and result.slots.size * interval == (last_day + 1 - first_day) * 1440
  }

  // Each slot has the real reading for its time, or none if there isn't one.
  claim if succeeds and is_in_step(real, interval) {
    is_laid_out(result.slots, result.first_day * 1440, interval, real)
  }

  if real.is_empty() { fail Refusal.no_days }

  // The first day may lack its first hour, and the last day its last.
  first_day = (real[0].start - 60).ceil_div(minutes_per_day)
  end_day = schedule.day_of(real[real.size - 1].start + interval + 60)
  if end_day <= first_day { fail Refusal.no_days }

  // This is counted before the slots are made, since one mistyped year could call for billions.
  total = (end_day - first_day) * minutes_per_day / interval
  missing = total - real.count(row => first_day <= schedule.day_of(row.start) < end_day)
  if 2 * missing > total { fail Refusal.mostly_missing(missing, total) }

  var slots: List<Reading?> = List.filled(total, none)
  for index, row in real {
    invariant if is_in_step(real, interval) {
      is_laid_out(slots, first_day * 1440, interval, real[..index])
    }

    if first_day <= schedule.day_of(row.start) < end_day {
      slots[(row.start - first_day * minutes_per_day) / interval] = row.reading
    }
  }

  Grid { first_day, slots }
}

spec fn is_laid_out(slots: [Reading?], start: Int, interval: Int, real: [Real]) -> Bool {
  every at, slot in slots {
    (every row in real {
      if row.start == start + at * interval { slot == row.reading }
    }) and (slot is none or any row in real { row.start == start + at * interval })
  }
}

pub fn fill(slots: [Reading?], interval: Interval) -> List<Reading> {
  // No real reading changes, and each filled one is a copy of a real one.
  claim if succeeds { result.size == slots.size }
  claim if succeeds {
    every at, row in result { slots[at] is none or slots[at] == row }
  }

  claim if succeeds {
    every row in result {
      any slot in slots { slot == row }
    }
  }

  // Which one it copies depends on how long its gap is.
  claim if succeeds {
    every at, row in result {
      every from in 0..=at {
        every until in at + 1..=slots.size {
          if is_gap(slots, from, until) {
            if (until - from) * interval <= 60 {
              slots[if from > 0 { from - 1 } else { until }] == row
            } else {
              is_from_best_day(slots, 1440 / interval, at, row)
            }
          }
        }
      }
    }
  }

  // A file with no gaps needn't pay for the two long lists below.
  if slots.all(slot => slot is not none) { return slots.map(slot => slot else panic("it's real")) }

  per_day = minutes_per_day / interval
  weeks_away = nearest_real(slots, 7 * per_day)
  days_away = nearest_real(slots, per_day)
  var rows = List<Reading>()
  for at, slot in slots {
    if slot is some(reading) {
      rows.push(reading)
      continue
    }

    source = (beside_short_gap(slots, at, 60 / interval) else weeks_away[at] else days_away[at])
      else fail Refusal.no_day_has(ClockTime { minute: schedule.minute_of(at * interval) })
    rows.push(slots[source] else panic("only real readings are copied"))
  }

  rows
}

spec fn is_from_best_day(slots: [Reading?], per_day: Int, at: Int, row: Reading) -> Bool {
  period = if is_nearest(slots, 7 * per_day, at, none) { per_day } else { 7 * per_day }
  every source, slot in slots {
    if is_nearest(slots, period, at, source) { slot == row }
  }
}

// The slot that the gap around `at` repeats, unless that gap has more than `longest` slots.
fn beside_short_gap(slots: [Reading?], at: Size, longest: Size) -> Size? {
  require at < slots.size, slots[at] is none
  claim every from in 0..=at {
    every until in at + 1..=slots.size {
      if is_gap(slots, from, until) {
        if until - from > longest {
          result is none
        } else {
          result is some(source) and source == if from > 0 { from - 1 } else { until }
        }
      }
    }
  }

  var start = at, end = at + 1
  while end - start <= longest and start > 0 and slots[start - 1] is none { start -= 1 }
  while end - start <= longest and end < slots.size and slots[end] is none { end += 1 }
  if end - start > longest { return none }
  if start > 0 { start - 1 } else { end }
}

// Whether these slots are all missing, and those on either side aren't.
spec fn is_gap(slots: [Reading?], from: Int, until: Int) -> Bool {
  every at, slot in slots {
    if from - 1 <= at <= until { (slot is none) == (from <= at < until) }
  }
}

// For each slot, the nearest real one that's whole periods away. The earlier wins a tie.
// It sweeps once each way, since a search from each slot would be slow in years of gaps.
fn nearest_real(slots: [Reading?], period: Size) -> List<Size?> {
  require period > 0
  claim result.size == slots.size
  claim every at, found in result { is_nearest(slots, period, at, found) }

  var nearest = List<Size?>()
  for at, slot in slots {
    invariant nearest.size == at
    invariant every done, found in nearest { is_nearest(slots[..done + 1], period, done, found) }

    nearest.push(
      if slot is not none { at } else if at >= period { nearest[at - period] } else { none }
    )
  }

  for at in reverse 0..slots.size {
    invariant nearest.size == slots.size
    invariant every left in 0..at { is_nearest(slots[..left + 1], period, left, nearest[left]) }
    invariant every done in at..slots.size { is_nearest(slots, period, done, nearest[done]) }

    if at + period < slots.size and nearest[at + period] is some(other) {
      if nearest[at] is not some(earlier) or (other - at).abs() < at - earlier {
        nearest[at] = other
      }
    }
  }

  nearest
}

spec fn is_nearest(slots: [Reading?], period: Int, at: Int, found: Size?) -> Bool {
  (found is not some(chosen) or can_stand_in(slots, period, at, chosen))
    and every other in 0..slots.size {
      if can_stand_in(slots, period, at, other) {
        found is some(source)
          and (source - at).abs() <= (other - at).abs()
          and (source <= other or (source - at).abs() < (other - at).abs())
      }
    }
}

spec fn can_stand_in(slots: [Reading?], period: Int, at: Int, other: Int) -> Bool {
  0 <= other < slots.size and slots[other] is not none and period > 0 and (other - at) % period == 0
}
