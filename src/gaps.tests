import random

// Real readings from `start` until `end`. Each one's solar power is its minute.
fn span(start: Int, end: Int, interval: Int = 30) -> List<Real> {
  List.filled_by((end - start) / interval, index => real_at(start + index * interval))
}

fn real_at(start: Int) -> Real {
  Real { start, reading: Reading { solar: start, house: start + 1 } }
}

fn filled(real: [Real], interval: Interval = 30) -> List<Reading> {
  fill(lay_out(real, interval).slots, interval)
}

const day = 1440

test "a day at either end may lack an hour, and no more" {
  interval: Interval = each(1, 30, 60)
  whole = lay_out(span(60, 3 * day - 60, interval), interval)
  expect whole.first_day == 0 and whole.slots.size * interval == 3 * day
  cut = lay_out(span(60 + interval, 3 * day - 60 - interval, interval), interval)
  expect cut.first_day == 1 and cut.slots.size * interval == day
  expect lay_out(span(720, day + 720, interval), interval) fails :no_days
}

test "a gap of an hour repeats the reading before, and a longer one comes from another day" {
  expect filled(span(0, 600) + span(660, 2 * day))[20..22].map(row => row.solar) == [570, 570]
  expect filled(span(0, 600) + span(690, 2 * day))[20].solar == day + 600
  expect filled(span(0, day - 60) + span(day + 30, 2 * day))[48].solar == 0
}

test "a day that's left out gives no reading, and makes no gap longer" {
  expect filled(span(720, each(day, 1200)) + span(day + 60, 2 * day))[0].solar == day + 60
  expect filled(span(120, day + 600) + span(day + 690, 2 * day)) fails :no_day_has(ClockTime {
    minute: 600,
  })
}

test "whole weeks away beats nearer days, and the earlier wins a tie" {
  (days, gone, source) = each((15, 7, 0), (15, 6, 13), (5, 2, 1))
  rows = filled(span(0, gone * day) + span((gone + 1) * day, days * day))
  expect rows[gone * 48 + 20].solar == source * day + 600
}

test "half the readings may be missing, and no more" {
  expect filled(span(0, day) + span(3 * day, 4 * day)).size == 192
  expect filled(span(0, day) + span(3 * day + 30, 4 * day + 720)) fails :mostly_missing(97, 192)
}

// The ticket's words, done slowly: the time of the real reading that's used at `now`.
fn model_source(kept: Set<Int>, start: Int, end: Int, interval: Int, now: Int) -> Int? {
  if kept.has(now) { return now }
  var before = now, after = now
  while before >= start and not kept.has(before) { before -= interval }
  while after < end and not kept.has(after) { after += interval }
  if after - (before + interval) <= 60 {
    return if before < start { after } else { before }
  }

  same_time = List.filled_by(end / day, index => index * day + now % day).filter(at => kept.has(at))
  same_time.min_by(at => ((at - now) % (7 * day) != 0, (at - now).abs(), at))
}

fn model(times: [Int], interval: Int) -> List<Reading>? {
  (first, last) = (try times.first(), try times.last())
  start = first - first % day + if first % day > 60 { day } else { 0 }
  end = last - last % day + if last % day + interval < 23 * 60 { 0 } else { day }
  kept = Set.of(times.filter(now => start <= now < end))
  if end <= start or 2 * kept.size * interval < end - start { return none }
  var rows = List<Reading>()
  for now in start..end by interval {
    rows.push(real_at(try model_source(kept, start, end, interval, now)).reading)
  }

  rows
}

// Up to a month with outages of minutes, hours or days. Some come back each day or week.
fn patchy_times(edit rng: random.Rng, interval: Int) -> List<Int> {
  end = (1 + rng.below(30)) * day - rng.below(120)
  var times = span(rng.below(4) * interval, end, interval).map(row => row.start)
  for _ in 0..rng.below(7) {
    (from, until) = (rng.below(end + day) - day, rng.below(3 * end))
    length = rng.below([90, 300, 3 * day][rng.below(3)])
    period = [day, 7 * day, 100 * day][rng.below(3)]
    times.retain(now => not (from <= now < until and (now - from) % period < length))
  }

  times
}

test "filling agrees with a plain model" (seed: u32) {
  var rng = random.new(seed)
  interval: Interval = [10, 20, 30, 60][rng.below(4)]
  times = patchy_times(edit rng, interval)
  rows = filled(times.map(real_at), interval) catch _ {
    expect model(times, interval) is none
    return
  }

  expect model(times, interval) == rows
}
