import random
import server/scenarios { CommandResult }
import ./testing/commands { output_of, refusal, run_on }
import ./testing/edits { edited }
import ./testing/houses { example_house, plain_house, sunny_house }
import ./testing/moments { moment, times }
import ./testing/parsing { problem, readings_from }
import ./testing/portal { hourly, in_kilowatts, numbered_rows, rows_at }
import ./testing/weather { arched_sun, flat_sun }

// Real readings from `start` until `end`. Each one's solar power is its minute.
fn span(start: Int, end: Int, interval: Int = 30) -> List<Real> {
  List.filled_by((end - start) / interval, index => real_at(start + index * interval))
}

fn real_at(start: Int) -> Real {
  Real { start, reading: Reading { solar: start, house: start + 1 } }
}

fn filled(real: [Real], interval: Interval = 30) -> List<Reading> {
  fill(lay_out(real, interval).slots, interval)
}

const day = 1440

test "a day at either end may lack an hour, and no more" {
  interval: Interval = each(1, 30, 60)
  whole = lay_out(span(60, 3 * day - 60, interval), interval)
  expect whole.first_day == 0 and whole.slots.size * interval == 3 * day
  cut = lay_out(span(60 + interval, 3 * day - 60 - interval, interval), interval)
  expect cut.first_day == 1 and cut.slots.size * interval == day
  expect lay_out(span(720, day + 720, interval), interval) fails :no_days
}

test "a gap of an hour repeats the reading before, and a longer one comes from another day" {
  expect filled(span(0, 600) + span(660, 2 * day))[20..22].map(row => row.solar) == [570, 570]
  expect filled(span(0, 600) + span(690, 2 * day))[20].solar == day + 600
  expect filled(span(0, day - 60) + span(day + 30, 2 * day))[48].solar == 0
}

test "a day that's left out gives no reading, and makes no gap longer" {
  expect filled(span(720, each(day, 1200)) + span(day + 60, 2 * day))[0].solar == day + 60
  expect filled(span(120, day + 600) + span(day + 690, 2 * day)) fails :no_day_has(ClockTime {
    minute: 600,
  })
}

test "whole weeks away beats nearer days, and the earlier wins a tie" {
  (days, gone, source) = each((15, 7, 0), (15, 6, 13), (5, 2, 1))
  rows = filled(span(0, gone * day) + span((gone + 1) * day, days * day))
  expect rows[gone * 48 + 20].solar == source * day + 600
}

test "half the readings may be missing, and no more" {
  expect filled(span(0, day) + span(3 * day, 4 * day)).size == 192
  expect filled(span(0, day) + span(3 * day + 30, 4 * day + 720)) fails :mostly_missing(97, 192)
}

// README.md's rules for gaps, done slowly: the time of the real reading that's used at `now`.
fn model_source(kept: Set<Int>, start: Int, end: Int, interval: Int, now: Int) -> Int? {
  if kept.has(now) { return now }
  var before = now, after = now
  while before >= start and not kept.has(before) { before -= interval }
  while after < end and not kept.has(after) { after += interval }
  if after - (before + interval) <= 60 {
    return if before < start { after } else { before }
  }

  same_time = List.filled_by(end / day, index => index * day + now % day).filter(at => kept.has(at))
  same_time.min_by(at => ((at - now) % (7 * day) != 0, (at - now).abs(), at))
}

fn model(times: [Int], interval: Int) -> List<Reading>? {
  (first, last) = (try times.first(), try times.last())
  start = first - first % day + if first % day > 60 { day } else { 0 }
  end = last - last % day + if last % day + interval < 23 * 60 { 0 } else { day }
  kept = Set.of(times.filter(now => start <= now < end))
  if end <= start or 2 * kept.size * interval < end - start { return none }
  var rows = List<Reading>()
  for now in start..end by interval {
    rows.push(real_at(try model_source(kept, start, end, interval, now)).reading)
  }

  rows
}

// Up to a month with outages of minutes, hours or days. Some come back each day or week.
fn patchy_times(edit rng: random.Rng, interval: Int) -> List<Int> {
  end = (1 + rng.below(30)) * day - rng.below(120)
  var times = span(rng.below(4) * interval, end, interval).map(row => row.start)
  for _ in 0..rng.below(7) {
    (from, until) = (rng.below(end + day) - day, rng.below(3 * end))
    length = rng.below([90, 300, 3 * day][rng.below(3)])
    period = [day, 7 * day, 100 * day][rng.below(3)]
    times.retain(now => not (from <= now < until and (now - from) % period < length))
  }

  times
}

test "filling agrees with a plain model" (seed: u32) {
  var rng = random.new(seed)
  interval: Interval = [10, 20, 30, 60][rng.below(4)]
  times = patchy_times(edit rng, interval)
  rows = filled(times.map(real_at), interval) catch _ {
    expect model(times, interval) is none
    return
  }

  expect model(times, interval) == rows
}

test "an absent row and a blank cell are filled alike" {
  absent = readings_from(edited(numbered_rows(), "2026-02-28 02:00,0.002,0.010\n", ""))
  expect absent.at(absent.first_day, 120) == Reading { solar: 1, house: 10 }
  expect readings_from(edited(numbered_rows(), "0.002,0.010", each(",0.5", "0.5,"))) == absent
}

test "part of a day is left out, even if it has blank rows" {
  expect readings_from(numbered_rows() + "2026-03-02 00:00,0,0\n2026-03-02 23:00,,\n")
    == readings_from(numbered_rows())
  expect readings_from(edited(numbered_rows(), "2026-02-28 00:00,0.000,0.010\n", "")).day_count()
    == 2
  expect readings_from(edited(edited(numbered_rows(), "0.000,", ","), "0.001,", ",")).day_count()
    == 1
}

test "a file with no day in it is refused" {
  expect problem("time,solar_kw,house_kw\n" + each("", "1/1/2026 0:00,0,0", "1/1/2026 0:00,,"))
    == "the readings must cover one or more days, at least from 01:00 to 23:00"
}

test "a mistyped year is refused without making room for its readings" {
  expect problem(rows_at([0, 1, 2]) + "9999-12-31 23:59,0,0.3\n")
    == "over half the readings are missing: 4,193,834,396 of 4,193,834,400"
}

test "filled readings are counted after the heading, and by --day for its own day" with scenarios {
  whole = hourly([4500, 900, 900].map(flat_sun))

  // These are at night, when every reading is the same, so only the note should differ.
  var patchy = copy whole
  for at in ["06-29 23:00", "06-30 00:00", "06-30 23:00"] {
    patchy = edited(patchy, "{at},0.000,", "{at},,")
  }

  plain = output_of(run_on(example_house(), whole, "--months"))
  expect run_on(example_house(), patchy, "--months").stdout
    == edited(plain, "(3 days)\n", "(3 days)\nNote: filled in 3 of 72 readings.\n")

  for (date, note) in [
    ("2026-06-29", "Note: filled in 1 of 24 readings.\n\n"),
    ("2026-06-30", "Note: filled in 2 of 24 readings.\n\n"),
    ("2026-07-01", ""),
  ] {
    expect run_on(example_house(), patchy, "--day {date}").stdout
      == note + run_on(example_house(), whole, "--day {date}").stdout
  }
}

test "--day runs on the readings that fill a short gap and a long one" with scenarios {
  starts = times(moment(5, 31, 13) + 30, moment(6, 2, 8))
    + times(moment(6, 2, 9), moment(6, 2, 11))
    + times(moment(6, 2, 12) + 30, moment(6, 3, 20))
    + times(moment(6, 3, 20) + 30, moment(6, 4, 9))
  stdout = """
    Note: filled in 5 of 48 readings.

    Diverter on 2026-06-02: each layer's °C at the end of the half hour
    From   bottom                                                  top
    00:00  16 17 19 24 30 38 45 51 54 56 58 58 58 58 58 58 58 58 58 58
    00:30  16 17 19 24 30 38 45 50 54 56 57 58 58 58 58 58 58 58 58 58
    01:00  16 17 20 24 31 38 45 50 54 56 57 58 58 58 58 58 58 58 58 58
    01:30  16 17 20 24 31 38 44 50 54 56 57 58 58 58 58 58 58 58 58 58
    02:00  16 17 20 24 31 38 44 50 53 56 57 57 58 58 58 58 58 58 58 58
    02:30  16 17 20 25 31 37 44 49 53 55 57 57 58 58 58 58 58 58 58 58
    03:00  16 17 20 25 31 37 44 49 53 55 57 57 57 58 58 58 58 58 58 58
    03:30  16 18 20 25 31 37 44 49 53 55 56 57 57 57 57 57 57 57 57 57
    04:00  16 18 20 25 31 37 44 49 52 55 56 57 57 57 57 57 57 57 57 57
    04:30  17 18 21 25 31 37 43 48 52 55 56 57 57 57 57 57 57 57 57 57
    05:00  17 18 21 25 31 37 43 48 52 54 56 57 57 57 57 57 57 57 57 57
    05:30  17 18 21 25 31 37 43 48 52 54 56 56 57 57 57 57 57 57 57 57
    06:00  17 18 21 25 31 37 43 48 52 54 56 56 57 57 57 57 57 57 57 57
    06:30  17 18 21 25 31 37 43 48 51 54 55 56 57 57 57 57 57 57 57 57
    07:00  15 18 18 18 18 19 22 25 30 35 40 45 49 52 54 55 56 56 57 57  90 L, bottom diverter 0.13 kWh
    07:30  16 22 22 22 22 22 22 25 30 35 40 45 49 52 54 55 56 56 56 57  bottom diverter 0.27 kWh
    08:00  16 25 25 25 25 25 25 26 30 35 40 45 48 51 54 55 56 56 56 56  bottom diverter 0.27 kWh
    08:30  17 28 28 28 28 28 28 28 30 35 40 44 48 51 53 55 56 56 56 56  bottom diverter 0.27 kWh
    09:00  18 32 32 32 32 32 32 32 32 35 40 44 48 51 53 55 55 56 56 56  bottom diverter 0.53 kWh
    09:30  19 37 37 37 37 37 37 37 37 37 40 44 48 51 53 54 55 56 56 56  bottom diverter 0.62 kWh
    10:00  21 43 43 43 43 43 43 43 43 43 43 44 48 51 53 54 55 56 56 56  bottom diverter 0.80 kWh
    10:30  23 48 48 48 48 48 48 48 48 48 48 48 48 51 53 54 55 55 56 56  bottom diverter 0.87 kWh
    11:00  25 49 49 49 49 49 49 49 49 49 49 49 49 50 53 54 55 55 56 56  bottom diverter 0.14 kWh
    11:30  27 49 49 49 49 49 49 49 49 49 49 49 49 50 52 54 55 55 55 56  bottom diverter 0.15 kWh
    12:00  29 50 50 50 50 50 50 50 50 50 50 50 50 50 52 54 55 55 55 55  bottom diverter 0.10 kWh
    12:30  31 54 54 54 54 54 54 54 54 54 54 54 54 54 54 54 54 55 55 55  bottom diverter 0.84 kWh
    13:00  33 57 57 57 57 57 57 57 57 57 57 57 57 57 57 57 57 57 57 57  bottom diverter 0.91 kWh
    13:30  35 60 60 60 60 60 60 60 60 60 60 60 60 60 60 60 60 60 60 60  bottom diverter 0.87 kWh
    14:00  37 62 62 62 62 62 62 62 62 62 62 62 62 62 62 62 62 62 62 62  bottom diverter 0.75 kWh
    14:30  39 65 65 65 65 65 65 65 65 65 65 65 65 65 65 65 65 65 65 65  bottom diverter 0.67 kWh
    15:00  42 66 66 66 66 66 66 66 66 66 66 66 66 66 66 66 66 66 66 66  bottom diverter 0.53 kWh
    15:30  44 68 68 68 68 68 68 68 68 68 68 68 68 68 68 68 68 68 68 68  bottom diverter 0.42 kWh
    16:00  46 69 69 69 69 69 69 69 69 69 69 69 69 69 69 69 69 69 69 69  bottom diverter 0.40 kWh
    16:30  48 70 70 70 70 70 70 70 70 70 70 70 70 70 70 70 70 70 70 70  bottom diverter 0.27 kWh
    17:00  49 70 70 70 70 70 70 70 70 70 70 70 70 70 70 70 70 70 70 70  bottom diverter 0.08 kWh
    17:30  51 68 69 69 69 69 69 69 69 69 69 69 69 69 69 69 69 69 69 69
    18:00  52 67 69 69 69 69 69 69 69 69 69 69 69 69 69 69 69 69 69 69
    18:30  53 65 69 69 69 69 69 69 69 69 69 69 69 69 69 69 69 69 69 69
    19:00  54 65 68 69 69 69 69 69 69 69 69 69 69 69 69 69 69 69 69 69
    19:30  55 64 68 69 69 69 69 69 69 69 69 69 69 69 69 69 69 69 69 69
    20:00  15 17 23 33 44 55 62 66 68 68 69 69 69 69 69 69 69 69 69 69  108 L
    20:30  16 18 23 33 44 54 62 66 68 68 69 69 69 69 69 69 69 69 69 69
    21:00  16 18 24 33 44 54 61 65 67 68 68 68 68 68 68 68 68 68 68 68
    21:30  16 18 24 33 44 54 61 65 67 68 68 68 68 68 68 68 68 68 68 68
    22:00  16 19 24 33 44 53 61 65 67 68 68 68 68 68 68 68 68 68 68 68
    22:30  16 19 24 33 43 53 60 64 67 68 68 68 68 68 68 68 68 68 68 68
    23:00  17 19 25 33 43 53 60 64 66 67 68 68 68 68 68 68 68 68 68 68
    23:30  17 19 25 33 43 52 59 64 66 67 68 68 68 68 68 68 68 68 68 68

    """

  var home = plain_house()
  home.options = home.options.filter(control => control.diverts_solar)
  expect run_on(home, in_kilowatts(starts), "--day 2026-06-02") == CommandResult { stdout }
}

test "--day refuses a last day that was left out for ending early" with scenarios {
  whole = hourly([arched_sun(4000); 2], "2026-03-02", house_watts: 400)
  csv = edited(whole, "2026-03-03 22:00,0.000,0.400\n2026-03-03 23:00,0.000,0.400\n", "")
  expect run_on(sunny_house(export_limit: 5000), csv, "--day 2026-03-03")
    == refusal("the readings don't include 2026-03-03")
}
