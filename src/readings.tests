import ./testing/edits { edited }
import ./testing/moments { day_first, daylight_clock, moment, times, year_first }
import ./testing/parsing { readings_from }
import ./testing/portal { export, in_kilowatts, numbered_rows }
import ./testing/weather { demand, solar }

test "a reading holds from its time until the next" {
  readings = readings_from(numbered_rows())
  first = readings.first_day
  expect "{time.Date.from_day_number(first)}" == "2026-02-28" and readings.day_count() == 2
  expect readings.at(first, 59) == Reading { solar: 0, house: 10 }
  expect readings.at(first, 60).solar == 1 and readings.at(first + 1, 1439).solar == 47
}

test "the readings repeat before and after their days" {
  readings = readings_from(numbered_rows())
  expect readings.at(readings.first_day - 1, 0).solar == 24
  expect readings.at(readings.end_day(), 0).solar == 0
}

test "a spreadsheet's way of writing the file reads the same" {
  spaced = edited(edited(numbered_rows(), " ", "T"), ":00,", ":00:00, ")
  text = edited(edited(spaced, "\n", ",note\r\n"), "time,", "Time, ")
  expect readings_from("\u{feff}" + text)
    == Readings { ..readings_from(numbered_rows()), suspect_columns: 1 }
}

test "the same readings are read alike in any unit, date form or clock" {
  month: time.Month = each(4, 10)
  interval = each(6, 30, 60)
  has_daylight_saving = each(false, true)
  is_day_first = each(false, true)
  (unit, factor, places) =
    each(("kw", 1, 3), ("w", 1, 0), ("kwh", interval / 6, 4), ("wh", interval / 6, 1))
  starts = times(moment(month, 3), moment(month, 7, 9), interval)
    .filter(now => not (moment(month, 5, 9) <= now < moment(month, 5, 12)))
  text = export("solar_{unit},house_{unit},heater_{unit}", starts, now => {
    shown = if has_daylight_saving { daylight_clock(now) } else { now }
    powers = [solar(now), demand(now) + 2400, 2400].map(watts => "{watts * factor}e-{places}")
    "{if is_day_first { day_first(shown) } else { year_first(shown) }},{powers.join(",")}"
  })

  expect readings_from(text, has_daylight_saving) == readings_from(in_kilowatts(starts))
}
