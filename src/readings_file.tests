import time
import ./testing/edits { edited }
import ./testing/moments { day_first, daylight_clock, moment, times, year_first }
import ./testing/parsing { readings_from }
import ./testing/portal { export, in_kilowatts, numbered_rows }
import ./testing/weather { demand, solar }

test "a spreadsheet's way of writing the file reads the same" {
  spaced = edited(edited(numbered_rows(), " ", "T"), ":00,", ":00:00, ")
  text = edited(edited(spaced, "\n", ",note\r\n"), "time,", "Time, ")
  file = parse("\u{feff}" + text, has_daylight_saving: false)
  expect file.readings == readings_from(numbered_rows())
  expect file.columns.ignored_count == 1 and not file.columns.has_heater()
}

test "the same readings are read alike in any unit, date form or clock" {
  month: time.Month = each(4, 10)
  interval = each(6, 30, 60)
  has_daylight_saving = each(false, true)
  is_day_first = each(false, true)
  (unit, factor, places) =
    each(("kw", 1, 3), ("w", 1, 0), ("kwh", interval / 6, 4), ("wh", interval / 6, 1))
  starts = times(moment(month, 3), moment(month, 7, 9), interval)
    .filter(now => not (moment(month, 5, 9) <= now < moment(month, 5, 12)))
  text = export("solar_{unit},house_{unit},heater_{unit}", starts, now => {
    shown = if has_daylight_saving { daylight_clock(now) } else { now }
    powers = [solar(now), demand(now) + 2400, 2400].map(watts => "{watts * factor}e-{places}")
    "{if is_day_first { day_first(shown) } else { year_first(shown) }},{powers.join(",")}"
  })

  file = parse(text, has_daylight_saving)
  expect file.readings == readings_from(in_kilowatts(starts)) and file.columns.ignored_count == 0
}
