// Finding the readings' interval, and refusing rows that don't keep to it.
import server/scenarios { CommandResult }
import ./schedule { MinuteOfDay, minute_of }
import ./testing/commands { refusal, run_on }
import ./testing/edits { edited }
import ./testing/houses { sunny_house }
import ./testing/moments { daylight_clock, moment, times, year_first }
import ./testing/parsing { parsed, problem, readings_from }
import ./testing/portal { export, numbered_rows, rows_at }

test "the interval is the commonest step, and the shortest in a tie" {
  (minutes, interval): (List<MinuteOfDay>, Int) = each(
    ([0, 60, 90, 120], 30),
    ([0, 5, 35, 65], 30),
    ([0, 30, 60, 75, 90], 15),
    ([0, 15, 30, 60, 90], 15),
  )

  var steps = Steps.new()
  for at in 1..minutes.size {
    steps.add(Step { minutes: minutes[at] - minutes[at - 1], line: at + 2 })
  }

  expect steps.interval() == interval
}

test "a row that's between intervals is refused" {
  reason = "the time must be a whole number of 60-minute intervals from midnight"
  expect problem(edited(numbered_rows(), "28 01:00", "28 00:07")) == "line 3: {reason}"
  expect problem(edited(numbered_rows(), ":00,", ":30,")) == "line 2: {reason}"
}

test "an interval that doesn't divide an hour is refused" {
  step = each(7, 45, 120)
  expect problem(rows_at([0, step, 2 * step, 2 * step + 1])).starts_with("line 3: the interval")
}

// The solar watt hours in each half hour from 06:00.
const half_hours = [
  120, 420, 720, 960, 1200, 1440, 1680, 1800, 1980, 2100, 2160, 2220, 2220, 2160, 2100, 1980, 1800,
  1680, 1440, 1200, 960, 720, 420, 120,
]

// Two days of energy readings, of which the first lacks the rows at half past 6 to `last_hour`.
// If they're merged, the row before has their energy too.
fn thinned(last_hour: Int, is_merged: Bool) -> Text {
  thin = times(moment(3, 2, 6), moment(3, 2, last_hour + 1), 60)
  starts = times(moment(3, 2), moment(3, 4)).filter(now => not thin.has(now - 30))
  export("solar_wh,house_wh", starts, now => {
    at = minute_of(now) / 30
    count = if is_merged and thin.has(now) { 2 } else { 1 }
    solar = if 12 <= at < 36 { half_hours[at - 12..at - 12 + count].sum() } else { 0 }
    "{year_first(now)},{solar},{180 * count}"
  })
}

test "twelve hourly steps among half hours of energy are refused" with scenarios {
  message = "power.csv: line 26: the interval changes from 30 to 60 minutes: "
    + "give energy at one interval throughout, or give power in W or kW"
  expect run_on(sunny_house(), thinned(last_hour: 17, is_merged: true)) == refusal(message)
}

test "eleven hourly steps among half hours of energy are filled as gaps" with scenarios {
  stdout = """
    Hot water from 2026-03-02 to 2026-03-03 (2 days)
    Note: filled in 11 of 96 readings.

                          Day timer  Diverter
    Cost                      $0.64     $0.65
    Comfortable showers           8         8
    Too cool showers              0         0
    Solar used (kWh)           15.9      16.3
    Grid used (kWh)             0.0       0.0
      by forced cycles          0.0       0.0
    Days using the grid           0         0
    Days forcing a cycle          0         0
    Heat to taps (kWh)         13.4      13.4
    Heat lost (kWh)             2.5       2.8

    A payback needs at least 7 days of readings.

    """

  expect run_on(sunny_house(), thinned(last_hour: 16, is_merged: false)) == CommandResult { stdout }
}

type Intervals = Int where 1 <= it <= 3
type StepCount = Int where 1 <= it <= 13

// Some equal steps in a row, in a file whose interval is 5 minutes.
data Stretch { intervals: Intervals, steps: StepCount }
type Unit = w | kw | wh | kwh

// 600 W, for 5 minutes.
table steady_cell(unit: Unit) -> Str {
  :w   => "600"
  :kw  => "0.6"
  :wh  => "50"
  :kwh => "0.05"
}

test "energy is refused at the twelfth equal long step, and otherwise reads as power does" (
  stretches: [Stretch; 4],
  units: [Unit; 3],
  is_april: Bool,
  has_daylight_saving: Bool,
) {
  // The stretches begin an hour before the clocks change.
  first = if is_april { moment(4, 4) } else { moment(10, 3) }
  var starts = times(first, first + 25 * 60, 5)
  for stretch in stretches {
    for _ in 0..stretch.steps { starts.push(starts[starts.size - 1] + 5 * stretch.intervals) }
  }

  starts += times(starts[starts.size - 1] + 5, first + 2 * 1440, 5)
  as_written = parsed(steady(units, starts, has_daylight_saving), has_daylight_saving)
  for end in 12..starts.size {
    steps = List.filled_by(12, back => starts[end - back] - starts[end - back - 1])
    if units.any(unit => unit is :wh | :kwh) and steps.all(step => 5 < step == steps[0]) {
      expect as_written is :refused(why) and why.starts_with("line {end + 2}: the interval changes")
      return
    }
  }

  expect as_written == :accepted(readings_from(steady([:w, :w, :w], starts, false)))
}

// The rows that are on the hour are blank, since those make steps too.
fn steady(units: [Unit], starts: [Int], has_daylight_saving: Bool) -> Text {
  export("solar_{units[0].name},house_{units[1].name},heater_{units[2].name}", starts, now => {
    shown = year_first(if has_daylight_saving { daylight_clock(now) } else { now })
    if now % 60 == 0 { "{shown},,," } else { "{shown},{units.map(steady_cell).join(",")}" }
  })
}
