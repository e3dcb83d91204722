// Made-up jobs for the audit. Each keeps its own record of the readings that it writes as CSV.
import random
import time { Date }
import ../control { Control, Rating }
import ../cycle
import ../heater { Deadband, Design, Element, Setting, Thermostat }
import ../house { Air, House, Mains, Warm, Water }
import ../power { Reading, Watts }
import ../showers { Draw }
import ../tank { Shape }
import ../tariff { Tariff }
import ../trips { Trip }

// The parts of a house that are generated. Heights are percentages, so that they fit any tank.
type Percent = Int where 0 <= it <= 98
type FewDraws = List<Draw> where it.size <= 3

pub data Part { watts: Rating, low: Percent, high: Percent, degrees: Setting, deadband: Deadband }

fn Part.fitted(self, shape: Shape, above_mm: Int) -> Element {
  span = shape.height_mm - 1 - above_mm
  height_mm = above_mm + span * min(@low, @high) / 100
  thermostat_mm = above_mm + span * max(@low, @high) / 100
  thermostat = Thermostat { height_mm: thermostat_mm, degrees: @degrees, deadband: @deadband }
  Element { watts: @watts, height_mm, thermostat }
}

pub data HouseParts {
  shape: Shape,
  bottom: Part,
  top: Part?,
  rule: cycle.Rule,
  showers: FewDraws,
  other_uses: FewDraws,
  comfort: (Warm, Warm),
  mains: [Mains; 12],
  air: [Air; 12],
  has_monthly_mains: Bool,
  has_monthly_air: Bool,
  prices: Tariff,
  wiring: Control,
}

pub fn HouseParts.house(self) -> House {
  bottom = @bottom.fitted(@shape, 0)
  top = @top.map(part => part.fitted(@shape, bottom.height_mm + 1))
  House {
    heater: Design { tank: @shape, bottom, top, cycle: @rule },
    water: Water {
      showers: @showers,
      other_uses: @other_uses,
      shower_degrees: max(@comfort.0, @comfort.1),
      too_cool_below: min(@comfort.0, @comfort.1),
      mains_degrees: @mains[..if @has_monthly_mains { 12 } else { 1 }],
      air_degrees: @air[..if @has_monthly_air { 12 } else { 1 }],
    },
    tariff: @prices,
    options: [if top is none { Control { ..@wiring, top_hours: [] } } else { @wiring }],
  }
}

// `minutes` has the reading in force during each minute of the dates. There are no dates if so many
// days are all zeros that the file has to be refused.
pub data Recording { dates: List<Date>, minutes: List<Reading>, csv: Text }

// The roof makes up to each day's `sunshine` from 09:00 to 15:00, and the house uses up to
// `demand`. Both change from row to row, so that a reading from the wrong row gives a wrong answer.
pub fn record(
  first: Date,
  interval: Int,
  sunshine: [Watts],
  demand: Watts,
  seed: Int,
) -> Recording {
  var rng = random.new(seed)
  var csv = "time,solar_kw,house_kw\n", logged = Map<Int, List<Reading>>()
  for index, peak in sunshine {
    date = first.plus_days(index) else panic("that's a date")
    var minutes = List<Reading>()
    for row in 0..1440 / interval {
      (hour, minute) = (row * interval / 60, row * interval % 60)
      solar = if 9 <= hour < 15 { min(rng.below(2 * peak + 1), peak) } else { 0 }
      reading = Reading { solar, house: rng.below(demand + 1) }
      minutes.grow_by(interval, reading)
      csv.add("{date} {hour.zero_pad(2)}:{minute.zero_pad(2)},")
      csv.add("{F64(reading.solar) / 1000.0},{F64(reading.house) / 1000.0}\n")
    }

    if minutes.any(reading => reading.solar + reading.house > 0) { logged[index] = minutes }
  }

  // A day of zeros is missing. It's left out at either end, and elsewhere copies another day.
  var made = Recording { dates: [], minutes: [], csv }
  real = logged.keys()
  (some(start), some(last)) = (real.first(), real.last()) else return made
  if 2 * real.size < last + 1 - start { return made }
  for index in start..=last {
    source = real.min_by(day => ((day - index) % 7 != 0, (day - index).abs(), day))
      else panic("there's a real day")
    made.dates.push(first.plus_days(index) else panic("that's a date"))
    made.minutes.extend(logged[source])
  }

  made
}

const intervals = [5, 30, 60, 1, 2, 3, 4, 6, 10, 12, 15, 20]

type IntervalIndex = Int where 0 <= it < 12
type StartYear = Int where 0 <= it < 9999
type Sunshine = List<Watts> where 1 <= it.size <= 10

pub data RecordingParts {
  year: StartYear,
  month: time.Month,
  interval: IntervalIndex,
  sunshine: Sunshine,
  demand: Watts,
  seed: u16,
}

// The month ends halfway through the days.
pub fn RecordingParts.first_date(self) -> Date {
  day = time.days_in_month(@year, @month) - (@sunshine.size - 1) / 2
  Date { year: @year, month: @month, day }
}

pub fn RecordingParts.recording(self) -> Recording {
  record(@first_date(), intervals[@interval], @sunshine, @demand, @seed)
}

// Days from the first of a recording, which reach past the uncounted days at either end.
type Offset = Int where -9 <= it <= 11

pub data TripParts { one_end: Offset, other_end: Offset }
pub type FewTrips = List<TripParts> where 1 <= it.size <= 3

pub fn TripParts.near(self, first: Date) -> Trip {
  Trip {
    from: first.plus_days(min(@one_end, @other_end)) else panic("that's a date"),
    to: first.plus_days(max(@one_end, @other_end)) else panic("that's a date"),
  }
}
