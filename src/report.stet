// The comparison that the customer sees.
import time
import unicode
import ./columns { Columns }
import ./export_limit
import ./power { Watts }
import ./readings { Readings, Tally }
import ./totals { Outcome }
import ./trips { Trip }

type Dollars = Decimal(2)

pub fn dollars(cents: Int) -> Text {
  sign = if cents < 0 { "-" } else { "" }
  "{sign}${Dollars.units(cents.abs()).text().with_commas()}"
}

pub fn kilowatt_hours(joules: Int) -> F64 { F64(joules) / 3_600_000.0 }

fn energy_cell(joules: Int) -> Text { kilowatt_hours(joules).to_fixed(1).with_commas() }

// Lines up a column of labels, and then columns of figures.
fn line_up(rows: [List<Text>]) -> Text {
  unicode.format_table(rows, List.filled_by(rows[0].size, at => if at == 0 {
    :left
  } else {
    :right
  }))
}

pub fn heading(readings: Readings) -> Text {
  first = time.Date.from_day_number(readings.first_day)
  last = time.Date.from_day_number(readings.end_day() - 1)
  "Hot water from {first} to {last} ({readings.day_count().with_noun("day", "days")})\n"
}

pub fn filled_note(tally: Tally) -> Text {
  if tally.filled == 0 { return "" }
  "Note: filled in {tally.filled.with_commas()} of {tally.total.with_commas()} readings.\n"
}

pub fn away_note(away: [Trip], readings: Readings) -> Text {
  if away.is_empty() { return "" }
  count = trips.days_away(away, readings)
  "Note: away on {count.with_commas()} of {readings.day_count().with_noun("day", "days")}.\n"
}

// With no heater column, one that was ignored could be the heater under another name.
pub fn ignored_note(layout: Columns) -> Text {
  if layout.has_heater() or layout.ignored_count == 0 { return "" }
  ignored = layout.ignored_count.with_noun("column", "columns")
  "Note: ignored {ignored}, and found no heater column such as heater_kw.\n"
}

pub fn limit_note(limit_watts: Watts?, readings: Readings) -> Text {
  limit = limit_watts else return ""
  count = export_limit.count_at(limit, readings)
  total = readings.tally().total
  if not export_limit.needs_note(count, total) { return "" }
  "Note: {count.with_commas()} of {total.with_commas()} readings sit at the export limit, "
    + "so solar may be understated.\n"
}

pub fn comparison(outcomes: [Outcome]) -> Text {
  sums = outcomes.map(outcome => totals.add_up(outcome.days))
  line_up([
    row("", outcomes, outcome => outcome.control.name),
    row("Cost", sums, sum => dollars(sum.cents)),
    row("Comfortable showers", sums, sum => sum.comfortable.with_commas()),
    row("Too cool showers", sums, sum => sum.too_cool.with_commas()),
    row("Solar used (kWh)", sums, sum => energy_cell(sum.solar)),
    row("Grid used (kWh)", sums, sum => energy_cell(sum.grid)),
    row("  by forced cycles", sums, sum => energy_cell(sum.grid_for_cycle)),
    row("Days using the grid", sums, sum => sum.grid_days.with_commas()),
    row("Days forcing a cycle", sums, sum => sum.forced_days.with_commas()),
    row("Heat to taps (kWh)", sums, sum => energy_cell(sum.delivered)),
    row("Heat lost (kWh)", sums, sum => energy_cell(sum.lost)),
  ])
}

fn row<T>(label: Str, items: [T], cell: fn(T) -> Text) -> List<Text> {
  var cells: List<Text> = [label]
  for item in items { cells.push(cell(item)) }
  cells
}

// Shows the seasons, since a diverter that's free in summer may leave showers cool in winter.
pub fn by_month(outcomes: [Outcome], readings: Readings) -> Text {
  var rows: List<List<Text>> = [row("Month", outcomes, outcome => outcome.control.name)]
  var start = 0
  while start < readings.day_count() {
    date = time.Date.from_day_number(readings.first_day + start)
    days_left = time.days_in_month(date.year, date.month) - date.day + 1
    end = min(start + days_left, readings.day_count())
    rows.push(row("{date.year_month()}", outcomes, outcome => {
      sum = totals.add_up(outcome.days[start..end])
      if sum.too_cool == 0 {
        dollars(sum.cents)
      } else {
        "({sum.too_cool} cool) {dollars(sum.cents)}"
      }
    }))

    start = end
  }

  line_up(rows)
}

pub fn overdue_warnings(outcomes: [Outcome]) -> Text {
  var text = ""
  for outcome in outcomes {
    overdue = totals.add_up(outcome.days).overdue_days
    if overdue == 0 { continue }
    text.add(
      "Warning: with {outcome.control.name}, the high-temperature cycle was overdue on "
        + "{overdue.with_noun("day", "days")}.\n  Start it earlier, or fit a stronger element.\n"
    )
  }

  text
}

test dollars {
  5       => "$0.05"
  123_456 => "$1,234.56"
  -50     => "-$0.50"
}
