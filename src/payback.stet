// Whether an option that costs more to install pays for itself.
import unicode
import ./cycle
import ./readings { Readings }
import ./report { dollars }
import ./totals { Outcome }

type Verdict = months(Int) | does_not_pay | cycle_overdue

// Says how long the upgrade's savings take to cover its extra price, in whole months.
fn verdict(extra_cents: Size, yearly_saving_cents: Int, is_overdue: Bool) -> Verdict {
  // Nobody is sold a saving that comes from missed cycles, or told of a payback that's too soon.
  claim (result is :months(_)) == (not is_overdue and yearly_saving_cents > 0)
  claim if result is :months(months) {
    (months - 1) * yearly_saving_cents < 12 * extra_cents <= months * yearly_saving_cents
  }

  if is_overdue { return :cycle_overdue }
  if yearly_saving_cents <= 0 { return :does_not_pay }
  :months((12 * extra_cents).ceil_div(yearly_saving_cents))
}

fn Verdict.words(self) -> Text {
  match self {
    :months(0) => "at once"
    :months(months) if months < 12 => "{months} mo"
    :months(months) => "{(months / 12).with_commas()} yr {months % 12} mo"
    :does_not_pay => "never"
    :cycle_overdue => "cycle overdue"
  }
}

fn per_year(amount: Int, day_count: Int) -> Int {
  amount.mul_div(365, day_count, :half_even) else panic("a year's amount fits in an Int")
}

// Sets each option against every one that's cheaper to install. In a tie, the later is the upgrade.
pub fn section(outcomes: [Outcome], readings: Readings, rule: cycle.Rule) -> Text {
  // Nobody is sold a payback that rests on too many guesses.
  claim if 10 * readings.tally().filled > readings.tally().total {
    result == ""
      or result == "A payback needs at least {max(7, rule.every_days)} days of readings.\n"
      or result == "A payback needs at least 90% of the readings.\n"
  }

  if outcomes.size < 2 { return "" }

  // Fewer days would give some weekdays or a cycle too much weight.
  days_needed = max(7, rule.every_days)
  if readings.day_count() < days_needed {
    return "A payback needs at least {days_needed} days of readings.\n"
  }

  tally = readings.tally()
  if 10 * tally.filled > tally.total { return "A payback needs at least 90% of the readings.\n" }

  var rows: List<List<Text>> = [
    ["Upgrade", "Instead of", "Extra price", "Saves a year", "Cool showers a year", "Pays back in"],
  ]

  by_price = outcomes.sorted_by(outcome => outcome.control.install_dollars.units)
  for at, upgrade in by_price {
    for plain in by_price[..at] { rows.push(row(upgrade, plain)) }
  }

  unicode.format_table(rows, [:left, :left, :right, :right, :right, :right]) + caveats(readings)
}

fn row(upgrade: Outcome, plain: Outcome) -> List<Text> {
  // Even one overdue day on either side keeps a payback from being shown, whatever is saved.
  claim result.size == 6 and result[0] == upgrade.control.name and result[1] == plain.control.name
  claim if upgrade.days.any(day => day.is_cycle_overdue) { result[5] == "cycle overdue" }
  claim if plain.days.any(day => day.is_cycle_overdue) { result[5] == "cycle overdue" }

  with_upgrade = totals.add_up(upgrade.days)
  without = totals.add_up(plain.days)
  extra_cents = upgrade.control.install_dollars.units - plain.control.install_dollars.units
  saving = per_year(without.cents - with_upgrade.cents, upgrade.days.size)
  more_cool = per_year(with_upgrade.too_cool - without.too_cool, upgrade.days.size)
  is_overdue = with_upgrade.overdue_days > 0 or without.overdue_days > 0
  [
    upgrade.control.name,
    plain.control.name,
    dollars(extra_cents),
    dollars(saving),
    change_in_words(more_cool),
    verdict(extra_cents, saving, is_overdue).words(),
  ]
}

fn change_in_words(change: Int) -> Text {
  if change == 0 { return "same" }
  "{change.abs().with_commas()} {if change > 0 { "more" } else { "fewer" }}"
}

fn caveats(readings: Readings) -> Text {
  var text = ""
  day_count = readings.day_count()
  if day_count < 365 or day_count % 365 > 30 {
    text.add(
      "Note: a year is scaled from {day_count} days, which don't cover the seasons evenly.\n"
    )
  }

  if readings.interval_minutes > 5 {
    text.add(
      "Note: {readings.interval_minutes}-minute readings hide passing clouds and appliances, "
        + "which flatters a daytime timer.\n"
    )
  }

  text
}
