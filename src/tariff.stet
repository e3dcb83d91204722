// What power costs, and what an element adds to the bill.
import json { Json }
import ./power { Reading, Watts }
import ./schedule { Days, Hours, MinuteOfDay }

// Cents for each kWh. It's negative where a retailer charges for exports or pays for imports.
pub type Price = Decimal(4) where -1000 <= it <= 1000

// Hours with a price of their own.
pub data Period {
  hours: Hours,
  days: Days = :every_day,
  import_cents: Price? = none,
  feed_in_cents: Price? = none,
}

pub data Tariff {
  import_cents: Price,
  feed_in_cents: Price,
  periods: List<Period> = [],
  export_limit_watts: Watts? = none,
}

pub Tariff is Json

// The terms in force during one minute.
pub data Rates { buy: Price, sell: Price, export_limit: Watts? }

// Where periods overlap, the last one that gives a price wins.
pub fn Tariff.rates(self, day: Int, minute: MinuteOfDay) -> Rates {
  spec live = @periods.filter(period => period.hours.includes(minute) and period.days.includes(day))
  claim result.buy == (live.filter_map(period => period.import_cents).last() else @import_cents)
  claim result.sell == (live.filter_map(period => period.feed_in_cents).last() else @feed_in_cents)
  claim result.export_limit == @export_limit_watts

  var rates = Rates { buy: @import_cents, sell: @feed_in_cents, export_limit: @export_limit_watts }
  for period in @periods {
    if not (period.hours.includes(minute) and period.days.includes(day)) { continue }
    if period.import_cents is some(price) { rates.buy = price }
    if period.feed_in_cents is some(price) { rates.sell = price }
  }

  rates
}

// Costs are counted in joules times a Price's units, so that nothing is rounded until it's printed.
pub const cost_per_cent = 3_600_000 * 10_000

// An element is fed from the house's circuits, or from a controlled load, which has a meter and a
// price of its own and so can't use solar power.
pub type Supply = house | controlled_load(Price)

// Where an element's power comes from, and what it adds to the bill each second.
pub data Charge { solar: Watts, grid: Watts, cost: Int }

// What the house's meter adds to the bill in a second.
spec fn bill(solar: Int, demand: Int, rates: Rates) -> Int {
  if demand >= solar { return (demand - solar) * rates.buy.units }
  if rates.export_limit is some(limit) and solar - demand > limit {
    return -limit * rates.sell.units
  }

  (demand - solar) * rates.sell.units
}

pub spec fn added_to_bill(watts: Int, supply: Supply, reading: Reading, rates: Rates) -> Int {
  match supply {
    :house =>
      bill(reading.solar, reading.house + watts, rates) - bill(reading.solar, reading.house, rates)
    :controlled_load(price) => watts * price.units
  }
}

// The part of an element's power that comes from the grid.
pub spec fn watts_bought(watts: Int, supply: Supply, reading: Reading) -> Int {
  match supply {
    :house => max(reading.house + watts - reading.solar, 0) - max(reading.house - reading.solar, 0)
    :controlled_load(_) => watts
  }
}

pub fn charge(watts: Watts, supply: Supply, reading: Reading, rates: Rates) -> Charge {
  claim result.solar + result.grid == watts
  claim result.grid == watts_bought(watts, supply, reading)
  claim result.solar == 0 or reading.house + result.solar <= reading.solar
  claim if supply is :house and reading.house + watts <= reading.solar { result.grid == 0 }
  claim result.cost == added_to_bill(watts, supply, reading, rates)

  if supply is :controlled_load(price) {
    return Charge { solar: 0, grid: watts, cost: watts * price.units }
  }

  surplus = reading.surplus()
  solar = min(watts, surplus)
  grid = watts - solar

  // Solar power above the export limit would have earned nothing, so it's free.
  exported = min(surplus, rates.export_limit else surplus)
  lost_exports = max(exported - (surplus - solar), 0)
  Charge { solar, grid, cost: grid * rates.buy.units + lost_exports * rates.sell.units }
}
