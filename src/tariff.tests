const rates = Rates { buy: 30, sell: 5, export_limit: none }

// The cents that a 3 kW element adds to the bill in an hour, while the house uses 500 W.
fn hourly_cents(solar: Watts, supply: Supply, terms: Rates) -> Int {
  charge(3000, supply, Reading { solar, house: 500 }, terms).cost * 3600 / cost_per_cent
}

test hourly_cents {
  0, :house, rates                                    => 90
  1500, :house, rates                                 => 65
  5000, :house, rates                                 => 15
  5000, :controlled_load(20), rates                   => 60
  5500, :house, Rates { ..rates, export_limit: 3000 } => 5
  5500, :house, Rates { ..rates, export_limit: 0 }    => 0
  5000, :house, Rates { ..rates, sell: -2 }           => -6
}

test "a period sets only the prices that it gives, in its own hours and days" {
  tariff = json.decode_strict<Tariff>("""
    \{"import_cents": 30, "feed_in_cents": 5, "periods": [
      \{"hours": "15:00-21:00", "days": "weekdays", "import_cents": 50, "feed_in_cents": 10},
      \{"hours": "10:00-16:00", "feed_in_cents": -1.25}
    ]}
    """)

  friday = 1
  saturday = 2
  expect tariff.rates(friday, 9 * 60) == rates
  expect tariff.rates(friday, 12 * 60) == Rates { ..rates, sell: -1.25 }
  expect tariff.rates(friday, 15 * 60) == Rates { ..rates, buy: 50, sell: -1.25 }
  expect tariff.rates(friday, 18 * 60) == Rates { ..rates, buy: 50, sell: 10 }
  expect tariff.rates(saturday, 18 * 60) == rates
}
