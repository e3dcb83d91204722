import server/scenarios { CommandResult }
import ./control { Control }
import ./testing/commands { run_on }
import ./testing/houses { diverter, example_house }
import ./testing/literals { hours_from }
import ./testing/portal { hourly }
import ./testing/weather { arched_sun }

const rates = Rates { buy: 30, sell: 5, export_limit: none }

// The cents that a 3 kW element adds to the bill in an hour, while the house uses 500 W.
fn hourly_cents(solar: Watts, supply: Supply, terms: Rates) -> Int {
  charge(3000, supply, Reading { solar, house: 500 }, terms).cost * 3600 / cost_per_cent
}

test hourly_cents {
  0, :house, rates                                    => 90
  1500, :house, rates                                 => 65
  5000, :house, rates                                 => 15
  5000, :controlled_load(20), rates                   => 60
  5500, :house, Rates { ..rates, export_limit: 3000 } => 5
  5500, :house, Rates { ..rates, export_limit: 0 }    => 0
  5000, :house, Rates { ..rates, sell: -2 }           => -6
}

test "a period sets only the prices that it gives, in its own hours and days" {
  tariff = json.decode_strict<Tariff>("""
    \{"import_cents": 30, "feed_in_cents": 5, "periods": [
      \{"hours": "15:00-21:00", "days": "weekdays", "import_cents": 50, "feed_in_cents": 10},
      \{"hours": "10:00-16:00", "feed_in_cents": -1.25}
    ]}
    """)

  friday = 1
  saturday = 2
  expect tariff.rates(friday, 9 * 60) == rates
  expect tariff.rates(friday, 12 * 60) == Rates { ..rates, sell: -1.25 }
  expect tariff.rates(friday, 15 * 60) == Rates { ..rates, buy: 50, sell: -1.25 }
  expect tariff.rates(friday, 18 * 60) == Rates { ..rates, buy: 50, sell: 10 }
  expect tariff.rates(saturday, 18 * 60) == rates
}

test "the report's costs follow periods that overlap, cross midnight or charge for exports"
    with scenarios {
  night_timer = Control { name: "Night timer", bottom_hours: [hours_from("01:00-06:00")] }
  var home = example_house([night_timer, diverter], thermostat: 65)
  home.tariff.export_limit_watts = none
  home.tariff.periods = [
    Period { hours: hours_from("22:00-07:00"), days: :weekdays, import_cents: 18 },
    Period { hours: hours_from("06:00-16:00"), feed_in_cents: -3 },
    Period { hours: hours_from("01:00-02:00"), import_cents: 9 },
  ]

  csv = hourly([5000, 4000, 5000, 5000].map(arched_sun), "2026-03-06", house_watts: 400)
  stdout = """
    Hot water from 2026-03-06 to 2026-03-09 (4 days)

                          Night timer  Diverter
    Cost                        $5.19    -$0.93
    Comfortable showers            14        14
    Too cool showers                0         0
    Solar used (kWh)              0.0      30.8
    Grid used (kWh)              30.3       0.0
      by forced cycles            0.0       0.0
    Days using the grid             4         0
    Days forcing a cycle            0         0
    Heat to taps (kWh)           25.1      25.1
    Heat lost (kWh)               5.2       5.7

    A payback needs at least 7 days of readings.

    """

  expect run_on(home, csv) == CommandResult { stdout }
}
