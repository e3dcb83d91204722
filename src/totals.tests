import ./simulation { Usage }
import ./testing/runs { made_up_day }

test "parts of a cent add up before they're rounded" {
  day = made_up_day(Usage { cost: tariff.cost_per_cent * 2 / 5 })
  expect add_up([day]).cents == 0 and add_up([day, day]).cents == 1
}
