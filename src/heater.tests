import server/scenarios
import ./house
import ./schedule { ClockTime, Hours }
import ./testing/commands { output_of, run_on }
import ./testing/portal { hourly }
import ./testing/weather { flat_sun }

const design = Design {
  tank: Shape { litres: 300, height_mm: 1500, loss_kwh_per_day: 2.2 },
  bottom: Element {
    watts: 3600,
    height_mm: 150,
    thermostat: Thermostat { height_mm: 300, degrees: 55 },
  },
  top: Element {
    watts: 2400,
    height_mm: 1125,
    thermostat: Thermostat { height_mm: 1200, degrees: 50 },
  },
  cycle: cycle.Rule {
    degrees: 60,
    hold_minutes: 32,
    every_days: 7,
    start: ClockTime { minute: 0 },
  },
}

const always_on = Control { name: "On", bottom_hours: [Hours { start: 0, end: 1440 }] }
const diverter = Control { name: "Diverter", diverts_solar: true }
const dark = Reading { solar: 0, house: 500 }

// Runs from the start of day 0 with no water drawn, and returns each burn.
fn Heater.run_for(edit self, minutes: Int, control: Control, reading: Reading) -> List<Burn> {
  var burns = List<Burn>()
  for now in 0..minutes {
    _ = @stand(20)
    burns.append(@run(control, now, reading, is_away: false))
  }

  burns
}

test "an element heats the water above it to its setting, and stops" {
  var heater = Heater.new(design, 15, first_day: 5)
  burns = heater.run_for(300, always_on, dark)

  // Warming 270 litres by 40 degrees takes 209 minutes, and the losses take a few more.
  expect 209 <= burns.size <= 216
  expect burns[..burns.size - 1].all(burn => burn.seconds == 60)
  expect 54.0 < heater.tank.degrees(19) < 55.0 and heater.tank.degrees(0) < 22.0
}

test "a thermostat stays open until the water has cooled by its deadband" {
  var inside = Heater.new(design, 50.1, first_day: 5)
  var below = Heater.new(design, 49.9, first_day: 5)
  expect inside.run(always_on, 0, dark, is_away: false).is_empty()
  expect below.run(always_on, 0, dark, is_away: false).size == 1
}

test "a thermostat opens even if the water reaches its setting in a minute's last second" {
  all_day = [Hours { start: 0, end: 1440 }]
  (control, minutes) = each((always_on, 180), (Control { name: "Top", top_hours: all_day }, 35))

  // This warms the bottom's 270 litres by 40 degrees, or the top's 75 by 35, in whole minutes.
  var exact = design
  exact.bottom.watts = 4180
  exact.top = design.top.map(top => Element { ..top, watts: 5225 })
  var heater = Heater.new(exact, 15, first_day: 5)
  for now in 0..minutes {
    expect heater.run(control, now, dark, is_away: false).sum(burn => burn.seconds) == 60
  }

  // The next minute's loss takes the water just below the setting.
  _ = heater.stand(20)
  expect heater.run(control, minutes, dark, is_away: false).is_empty()
}

test "a higher thermostat lets more cold water in before it closes" {
  (height_mm, closes) = each((300, true), (900, false))
  thermostat = Thermostat { height_mm, degrees: 55 }
  moved = Design { ..design, bottom: Element { ..design.bottom, thermostat } }
  var heater = Heater.new(moved, 55, first_day: 5)
  _ = heater.draw(120_000, Mixer { mains: 15, target: 40, too_cool_below: 38 })
  expect heater.run(always_on, 0, dark, is_away: false).is_empty() == not closes
}

test "a diverter fills the top of the tank, and then the rest" {
  var heater = Heater.new(design, 15, first_day: 5)
  var elements = heater.run_for(400, diverter, Reading { solar: 3500, house: 500 })
    .map(burn => burn.heating.element)
  elements.dedup()
  expect elements == [:top, :bottom]
  expect heater.tank.has_reached(10, 53)
}

test "an element that stops early leaves the rest of the minute to the other" {
  var heater = Heater.new(design, 15, first_day: 5)

  // The top's 75 litres need 35 degrees, which take 76 minutes and 12 seconds.
  sunny = Reading { solar: 9000, house: 0 }
  for now in 0..76 { _ = heater.run(diverter, now, sunny, is_away: false) }
  expect heater.run(diverter, 76, sunny, is_away: false)
      .map(burn => (burn.heating.element, Int(burn.seconds)))
    == [(:top, 12), (:bottom, 48)]
}

test "a cycle runs in the dark, past a thermostat that's set lower, and then stops" {
  var heater = Heater.new(design, 15, first_day: 0)
  burns = heater.run_for(1440, diverter, dark)
  expect heater.progress.last_day == 0
  expect burns.all(burn => burn.heating.reason is :cycle) and 235 <= burns.size <= 260
}

test "a tank that's hot anyway needs no forced cycle" {
  var heater = Heater.new(design, 65, first_day: 0)
  expect heater.run_for(60, diverter, dark).is_empty() and heater.progress.last_day == 0
}

test "each element heats from its own height, and no faster than its rating" {
  (control, lowest, watts) = each((diverter, 15, 2400), (always_on, 2, 3600))
  var heater = Heater.new(design, 15, first_day: 5)
  cold = design.tank.heat_at(15)
  _ = heater.run(control, 0, Reading { solar: 9000, house: 0 }, is_away: false)
  for layer, heat in heater.tank.layers {
    expect heat - cold == if layer < lowest { 0 } else { watts * 60 / (20 - lowest) }
  }
}

test "a forced cycle runs for the whole minute, unless that would pass its target" {
  // Each degree takes 113 kJ in this small tank, and a whole minute gives 216 kJ.
  (degrees, seconds): (Celsius, Int) = each((15, 60), (59, 60), (59.5, 48), (59.9, 35))
  small = Design { ..design, tank: Shape { ..design.tank, litres: 30 } }
  var heater = Heater.new(small, degrees, first_day: 0)
  expect heater.run(diverter, 0, dark, is_away: false).map(burn => Int(burn.seconds)) == [seconds]
  expect heater.tank.has_reached(2, 61) == (seconds < 60)
}

test "in full sun, a controlled load is used in its hours and never outside them" {
  (now, is_live) = each((599, false), (600, true), (659, true), (660, false))
  hours = Hours { start: 600, end: 660 }
  control = Control { ..diverter, bottom_hours: [hours], controlled_load_cents: 20 }
  var heater = Heater.new(Design { ..design, top: none }, 15, first_day: each(0, 5))
  [burn] = heater.run(control, now, Reading { solar: 9000, house: 0 }, is_away: false)
    else panic("one runs")
  expect burn.heating.supply == if is_live { :controlled_load(20) } else { :house }
}

test "no timer or diverter heats while the household is away, and each resumes at once" {
  control = each(always_on, diverter, Control { name: "Top", top_hours: always_on.bottom_hours })
  sunny = Reading { solar: 9000, house: 0 }
  var heater = Heater.new(design, 15, first_day: 5)
  expect heater.run(control, 1439, sunny, is_away: true).is_empty()
  expect heater.run(control, 1440, sunny, is_away: false).size == 1
}

test "a due cycle runs while the household is away, on its usual supply" {
  off_peak = Control { ..always_on, controlled_load_cents: 20 }
  var heater = Heater.new(design, 15, first_day: 0)
  heating = Heating { element: :bottom, watts: 3600, supply: :controlled_load(20), reason: :cycle }
  expect heater.run(off_peak, 0, dark, is_away: true) == [Burn { heating, seconds: 60 }]
}

// The timer brings the water to 60 degrees in the last second before the shower.
test "a small shower doesn't reheat water that has just reached its setting" with scenarios {
  knife_edge = `
    {
      "heater": {
        "tank": {"litres": 300, "height_mm": 1000, "loss_kwh_per_day": 0},
        "bottom": {
          "watts": 4180,
          "height_mm": 0,
          "thermostat": {"height_mm": 0, "degrees": 60, "deadband": 20}
        },
        "cycle": {"degrees": 45, "hold_minutes": 10, "every_days": 7, "start": "12:00"}
      },
      "water": {
        "showers": [{"at": "11:20", "minutes": 1, "litres_per_minute": 10}],
        "other_uses": [{"at": "06:00", "minutes": 60, "litres_per_minute": 30}],
        "mains_degrees": [20],
        "air_degrees": [20]
      },
      "tariff": {"import_cents": 30, "feed_in_cents": 5},
      "options": [{"name": "Timer", "bottom_hours": ["08:00-15:00"]}]
    }
    `

  csv = hourly([flat_sun(0)], "2026-06-01", house_watts: 300)
  expect output_of(run_on(house.parse(knife_edge), csv)) == """
    Hot water from 2026-06-01 to 2026-06-01 (1 day)

                          Timer
    Cost                  $4.18
    Comfortable showers       1
    Too cool showers          0
    Solar used (kWh)        0.0
    Grid used (kWh)        13.9
      by forced cycles      0.0
    Days using the grid       1
    Days forcing a cycle      0
    Heat to taps (kWh)     13.9
    Heat lost (kWh)         0.0

    """
}
