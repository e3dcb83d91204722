// The houses that tests share. To vary one, set its fields.
import ../control { Control }
import ../cycle
import ../heater { Setting }
import ../house { House }
import ../power { Watts }
import ../trips { Trip }

pub const example_json: Str = embed "../../examples/house.json"

const example = house.parse(example_json) catch _ { panic("the example is valid") }

pub const off_peak = example_option("Off-peak")
pub const day_timer = example_option("Day timer")
pub const diverter = example_option("Diverter")
pub const boosted = example_option("Diverter+boost")

fn example_option(name: Str) -> Control {
  example.options.first_where(control => control.name == name) else panic("the example has it")
}

// examples/house.json. `thermostat` is the bottom element's setting.
pub fn example_house(
  options: [Control] = example.options,
  away: [Trip] = [],
  thermostat: Setting = example.heater.bottom.thermostat.degrees,
) -> House {
  var home = House { ..example, options, away }
  home.heater.bottom.thermostat.degrees = thermostat
  home
}

pub fn example_with_cycle(rule: cycle.Rule) -> House {
  var home = example_house()
  home.heater.cycle = rule
  home
}

// The example's two daytime options, with a thermostat that's high enough to meet the cycle.
pub fn sunny_house(export_limit: Watts? = none, away: [Trip] = []) -> House {
  var home = example_house([day_timer, diverter], away, thermostat: 65)
  home.tariff.export_limit_watts = export_limit
  home
}

// One element, flat prices and no seasons, for tests in which only the readings matter.
pub fn plain_house() -> House { house.parse(plain_json) }

const plain_json = `
  {
    "heater": {
      "tank": {"litres": 250, "height_mm": 1400, "loss_kwh_per_day": 2},
      "bottom": {"watts": 2400, "height_mm": 100, "thermostat": {"height_mm": 200, "degrees": 70}},
      "cycle": {"degrees": 60, "hold_minutes": 10, "every_days": 7, "start": "09:00"}
    },
    "water": {
      "showers": [
        {"at": "07:00", "minutes": 10, "litres_per_minute": 9},
        {"at": "20:00", "minutes": 12, "litres_per_minute": 9}
      ],
      "mains_degrees": [15],
      "air_degrees": [15]
    },
    "tariff": {"import_cents": 30, "feed_in_cents": 5},
    "options": [
      {"name": "Timer", "bottom_hours": ["10:00-15:00"]},
      {"name": "Diverter", "install_dollars": 900, "diverts_solar": true}
    ]
  }
  `
