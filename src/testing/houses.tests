// House files like the example's.

pub const off_peak =
  `{"name": "Off-peak", "bottom_hours": ["22:00-07:00"], "controlled_load_cents": 21}`

pub const day_timer =
  `{"name": "Day timer", "install_dollars": 250, "bottom_hours": ["10:00-15:00"]}`

pub const diverter = `{"name": "Diverter", "install_dollars": 1200, "diverts_solar": true}`
pub const boosted = `
  {
    "name": "Diverter+boost", "install_dollars": 1300,
    "diverts_solar": true, "top_hours": ["00:00-24:00"]
  }
  `

const family = `
  "showers": [
    {"at": "06:30", "minutes": 8, "litres_per_minute": 9, "days": "weekdays"},
    {"at": "07:00", "minutes": 6, "litres_per_minute": 9, "days": "weekdays"},
    {"at": "08:30", "minutes": 10, "litres_per_minute": 9, "days": "weekends"},
    {"at": "19:30", "minutes": 7, "litres_per_minute": 9},
    {"at": "21:00", "minutes": 10, "litres_per_minute": 9}
  ],
  "other_uses": [{"at": "18:45", "minutes": 4, "litres_per_minute": 6}]
  `

const house_json = `
  {
    "heater": {
      "tank": {"litres": 315, "height_mm": 1500, "loss_kwh_per_day": LOSS},
      "bottom": {"watts": 3600, "height_mm": 150, "thermostat": {"height_mm": 250, "degrees": 62}},
      "top": {"watts": 3600, "height_mm": 1050, "thermostat": {"height_mm": 1150, "degrees": 55}},
      "cycle": {"degrees": 60, "hold_minutes": 32, "every_days": 7, "start": "12:00"}
    },
    "water": {
      DRAWS,
      "mains_degrees": [23, 23, 21, 18, 15, 12, 11, 12, 15, 18, 20, 22],
      "air_degrees": [23, 23, 22, 19, 16, 13, 12, 14, 16, 18, 20, 22]
    },
    "tariff": {
      "import_cents": 31,
      "feed_in_cents": 4,
      "periods": [{"hours": "15:00-21:00", "days": "weekdays", "import_cents": 52}],
      "export_limit_watts": 5000
    },
    "options": [OPTIONS],
    "away": [TRIPS]
  }
  `

pub fn house(options: [Str], trips: [Text], draws: Str = family, loss_kwh: Str = "2.4") -> Text {
  house_json
    .replace("OPTIONS", options.join(", "))
    .replace("TRIPS", trips.join(", "))
    .replace("DRAWS", draws)
    .replace("LOSS", loss_kwh)
}

pub fn trip(from: Str, to: Str) -> Text { `{"from": "` + from + `", "to": "` + to + `"}` }
