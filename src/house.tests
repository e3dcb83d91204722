import server/scenarios
import ./testing/commands { refusal, run_as_typed }
import ./testing/edits { edited }
import ./testing/houses { example_json }
import ./testing/portal { hourly }
import ./testing/weather { arched_sun }

// Returns what's wrong with the example, once this part of it has been replaced.
fn problem(part: Str, replacement: Str) -> Text {
  _ = parse(edited(example_json, part, replacement)) catch e { return "{e}" }
  "none"
}

test "temperatures are given for each month, or once for the year" {
  water = parse(example_json).water
  expect water.mixer(7) == Mixer { mains: 11, target: 40, too_cool_below: 38 }
    and water.air(12) == 22
  expect Water { ..water, air_degrees: [18] }.air(12) == 18
}

test "a use may be on one day of the week, and an export limit may be 0 or null" {
  expect parse(edited(example_json, "weekends", "friday")).water.showers[2].days == :friday
  expect parse(edited(example_json, "5000", "0")).tariff.export_limit_watts == 0
  expect parse(edited(example_json, "5000", "null")).tariff.export_limit_watts is none
}

test "heights that couldn't work are refused" {
  expect problem(`"height_mm": 250`, `"height_mm": 100`)
    == `"heater.bottom": has its thermostat below it, where its heat never goes`
  expect problem(`"height_mm": 1150`, `"height_mm": 1500`)
    == `"heater": has a thermostat that's above the tank`
  expect problem(`"height_mm": 1050`, `"height_mm": 150`)
    == `"heater": has a top element that isn't above the bottom one`
}

test "a field that's out of range, misspelled or missing is named" {
  expect problem(`"litres": 315`, `"litres": 0`) == `"heater.tank.litres": must be 10 to 2000`
  expect problem("top_hours", "top_hour").ends_with("Did you mean top_hours?")
  expect problem(`"every_days": 7, `, "") == `"heater.cycle.every_days": is needed`
  expect problem("22:00-07:00", "10pm-7am").contains("must be two different times")
}

test "fields that disagree are refused" {
  expect problem("[23, 23, 21, ", "[") == `"water": needs 1 or 12 numbers in mains_degrees`
  expect problem(`"other_uses"`, `"too_cool_below": 41, "other_uses"`)
    == `"water": has too_cool_below above shower_degrees`
  expect problem("Diverter+boost", "Diverter") == `"options": must have different names`
}

test "wiring that would be ignored is refused" {
  top_line =
    example_json.lines().first_where(line => line.contains(`"top":`)) else panic("it has one")
  expect problem(top_line, "") == "has an option with top_hours, but no top element"
  expect problem(`"bottom_hours": ["22:00-07:00"], `, "")
    == `"options[0]": has a controlled load, but no bottom_hours in which it's on`
}

fn trip_problem(trip: Str) -> Text { problem(`"options"`, `"away": [` + trip + `], "options"`) }

test "a trip needs two real dates, in order" {
  expect trip_problem("") == "none"
  expect trip_problem(`{"from": "2028-02-29", "to": "2028-02-29"}`) == "none"
  expect trip_problem(`{"from": "2026-04-01", "to": "2026-03-31"}`)
    == "\"away[0]\": has `to` before `from`"
  expect trip_problem(`{"from": "2026-03-04"}`) == `"away[0].to": is needed`
  expect trip_problem(`{"to": "2026-03-04"}`) == `"away[0].from": is needed`
  expect trip_problem(`{"from": null, "to": "2026-03-04"}`) == `"away[0].from": is null`
  for date in [`"2026-02-29"`, `"4/3/2026"`, `"2026-03-04 10:00"`, `""`, "20000"] {
    expect trip_problem(`{"to": "2026-12-31", "from": ` + date + `}`)
      .starts_with(`"away[0].from": must be`)
  }
}

test "the command refuses a thermostat that's a millimetre below its element" with scenarios {
  hotter = edited(example_json, `"degrees": 62`, `"degrees": 65`)
  too_low = edited(hotter, `"height_mm": 250`, `"height_mm": 149`)
  csv = hourly([arched_sun(4000)], "2026-03-02", house_watts: 400)
  expect run_as_typed("house.json power.csv", too_low, csv) == refusal(
    `house.json: "heater.bottom": has its thermostat below it, where its heat never goes`
  )
}
