const night = Hours { start: 22 * 60, end: 7 * 60 }
const all_day = Hours { start: 0, end: 24 * 60 }
const noon = 12 * 60
const off_peak = Control { name: "Off-peak", bottom_hours: [night], controlled_load_cents: 20 }
const diverter = Control { name: "Diverter", diverts_solar: true }

const dark = Reading { solar: 0, house: 500 }
const cloudy = Reading { solar: 1700, house: 500 }
const sunny = Reading { solar: 6000, house: 500 }

const bottom_calls = Calls { cycle: none, bottom: 3600, top: none }
const both_call = Calls { ..bottom_calls, top: 2400 }

test "a timer runs at full power in its hours, and never outside them" {
  expect off_peak.choose(0, dark, both_call)
    == Heating { element: :bottom, watts: 3600, supply: :controlled_load(20), reason: :timer }
  expect off_peak.choose(noon, sunny, both_call) is none
}

test "a top booster takes over from the bottom element, on the house's supply" {
  boosted = Control { ..off_peak, top_hours: [all_day] }
  expect boosted.choose(0, dark, both_call)
    == Heating { element: :top, watts: 2400, supply: :house, reason: :timer }
}

test "a diverter follows the surplus up to the element's rating, and heats the top first" {
  expect diverter.choose(noon, dark, both_call) is none
  expect diverter.choose(noon, cloudy, bottom_calls)
    == Heating { element: :bottom, watts: 1200, supply: :house, reason: :diverter }
  expect diverter.choose(noon, sunny, both_call)
    == Heating { element: :top, watts: 2400, supply: :house, reason: :diverter }
}

test "nothing runs while nothing calls for heat" (control: Control, minute: schedule.MinuteOfDay) {
  expect control.choose(minute, sunny, Calls { cycle: none, bottom: none, top: none }) is none
}

test "a cycle uses the controlled load only while that's live" {
  calls = Calls { ..both_call, cycle: 3600 }
  expect off_peak.choose(0, dark, calls)?.supply == :controlled_load(20)
  expect off_peak.choose(noon, dark, calls)?.supply == :house
}
