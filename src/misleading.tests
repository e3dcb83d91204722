// The command's output, for inputs that could give a wrong payback unnoticed.
import time { Date }
import server/scenarios { CommandResult }
import ./commands { day_timer, diverter, house, run_on }

// The watts in each hour of a clear day.
const sun = [
  0, 0, 0, 0, 0, 0, 600, 1680, 2640, 3480, 4080, 4320, 4320, 4080, 3480, 2640, 1680, 600, 0, 0, 0,
  0, 0, 0,
]

// `cells` is given the index of the day, and the hour.
fn hourly(names: Str, first: Str, day_count: Int, cells: fn(Int, Int) -> Text) -> Text {
  var text = "time,{names}\n"
  for day in 0..day_count {
    date = Date.read(first)?.plus_days(day) else panic("that's a date")
    for hour in 0..24 {
      text.add("{date} {hour.zero_pad(2)}:00,{cells(day, hour)}\n")
    }
  }

  text
}

fn with_settings(home: Str, thermostat: Int, export_limit: Str = "null") -> Text {
  home.replace(`"degrees": 62`, `"degrees": ` + "{thermostat}").replace("5000", export_limit)
}

fn sunny_house(export_limit: Str = "null", trips: [Text] = []) -> Text {
  with_settings(house([day_timer, diverter], trips), thermostat: 65, export_limit: export_limit)
}

test "a heater column that goes by another name gets a note" with scenarios {
  csv = hourly("solar_w,house_w,Heater (kW)", "2026-03-02", 1, (_, hour) => {
    if hour is 10 | 11 { "{sun[hour]},3960,3.6" } else { "{sun[hour]},360,0.0" }
  })

  expect run_on(sunny_house(), csv).stdout.lines()[1]
    == "Note: ignored 1 column, and found no heater column such as heater_kw."
}

data OtherColumn { name: Text, place: u8 }
type OtherColumns = List<OtherColumn> where it.size <= 4

test "without a heater column, every named column that's ignored is counted, and no figure changes" (
  others: OtherColumns,
  has_heater: Bool,
) with scenarios {
  var names: List<Text> = ["solar_w", "house_w"]
  if has_heater { names.push("heater_wh") }
  var expected = steady_report(names)

  var named = 0
  for index, other in others {
    // The index keeps the names apart from each other, and from those that are read.
    name = if other.name.is_blank() { other.name } else { "{other.name}{index}" }
    if not name.is_blank() { named += 1 }
    names.insert(other.place % (names.size + 1), `"` + name.replace(`"`, `""`) + `"`)
  }

  if named > 0 and not has_heater {
    columns = if named == 1 { "1 column" } else { "{named} columns" }
    expected.insert(1, "Note: ignored {columns}, and found no heater column such as heater_kw.")
  }

  expect steady_report(names) == expected
}

// The report's lines, for a day in which each of these columns has 900 throughout.
fn steady_report(names: [Text]) -> List<Text> {
  cells = List.filled(names.size, "900").join(",")
  ran = run_on(sunny_house(), hourly(names.join(","), "2026-03-02", 1, (_, _) => cells))
  expect ran.exit_code == 0
  ran.stdout.lines().map(line => "{line}")
}
