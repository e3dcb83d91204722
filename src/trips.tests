// Which days the household is away, what happens on them, and what the report says.
import json
import server/scenarios { CommandResult }
import ./control { Control }
import ./house { House }
import ./schedule { ClockTime }
import ./showers { Count, Draw }
import ./simulation
import ./testing/commands { refusal, run_as_typed, run_on }
import ./testing/edits { edited }
import ./testing/houses { boosted, day_timer, diverter, example_house, off_peak }
import ./testing/literals { time_from, trip }
import ./testing/portal { days_of, hourly }
import ./testing/runs { simulated_days }
import ./testing/weather { arched_sun, flat_sun }

// Marks the away days of readings from 29 June to 3 July, and of the uncounted days around them.
fn calendar(trips: [Trip]) -> Text {
  recorded = days_of([0; 5])
  var text = ""
  for index in -7..=5 {
    if index is 0 | 5 { text.add("|") }
    text.add(if is_away(trips, recorded, recorded.first_day + index) { "A" } else { "." })
  }

  text
}

test "a trip includes both of its dates" {
  expect calendar([trip("2026-06-30", "2026-07-02")]) == "A..AAA.|.AAA.|."
  expect calendar([trip("2026-07-01", "2026-07-01")]) == "....A..|..A..|."
}

test "trips may overlap, come in any order and run past the readings" {
  trips = [
    trip("2026-07-03", "9999-12-31"),
    trip("2026-06-29", "2026-06-30"),
    trip("0000-01-01", "2026-06-29"),
  ]

  expect calendar(trips) == ".AAA..A|AA..A|A"
}

test "dates outside the readings are ignored, even those of the uncounted days" {
  expect calendar([trip("2026-06-01", "2026-06-28"), trip("2026-07-04", "2026-07-31")])
    == ".......|.....|."
}

test "no use starts on an away day, but the night before's runs to its end" {
  late = Draw { at: ClockTime { minute: 1435 }, minutes: 8, litres_per_minute: 9 }
  var home = House { ..example_house(), away: [trip("2026-06-30", "2026-07-01")] }
  home.water.showers = [late]
  home.water.other_uses = [Draw { ..late, litres_per_minute: 1 }]
  recorded = days_of([4500; 3])
  var litres = Map<Int, Int>()
  days = simulation.run(home, diverter, recorded, (minute, _) => {
    litres.get_or_insert(minute.now / 1440, 0) += minute.millilitres / 1000
  }).days

  // The three days repeat through the warm-up, the night before it and the day after the readings.
  expect litres.values() == [0, 50, 30, 0, 50, 30, 0, 50, 30, 0, 50]
  expect days.map(day => day.showers) == [Count { comfortable: 1 }, Count {}, Count {}]
}

test "through a long trip the tank cools, and only its weekly cycle is paid for" {
  home = House { ..example_house(), away: [trip("2026-01-01", "2026-12-31")] }
  for index, day in simulated_days(home, home.options[each(0..4)], days_of([4500; 15])) {
    is_due = index % 7 == 0
    expect day.usage.is_cycle_forced == is_due and not day.is_cycle_overdue
    expect (day.usage.solar + day.usage.grid > 0) == is_due and (day.usage.cost > 0) == is_due
    expect day.usage.delivered == 0 and day.usage.lost > 0
  }
}

test "trips that miss the readings change nothing, though they cover the uncounted days' dates" {
  home = example_house()
  away = [trip("2026-06-01", "2026-06-28"), trip("2026-07-02", "2026-07-31")]
  recorded = days_of([4500, 900, 0])
  control = home.options[each(0..4)]
  expect simulated_days(House { ..home, away }, control, recorded)
    == simulated_days(home, control, recorded)
}

test "away days are counted once each, in a note that an empty list doesn't get" with scenarios {
  (away, note): (List<Trip>, Str) = each(
    ([], ""),
    ([trip("2026-07-01", "2026-07-01")], "Note: away on 0 of 2 days."),
    (
      [trip("2026-06-30", "2026-07-09"), trip("2026-06-30", "2026-06-30")],
      "Note: away on 1 of 2 days.",
    ),
  )

  expect run_on(example_house(away: away), hourly([4500, 900].map(flat_sun))).stdout.lines()[1]
    == note
}

// The household's only use of hot water is a shower that runs past midnight.
fn late_shower_house(options: [Control], away: [Trip]) -> House {
  var home = example_house(options, away)
  home.water.showers = [Draw { at: time_from("23:55"), minutes: 10, litres_per_minute: 9 }]
  home.water.other_uses = []
  home
}

test "a long weekend away has no showers, and its days still count in a payback" with scenarios {
  home = example_house([off_peak, day_timer, boosted], [trip("2026-03-07", "2026-03-09")])
  stdout = """
    Hot water from 2026-03-02 to 2026-03-12 (11 days)
    Note: away on 3 of 11 days.

                          Off-peak  Day timer  Diverter+boost
    Cost                    $14.40      $2.61           $3.11
    Comfortable showers         32         32              32
    Too cool showers             0          0               0
    Solar used (kWh)           0.0       65.2            65.0
    Grid used (kWh)           68.6        0.0             1.7
      by forced cycles         0.0        0.0             0.0
    Days using the grid          8          0               1
    Days forcing a cycle         0          0               0
    Heat to taps (kWh)        53.5       53.5            53.5
    Heat lost (kWh)           15.1       11.7            13.1

    Upgrade         Instead of  Extra price  Saves a year  Cool showers a year  Pays back in
    Day timer       Off-peak        $250.00       $391.21                 same          8 mo
    Diverter+boost  Off-peak      $1,300.00       $374.62                 same     3 yr 6 mo
    Diverter+boost  Day timer     $1,050.00       -$16.59                 same         never
    Note: a year is scaled from 11 days, which don't cover the seasons evenly.
    Note: 60-minute readings hide passing clouds and appliances, which flatters a daytime timer.

    """

  csv = hourly([arched_sun(5000); 11], "2026-03-02", house_watts: 400)
  expect run_on(home, csv) == CommandResult { stdout }
}

test "the report counts each day once, though trips overlap or begin too early" with scenarios {
  trips = [trip("2026-03-03", "2026-03-04"), trip("2026-02-20", "2026-03-03")]
  home = example_house([off_peak, day_timer], trips)
  stdout = """
    Hot water from 2026-03-02 to 2026-03-07 (6 days)
    Note: away on 3 of 6 days.

                          Off-peak  Day timer
    Cost                     $5.75      $1.25
    Comfortable showers         11         11
    Too cool showers             0          0
    Solar used (kWh)           0.0       24.3
    Grid used (kWh)           27.4        0.9
      by forced cycles         0.0        0.0
    Days using the grid          3          3
    Days forcing a cycle         0          0
    Heat to taps (kWh)        19.3       19.3
    Heat lost (kWh)            8.1        6.0

    A payback needs at least 7 days of readings.

    """

  csv = hourly([arched_sun(4000); 6], "2026-03-02", house_watts: 400)
  expect run_on(home, csv) == CommandResult { stdout }
}

test "a trip in another year is noted as no days away" with scenarios {
  home = example_house([off_peak, day_timer], [trip("2025-03-02", "2025-03-04")])
  stdout = """
    Hot water from 2026-03-02 to 2026-03-02 (1 day)
    Note: away on 0 of 1 day.

                          Off-peak  Day timer
    Cost                     $1.69      $0.40
    Comfortable showers          4          4
    Too cool showers             0          0
    Solar used (kWh)           0.0        7.6
    Grid used (kWh)            8.1        0.3
      by forced cycles         0.0        0.0
    Days using the grid          1          1
    Days forcing a cycle         0          0
    Heat to taps (kWh)         6.7        6.7
    Heat lost (kWh)            1.4        1.2

    A payback needs at least 7 days of readings.

    """

  csv = hourly([arched_sun(4000)], "2026-03-02", house_watts: 400)
  expect run_on(home, csv) == CommandResult { stdout }
}

test "a shower that runs into an away day is counted, and the notes are in order" with scenarios {
  var home = late_shower_house([day_timer, diverter], [trip("2026-03-04", "2026-03-04")])
  home.heater.tank.loss_kwh_per_day = 2.2
  whole = hourly([arched_sun(4000); 4], "2026-03-02", house_watts: 400)
  csv = edited(whole, "2026-03-03 03:00,0.000,0.400\n", "")
  stdout = """
    Hot water from 2026-03-02 to 2026-03-05 (4 days)
    Note: filled in 1 of 96 readings.
    Note: away on 1 of 4 days.

                          Day timer  Diverter
    Cost                      $0.66     $0.45
    Comfortable showers           3         3
    Too cool showers              0         0
    Solar used (kWh)           10.1      11.2
    Grid used (kWh)             0.8       0.0
      by forced cycles          0.0       0.0
    Days using the grid           3         0
    Days forcing a cycle          0         0
    Heat to taps (kWh)          6.0       6.0
    Heat lost (kWh)             4.9       5.2

    A payback needs at least 7 days of readings.

    """

  expect run_on(home, csv) == CommandResult { stdout }
}

test "--day shows only last night's shower and a cooling tank on an away day" with scenarios {
  home = late_shower_house([diverter], [trip("2026-03-04", "2026-03-04")])
  csv = hourly([arched_sun(4000); 7], "2026-03-02", house_watts: 400)
  stdout = """
    Diverter on 2026-03-04: each layer's °C at the end of the half hour
    From   bottom                                                  top
    00:00  22 25 31 39 46 52 55 58 59 60 60 60 60 60 60 60 60 60 60 60  45 L
    00:30  22 26 31 39 46 51 55 58 59 60 60 60 60 60 60 60 60 60 60 60
    01:00  23 26 32 39 46 51 55 58 59 60 60 60 60 60 60 60 60 60 60 60
    01:30  23 26 32 39 45 51 55 57 59 60 60 60 60 60 60 60 60 60 60 60
    02:00  23 26 32 39 45 51 55 57 59 59 60 60 60 60 60 60 60 60 60 60
    02:30  23 26 32 39 45 51 54 57 59 59 60 60 60 60 60 60 60 60 60 60
    03:00  23 26 32 38 45 50 54 57 58 59 59 60 60 60 60 60 60 60 60 60
    03:30  24 27 32 38 45 50 54 57 58 59 59 60 60 60 60 60 60 60 60 60
    04:00  24 27 32 38 45 50 54 57 58 59 59 59 59 59 59 59 59 59 59 59
    04:30  24 27 32 38 45 50 54 56 58 59 59 59 59 59 59 59 59 59 59 59
    05:00  24 27 32 38 44 50 54 56 58 59 59 59 59 59 59 59 59 59 59 59
    05:30  25 27 32 38 44 49 53 56 58 59 59 59 59 59 59 59 59 59 59 59
    06:00  25 27 32 38 44 49 53 56 58 58 59 59 59 59 59 59 59 59 59 59
    06:30  25 28 32 38 44 49 53 56 57 58 59 59 59 59 59 59 59 59 59 59
    07:00  25 28 32 38 44 49 53 56 57 58 59 59 59 59 59 59 59 59 59 59
    07:30  25 28 32 38 44 49 53 55 57 58 58 59 59 59 59 59 59 59 59 59
    08:00  26 28 33 38 44 49 53 55 57 58 58 59 59 59 59 59 59 59 59 59
    08:30  26 28 33 38 44 49 52 55 57 58 58 59 59 59 59 59 59 59 59 59
    09:00  26 28 33 38 44 48 52 55 57 58 58 58 59 59 59 59 59 59 59 59
    09:30  26 28 33 38 43 48 52 55 57 58 58 58 58 58 58 58 58 58 58 58
    10:00  26 29 33 38 43 48 52 55 56 57 58 58 58 58 58 58 58 58 58 58
    10:30  26 29 33 38 43 48 52 54 56 57 58 58 58 58 58 58 58 58 58 58
    11:00  27 29 33 38 43 48 52 54 56 57 58 58 58 58 58 58 58 58 58 58
    11:30  27 29 33 38 43 48 51 54 56 57 58 58 58 58 58 58 58 58 58 58
    12:00  27 29 33 38 43 48 51 54 56 57 57 58 58 58 58 58 58 58 58 58
    12:30  27 29 33 38 43 47 51 54 56 57 57 58 58 58 58 58 58 58 58 58
    13:00  27 29 33 38 43 47 51 54 56 57 57 58 58 58 58 58 58 58 58 58
    13:30  27 29 33 38 43 47 51 54 55 57 57 57 58 58 58 58 58 58 58 58
    14:00  27 29 33 38 43 47 51 53 55 56 57 57 58 58 58 58 58 58 58 58
    14:30  28 30 33 38 43 47 51 53 55 56 57 57 57 58 58 58 58 58 58 58
    15:00  28 30 33 38 42 47 50 53 55 56 57 57 57 57 57 57 58 58 58 58
    15:30  28 30 33 38 42 47 50 53 55 56 57 57 57 57 57 57 57 57 57 57
    16:00  28 30 33 38 42 47 50 53 55 56 57 57 57 57 57 57 57 57 57 57
    16:30  28 30 33 38 42 46 50 53 55 56 57 57 57 57 57 57 57 57 57 57
    17:00  28 30 33 38 42 46 50 53 54 56 56 57 57 57 57 57 57 57 57 57
    17:30  28 30 33 38 42 46 50 52 54 56 56 57 57 57 57 57 57 57 57 57
    18:00  28 30 33 38 42 46 50 52 54 55 56 57 57 57 57 57 57 57 57 57
    18:30  29 30 34 38 42 46 49 52 54 55 56 56 57 57 57 57 57 57 57 57
    19:00  29 30 34 38 42 46 49 52 54 55 56 56 57 57 57 57 57 57 57 57
    19:30  29 31 34 38 42 46 49 52 54 55 56 56 57 57 57 57 57 57 57 57
    20:00  29 31 34 38 42 46 49 52 54 55 56 56 56 57 57 57 57 57 57 57
    20:30  29 31 34 38 42 46 49 52 54 55 56 56 56 56 57 57 57 57 57 57
    21:00  29 31 34 38 42 46 49 52 53 55 56 56 56 56 56 56 56 56 56 56
    21:30  29 31 34 37 42 45 49 51 53 55 55 56 56 56 56 56 56 56 56 56
    22:00  29 31 34 37 41 45 49 51 53 54 55 56 56 56 56 56 56 56 56 56
    22:30  29 31 34 37 41 45 49 51 53 54 55 56 56 56 56 56 56 56 56 56
    23:00  30 31 34 37 41 45 48 51 53 54 55 56 56 56 56 56 56 56 56 56
    23:30  30 31 34 37 41 45 48 51 53 54 55 55 56 56 56 56 56 56 56 56

    """

  expect run_on(home, csv, "--day 2026-03-04") == CommandResult { stdout }
}

test "a trip at the end of the readings is away in the warm-up too" with scenarios {
  var home = example_house([off_peak, day_timer], [trip("2026-07-13", "2026-07-20")])
  home.heater.tank.loss_kwh_per_day = 2.5
  stdout = """
    Hot water from 2026-07-06 to 2026-07-14 (9 days)
    Note: away on 2 of 9 days.

                          Off-peak  Day timer
    Cost                    $17.57      $9.77
    Comfortable showers         26         26
    Too cool showers             0          0
    Solar used (kWh)           0.0       56.7
    Grid used (kWh)           83.7       24.2
      by forced cycles         0.0        0.0
    Days using the grid          7          7
    Days forcing a cycle         0          0
    Heat to taps (kWh)        69.0       69.0
    Heat lost (kWh)           15.1       11.9

    Upgrade    Instead of  Extra price  Saves a year  Cool showers a year  Pays back in
    Day timer  Off-peak        $250.00       $316.33                 same         10 mo
    Note: a year is scaled from 9 days, which don't cover the seasons evenly.
    Note: 60-minute readings hide passing clouds and appliances, which flatters a daytime timer.

    """

  csv = hourly([arched_sun(3000); 9], "2026-07-06", house_watts: 400)
  expect run_on(home, csv) == CommandResult { stdout }
}

test "a trip that ends before it begins is refused" with scenarios {
  home = example_house([off_peak], [trip("2026-03-04", "2026-03-05")])
  backward = edited(json.encode(home), "2026-03-05", "2026-03-03")
  message = "house.json: \"away[0]\": has `to` before `from`"
  csv = hourly([arched_sun(4000); 3], "2026-03-02", house_watts: 400)
  expect run_as_typed("house.json power.csv", backward, csv) == refusal(message)
}

test "--day shows a cycle forced on an away day, for just the option whose cycle is due"
    with scenarios {
  var home = example_house([off_peak, diverter], [trip("2026-03-03", "2026-03-04")], thermostat: 65)
  home.heater.cycle.every_days = 2
  csv = hourly([arched_sun(5000); 5], "2026-03-02", house_watts: 400)
  stdout = """
    Off-peak on 2026-03-04: each layer's °C at the end of the half hour
    From   bottom                                                  top
    00:00  41 43 47 51 54 57 58 59 60 60 60 60 60 60 60 60 60 60 60 60
    00:30  41 43 47 50 54 56 58 59 60 60 60 60 60 60 60 60 60 60 60 60
    01:00  41 43 47 50 54 56 58 59 59 60 60 60 60 60 60 60 60 60 60 60
    01:30  41 43 46 50 54 56 58 59 59 60 60 60 60 60 60 60 60 60 60 60
    02:00  41 43 46 50 53 56 58 59 59 59 60 60 60 60 60 60 60 60 60 60
    02:30  41 43 46 50 53 56 58 59 59 59 59 60 60 60 60 60 60 60 60 60
    03:00  41 43 46 50 53 56 57 58 59 59 59 59 59 59 59 59 59 59 59 59
    03:30  42 43 46 50 53 56 57 58 59 59 59 59 59 59 59 59 59 59 59 59
    04:00  42 43 46 50 53 55 57 58 59 59 59 59 59 59 59 59 59 59 59 59
    04:30  42 43 46 50 53 55 57 58 59 59 59 59 59 59 59 59 59 59 59 59
    05:00  42 43 46 50 53 55 57 58 59 59 59 59 59 59 59 59 59 59 59 59
    05:30  42 44 46 50 53 55 57 58 58 59 59 59 59 59 59 59 59 59 59 59
    06:00  42 44 46 49 52 55 57 58 58 59 59 59 59 59 59 59 59 59 59 59
    06:30  42 44 46 49 52 55 56 58 58 59 59 59 59 59 59 59 59 59 59 59
    07:00  42 44 46 49 52 55 56 57 58 58 59 59 59 59 59 59 59 59 59 59
    07:30  42 44 46 49 52 54 56 57 58 58 59 59 59 59 59 59 59 59 59 59
    08:00  42 44 46 49 52 54 56 57 58 58 58 58 59 59 59 59 59 59 59 59
    08:30  42 44 46 49 52 54 56 57 58 58 58 58 58 58 58 58 58 58 58 58
    09:00  42 44 46 49 52 54 56 57 58 58 58 58 58 58 58 58 58 58 58 58
    09:30  42 44 46 49 52 54 56 57 58 58 58 58 58 58 58 58 58 58 58 58
    10:00  42 44 46 49 52 54 56 57 57 58 58 58 58 58 58 58 58 58 58 58
    10:30  42 44 46 49 51 54 55 57 57 58 58 58 58 58 58 58 58 58 58 58
    11:00  43 44 46 49 51 54 55 56 57 58 58 58 58 58 58 58 58 58 58 58
    11:30  43 44 46 49 51 53 55 56 57 58 58 58 58 58 58 58 58 58 58 58
    12:00  43 44 46 49 51 53 55 56 57 57 58 58 58 58 58 58 58 58 58 58
    12:30  43 44 46 48 51 53 55 56 57 57 58 58 58 58 58 58 58 58 58 58
    13:00  43 44 46 48 51 53 55 56 57 57 57 58 58 58 58 58 58 58 58 58
    13:30  43 44 46 48 51 53 55 56 57 57 57 57 58 58 58 58 58 58 58 58
    14:00  43 44 46 48 51 53 55 56 57 57 57 57 57 57 57 57 57 57 57 57
    14:30  43 44 46 48 51 53 54 56 56 57 57 57 57 57 57 57 57 57 57 57
    15:00  43 44 46 48 51 53 54 56 56 57 57 57 57 57 57 57 57 57 57 57
    15:30  43 44 46 48 50 53 54 55 56 57 57 57 57 57 57 57 57 57 57 57
    16:00  43 44 46 48 50 52 54 55 56 57 57 57 57 57 57 57 57 57 57 57
    16:30  43 44 46 48 50 52 54 55 56 56 57 57 57 57 57 57 57 57 57 57
    17:00  43 44 46 48 50 52 54 55 56 56 57 57 57 57 57 57 57 57 57 57
    17:30  43 44 46 48 50 52 54 55 56 56 57 57 57 57 57 57 57 57 57 57
    18:00  43 44 46 48 50 52 54 55 56 56 56 57 57 57 57 57 57 57 57 57
    18:30  43 44 46 48 50 52 54 55 56 56 56 57 57 57 57 57 57 57 57 57
    19:00  43 44 46 48 50 52 53 55 55 56 56 56 57 57 57 57 57 57 57 57
    19:30  43 44 46 48 50 52 53 55 55 56 56 56 56 56 57 57 57 57 57 57
    20:00  43 44 46 48 50 52 53 54 55 56 56 56 56 56 56 56 56 56 56 56
    20:30  43 44 46 48 50 52 53 54 55 56 56 56 56 56 56 56 56 56 56 56
    21:00  43 44 46 47 50 51 53 54 55 56 56 56 56 56 56 56 56 56 56 56
    21:30  43 44 45 47 49 51 53 54 55 55 56 56 56 56 56 56 56 56 56 56
    22:00  43 44 45 47 49 51 53 54 55 55 56 56 56 56 56 56 56 56 56 56
    22:30  43 44 45 47 49 51 53 54 55 55 56 56 56 56 56 56 56 56 56 56
    23:00  43 44 45 47 49 51 53 54 55 55 56 56 56 56 56 56 56 56 56 56
    23:30  43 44 45 47 49 51 52 54 55 55 55 56 56 56 56 56 56 56 56 56

    Diverter on 2026-03-04: each layer's °C at the end of the half hour
    From   bottom                                                  top
    00:00  25 25 27 30 33 37 41 44 48 51 53 55 57 57 58 58 58 58 58 58
    00:30  25 25 27 30 33 37 41 44 48 51 53 55 56 57 58 58 58 58 58 58
    01:00  25 26 27 30 33 37 41 44 48 51 53 55 56 57 58 58 58 58 58 58
    01:30  25 26 27 30 33 37 40 44 48 51 53 55 56 57 58 58 58 58 58 58
    02:00  25 26 27 30 33 37 40 44 48 51 53 55 56 57 57 58 58 58 58 58
    02:30  25 26 27 30 33 37 40 44 48 50 53 55 56 57 57 58 58 58 58 58
    03:00  25 26 27 30 33 37 40 44 47 50 53 55 56 57 57 58 58 58 58 58
    03:30  25 26 27 30 33 37 40 44 47 50 53 54 56 57 57 57 58 58 58 58
    04:00  25 26 28 30 33 37 40 44 47 50 53 54 56 56 57 57 58 58 58 58
    04:30  25 26 28 30 33 36 40 44 47 50 52 54 56 56 57 57 57 58 58 58
    05:00  25 26 28 30 33 36 40 44 47 50 52 54 55 56 57 57 57 58 58 58
    05:30  25 26 28 30 33 36 40 44 47 50 52 54 55 56 57 57 57 57 57 57
    06:00  25 26 28 30 33 36 40 44 47 50 52 54 55 56 57 57 57 57 57 57
    06:30  25 26 28 30 33 36 40 43 47 50 52 54 55 56 57 57 57 57 57 57
    07:00  25 26 28 30 33 36 40 43 47 49 52 54 55 56 56 57 57 57 57 57
    07:30  25 26 28 30 33 36 40 43 47 49 52 54 55 56 56 57 57 57 57 57
    08:00  25 26 28 30 33 36 40 43 46 49 52 53 55 56 56 57 57 57 57 57
    08:30  26 26 28 30 33 36 40 43 46 49 51 53 55 56 56 57 57 57 57 57
    09:00  26 26 28 30 33 36 40 43 46 49 51 53 54 55 56 56 57 57 57 57
    09:30  26 26 28 30 33 36 40 43 46 49 51 53 54 55 56 56 57 57 57 57
    10:00  26 26 28 30 33 36 40 43 46 49 51 53 54 55 56 56 56 57 57 57
    10:30  26 27 28 30 33 36 40 43 46 49 51 53 54 55 56 56 56 57 57 57
    11:00  26 27 28 30 33 36 40 43 46 49 51 53 54 55 56 56 56 56 56 57
    11:30  26 27 28 30 33 36 40 43 46 49 51 53 54 55 56 56 56 56 56 56
    12:00  26 28 50 50 50 50 50 50 50 50 51 52 54 55 55 56 56 56 56 56  bottom cycle 1.80 kWh
    12:30  26 29 58 58 58 58 58 58 58 58 58 58 58 58 58 58 58 58 58 58  bottom cycle 1.80 kWh
    13:00  26 31 60 61 61 61 61 61 61 61 61 61 61 61 61 61 61 61 61 61  bottom cycle 0.90 kWh
    13:30  27 33 60 61 61 61 61 61 61 61 61 61 61 61 61 61 61 61 61 61  bottom cycle 0.12 kWh
    14:00  27 34 58 60 61 61 61 61 61 61 61 61 61 61 61 61 61 61 61 61
    14:30  28 35 56 60 61 61 61 61 61 61 61 61 61 61 61 61 61 61 61 61
    15:00  28 36 55 60 60 60 60 60 60 60 60 60 60 60 60 60 60 60 60 60
    15:30  29 37 54 59 60 60 60 60 60 60 60 60 60 60 60 60 60 60 60 60
    16:00  30 38 53 59 60 60 60 60 60 60 60 60 60 60 60 60 60 60 60 60
    16:30  30 38 52 58 60 60 60 60 60 60 60 60 60 60 60 60 60 60 60 60
    17:00  31 39 52 58 60 60 60 60 60 60 60 60 60 60 60 60 60 60 60 60
    17:30  31 39 51 58 60 60 60 60 60 60 60 60 60 60 60 60 60 60 60 60
    18:00  32 39 51 57 59 60 60 60 60 60 60 60 60 60 60 60 60 60 60 60
    18:30  32 39 50 57 59 60 60 60 60 60 60 60 60 60 60 60 60 60 60 60
    19:00  33 40 50 56 59 60 60 60 60 60 60 60 60 60 60 60 60 60 60 60
    19:30  33 40 49 56 59 59 60 60 60 60 60 60 60 60 60 60 60 60 60 60
    20:00  34 40 49 56 58 59 59 60 60 60 60 60 60 60 60 60 60 60 60 60
    20:30  34 40 49 55 58 59 59 59 59 59 59 59 59 59 59 59 59 59 59 59
    21:00  35 40 49 55 58 59 59 59 59 59 59 59 59 59 59 59 59 59 59 59
    21:30  35 41 48 55 58 59 59 59 59 59 59 59 59 59 59 59 59 59 59 59
    22:00  35 41 48 54 57 59 59 59 59 59 59 59 59 59 59 59 59 59 59 59
    22:30  36 41 48 54 57 59 59 59 59 59 59 59 59 59 59 59 59 59 59 59
    23:00  36 41 48 54 57 58 59 59 59 59 59 59 59 59 59 59 59 59 59 59
    23:30  36 41 48 53 57 58 59 59 59 59 59 59 59 59 59 59 59 59 59 59

    """

  expect run_on(home, csv, "--day 2026-03-04") == CommandResult { stdout }
}
