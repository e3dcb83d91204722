import ./testing/literals { time_from }

const monday = 4  // 5 January 1970

fn shower(at: Str, minutes: Minutes, days: Days = :every_day) -> Draw {
  Draw { at: time_from(at), minutes, litres_per_minute: 9, days }
}

test "draws that overlap add up" {
  demand = Demand.new([shower("07:00", 10), shower("07:05", 10)])
  expect ["06:59", "07:00", "07:05", "07:10", "07:15"].map(
    at => demand.at(monday, time_from(at).minute)
  ) == [0, 9000, 18_000, 9000, 0]
}

test "a draw runs past midnight into a day that isn't its own" {
  (days, day) = each((Days.sunday, monday - 1), (Days.wednesday, monday + 2))
  demand = Demand.new([shower("23:55", 10, days)])
  expect demand.at(day, time_from("00:04").on(1)) == 9000
  expect demand.at(day, 4) == 0 and demand.at(day + 1, 4) == 0
  expect demand.weekdays.sum(flows => flows.sum()) == 90_000
}

test "a shower is too cool once, however many of its minutes are" {
  showers = [shower("07:00", 10), shower("07:10", 10), shower("07:00", 10, :weekends)]
  cool = Set.of([time_from("07:08").on(monday), time_from("07:09").on(monday)])
  expect count(showers, monday, cool) == Count { comfortable: 1, too_cool: 1 }
}

test "a shower that runs cool after midnight counts on the day that it began" {
  cool = Set.of([time_from("00:02").on(monday + 1)])
  expect count([shower("23:55", 10)], monday, cool) == Count { too_cool: 1 }
  expect count([shower("23:55", 10)], monday + 1, cool) == Count { comfortable: 1 }
}
