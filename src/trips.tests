import ./testing/literals { trip }
import ./testing/portal { days_of }

// Marks the away days of readings from 29 June to 3 July, and of the uncounted days around them.
fn calendar(trips: [Trip]) -> Text {
  recorded = days_of([0; 5])
  var text = ""
  for index in -7..=5 {
    if index is 0 | 5 { text.add("|") }
    text.add(if is_away(trips, recorded, recorded.first_day + index) { "A" } else { "." })
  }

  text
}

test "a trip includes both of its dates" {
  expect calendar([trip("2026-06-30", "2026-07-02")]) == "A..AAA.|.AAA.|."
  expect calendar([trip("2026-07-01", "2026-07-01")]) == "....A..|..A..|."
}

test "trips may overlap, come in any order and run past the readings" {
  trips = [
    trip("2026-07-03", "9999-12-31"),
    trip("2026-06-29", "2026-06-30"),
    trip("0000-01-01", "2026-06-29"),
  ]

  expect calendar(trips) == ".AAA..A|AA..A|A"
}

test "dates outside the readings are ignored, even those of the uncounted days" {
  expect calendar([trip("2026-06-01", "2026-06-28"), trip("2026-07-04", "2026-07-31")])
    == ".......|.....|."
}
