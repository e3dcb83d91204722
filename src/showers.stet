// When the household uses hot water, and whether each shower was comfortable.
import json { Json }
import ./schedule { ClockTime, Days, minutes_per_week }

type Minutes = Int where 1 <= it <= schedule.minutes_per_day
pub type Flow = Decimal(1) where 0.1 <= it <= 100

// A shower or another regular use. Its flow is of blended water, as it leaves the tap.
pub data Draw { at: ClockTime, minutes: Minutes, litres_per_minute: Flow, days: Days = :every_day }
pub Draw is Json

// The millilitres that the household draws in each minute of the week.
pub type Demand { millilitres: List<Int> } where millilitres.size == minutes_per_week

pub fn Demand.new(draws: [Draw]) -> Demand {
  var millilitres = List.filled(minutes_per_week, 0)
  for draw in draws {
    for day in 0..7 {
      if not draw.days.includes(day) { continue }
      start = draw.at.on(day)
      for now in start..start + draw.minutes {
        millilitres[now.floor_mod(minutes_per_week)] += draw.litres_per_minute.units * 100
      }
    }
  }

  Demand { millilitres }
}

pub fn Demand.at(self, now: Int) -> Int { @millilitres[now.floor_mod(minutes_per_week)] }

pub data Count { comfortable: Int = 0, too_cool: Int = 0 }

// Judges the showers that start on this day, given the minutes in which the taps ran too cool.
pub fn count(showers: [Draw], day: Int, cool_minutes: Set<Int>) -> Count {
  // Every shower is counted exactly once.
  claim result.comfortable + result.too_cool == showers.count(shower => shower.days.includes(day))
  claim result.too_cool
    == showers.count(shower => shower.days.includes(day) and runs_cool(shower, day, cool_minutes))

  var counted = Count {}
  for shower in showers {
    if not shower.days.includes(day) { continue }
    if runs_cool(shower, day, cool_minutes) {
      counted.too_cool += 1
    } else {
      counted.comfortable += 1
    }
  }

  counted
}

fn runs_cool(shower: Draw, day: Int, cool_minutes: Set<Int>) -> Bool {
  claim result
    == any now in shower.at.on(day)..shower.at.on(day) + shower.minutes { cool_minutes.has(now) }

  start = shower.at.on(day)
  for now in start..start + shower.minutes {
    if cool_minutes.has(now) { return true }
  }

  false
}
