// When the household uses hot water, and whether each shower was comfortable.
import json { Json }
import ./schedule { ClockTime, Days, minutes_per_week }

type Minutes = Int where 1 <= it <= schedule.minutes_per_day
pub type Flow = Decimal(1) where 0.1 <= it <= 100

// A shower or another regular use. Its flow is of blended water, as it leaves the tap.
pub data Draw { at: ClockTime, minutes: Minutes, litres_per_minute: Flow, days: Days = :every_day }
pub Draw is Json

// A draw lasts a day at most, so only its latest start can still be running.
pub spec fn Draw.is_running(self, now: Int) -> Bool {
  since_first = now - @at.minute
  @days.includes(since_first.floor_div(1440).floor_mod(7))
    and since_first.floor_mod(1440) < @minutes
}

spec fn Draw.millilitres(self, now: Int) -> Int {
  if @is_running(now) { @litres_per_minute.units * 100 } else { 0 }
}

// Draws that overlap add up.
pub spec fn wanted(draws: [Draw], now: Int) -> Int { draws.sum(draw => draw.millilitres(now)) }

// Water is drawn in every minute of a use, so no shower can pass as warm by never running.
pub proof fn is_wanted(draws: [Draw], draw: Draw, day: Int, now: Int) {
  require draws.has(draw), draw.days.includes(day)
  require 0 <= now - day * 1440 - draw.at.minute < draw.minutes
  claim wanted(draws, now) > 0
}

// The millilitres that the household draws in each minute of the week.
pub type Demand { millilitres: List<Int>, pub readonly draws: ProofOnly<List<Draw>> }
  where millilitres.size == minutes_per_week
  claim every slot in 0..minutes_per_week { @millilitres[slot] == wanted(@draws, slot) }

pub fn Demand.new(draws: [Draw]) -> Demand {
  claim result.draws == draws

  var millilitres = List.filled(minutes_per_week, 0)
  for draw in draws { add_to_week(edit millilitres, draw) }

  Demand { millilitres, draws: proof_only(draws) }
}

fn add_to_week(edit week: [Int], draw: Draw) {
  require week.size == minutes_per_week
  claim every slot in 0..minutes_per_week { week[slot] == old week[slot] + draw.millilitres(slot) }

  for day in 0..7 {
    if not draw.days.includes(day) { continue }
    start = draw.at.on(day)
    for now in start..start + draw.minutes {
      invariant is_added(week, old week, draw, now - draw.at.minute)

      week[now.floor_mod(minutes_per_week)] += draw.litres_per_minute.units * 100
    }
  }
}

// Whether a draw has been added for this many minutes from its time on the week's first day.
spec fn is_added(week: [Int], before: [Int], draw: Draw, minutes: Int) -> Bool {
  week.size == before.size and every slot in 0..week.size {
    is_done = (slot - draw.at.minute).floor_mod(minutes_per_week) < minutes
    week[slot] == before[slot] + if is_done { draw.millilitres(slot) } else { 0 }
  }
}

pub fn Demand.at(self, now: Int) -> Int {
  claim result == wanted(@draws, now)

  @millilitres[now.floor_mod(minutes_per_week)]
}

pub data Count { comfortable: Int = 0, too_cool: Int = 0 }

// Judges the showers that start on this day, given the minutes in which the taps ran too cool.
pub fn count(showers: [Draw], day: Int, cool_minutes: Set<Int>) -> Count {
  // Every shower is counted exactly once.
  claim result.comfortable + result.too_cool == showers.count(shower => shower.days.includes(day))
  claim result.too_cool
    == showers.count(shower => shower.days.includes(day) and shower.overlaps(day, cool_minutes))

  var counted = Count {}
  for shower in showers {
    if not shower.days.includes(day) { continue }
    if runs_cool(shower, day, cool_minutes) {
      counted.too_cool += 1
    } else {
      counted.comfortable += 1
    }
  }

  counted
}

pub spec fn Draw.overlaps(self, day: Int, minutes: Set<Int>) -> Bool {
  start = day * 1440 + @at.minute
  any now: Int { start <= now < start + @minutes and minutes.has(now) }
}

fn runs_cool(shower: Draw, day: Int, cool_minutes: Set<Int>) -> Bool {
  claim result == shower.overlaps(day, cool_minutes)

  start = shower.at.on(day)
  for now in start..start + shower.minutes {
    if cool_minutes.has(now) { return true }
  }

  false
}
