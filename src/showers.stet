// When the household uses hot water, and whether each shower was comfortable.
import json { Json }
import ./schedule { ClockTime, Days, minutes_per_day }

type Minutes = Int where 1 <= it <= minutes_per_day
pub type Flow = Decimal(1) where 0.1 <= it <= 100

// A shower or another regular use. Its flow is of blended water, as it leaves the tap.
pub data Draw { at: ClockTime, minutes: Minutes, litres_per_minute: Flow, days: Days = :every_day }
pub Draw is Json

// A draw lasts a day at most, so it's over within two days of the midnight before it starts.
const reach_minutes = 2 * minutes_per_day
pub type Elapsed = Int where 0 <= it < reach_minutes

spec fn Draw.millilitres(self, day: Int, elapsed: Int) -> Int {
  is_running = @days.includes(day.floor_mod(7)) and 0 <= elapsed - @at.minute < @minutes
  if is_running { @litres_per_minute.units * 100 } else { 0 }
}

// What the draws that start on a day want, this many minutes after it began. Overlaps add up.
pub spec fn wanted(draws: [Draw], day: Int, elapsed: Int) -> Int {
  draws.sum(draw => draw.millilitres(day, elapsed))
}

// Water is drawn in every minute of a use, so no shower can pass as warm by never running.
pub proof fn is_wanted(draws: [Draw], draw: Draw, day: Int, elapsed: Int) {
  require draws.has(draw), draw.days.includes(day)
  require 0 <= elapsed - draw.at.minute < draw.minutes
  claim wanted(draws, day, elapsed) > 0
}

// For each day of the week, the millilitres that its draws take in each minute. What runs past
// midnight is kept apart from the next day's, since just one of the two may be an away day.
pub type Demand { weekdays: List<List<Int>>, pub readonly draws: ProofOnly<List<Draw>> }
  claim @weekdays.size == 7
  claim every day, flows in @weekdays { are_flows_of(flows, @draws, day) }

spec fn are_flows_of(flows: [Int], draws: [Draw], day: Int) -> Bool {
  flows.size == reach_minutes
    and every elapsed, flow in flows { flow == wanted(draws, day, elapsed) }
}

pub fn Demand.new(draws: [Draw]) -> Demand {
  claim result.draws == draws

  Demand { weekdays: List.filled_by(7, day => flows_from(draws, day)), draws: proof_only(draws) }
}

fn flows_from(draws: [Draw], day: Int) -> List<Int> {
  claim are_flows_of(result, draws, day)

  var flows = List.filled(reach_minutes, 0)
  for draw in draws { add_draw(edit flows, draw, day) }
  flows
}

fn add_draw(edit flows: [Int], draw: Draw, day: Int) {
  require flows.size == reach_minutes
  claim every at in 0..reach_minutes { flows[at] == old flows[at] + draw.millilitres(day, at) }

  if not draw.days.includes(day) { return }
  for elapsed in draw.at.minute..draw.at.minute + draw.minutes {
    flows[elapsed] += draw.litres_per_minute.units * 100
  }
}

// The flow of just the draws that start on this day.
pub fn Demand.at(self, day: Int, elapsed: Elapsed) -> Int {
  claim result == wanted(@draws, day, elapsed)

  @weekdays[day.floor_mod(7)][elapsed]
}

pub data Count { comfortable: Int = 0, too_cool: Int = 0 }

// Judges the showers that start on this day, given the minutes in which the taps ran too cool.
pub fn count(showers: [Draw], day: Int, cool_minutes: Set<Int>) -> Count {
  // Every shower is counted exactly once.
  claim result.comfortable + result.too_cool == showers.count(shower => shower.days.includes(day))
  claim result.too_cool
    == showers.count(shower => shower.days.includes(day) and shower.overlaps(day, cool_minutes))

  var counted = Count {}
  for shower in showers {
    if not shower.days.includes(day) { continue }
    if runs_cool(shower, day, cool_minutes) {
      counted.too_cool += 1
    } else {
      counted.comfortable += 1
    }
  }

  counted
}

pub spec fn Draw.overlaps(self, day: Int, minutes: Set<Int>) -> Bool {
  start = day * 1440 + @at.minute
  any now: Int { start <= now < start + @minutes and minutes.has(now) }
}

fn runs_cool(shower: Draw, day: Int, cool_minutes: Set<Int>) -> Bool {
  claim result == shower.overlaps(day, cool_minutes)

  start = shower.at.on(day)
  for now in start..start + shower.minutes {
    if cool_minutes.has(now) { return true }
  }

  false
}
