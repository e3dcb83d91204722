// The periodic high-temperature cycle that keeps Legionella down.
import json { Json }
import ./schedule { ClockTime, minutes_per_day }
import ./tank { Celsius }

pub type Temperature = Celsius where 45 <= it <= 90
type Minutes = Int where 1 <= it <= minutes_per_day
type Days = Int where 1 <= it <= 365

// What the user requires. If the water hasn't been this hot for this long by `start`, on the day
// that's `every_days` after it last was, the cycle is forced.
pub data Rule { degrees: Temperature, hold_minutes: Minutes, every_days: Days, start: ClockTime }
pub Rule is Json

// A forced cycle aims a degree high, so that the element needn't run in every minute of the hold.
pub fn Rule.target(self) -> Celsius { @degrees + 1 }

pub type Progress { pub readonly last_day: Int, pub readonly hot_minutes: Int }

// Nothing is known of the time before, so the first cycle is due on the first day.
pub fn Progress.new(rule: Rule, first_day: Int) -> Progress {
  Progress { last_day: first_day - rule.every_days, hot_minutes: 0 }
}

pub fn Progress.is_due(self, rule: Rule, now: Int) -> Bool {
  claim result == (now >= (@last_day + rule.every_days) * 1440 + rule.start.minute)

  now >= rule.start.on(@last_day + rule.every_days)
}

// Whether a day that has just ended should have had a cycle, and didn't.
pub fn Progress.is_overdue(self, rule: Rule, day: Int) -> Bool {
  day >= @last_day + rule.every_days
}

// Whether this is the progress a minute after `before`.
pub spec fn Progress.follows(self, before: Progress, rule: Rule, now: Int, is_hot: Bool) -> Bool {
  hot_minutes = if is_hot { before.hot_minutes + 1 } else { 0 }
  if hot_minutes > rule.hold_minutes {
    @hot_minutes == 1 and 0 <= now - @last_day * 1440 < 1440
  } else {
    @hot_minutes == hot_minutes and @last_day == before.last_day
  }
}

// Notes whether the water is hot enough at the end of this minute.
pub fn Progress.record(edit self, rule: Rule, now: Int, is_hot: Bool) {
  // Only an unbroken hold counts as a cycle. The first hot minute only starts the hold.
  claim if @last_day != old @last_day { is_hot and old @hot_minutes >= rule.hold_minutes }
  claim @last_day == old @last_day or @last_day * 1440 <= now
  claim @hot_minutes == 0 or is_hot and (@hot_minutes == 1 or @hot_minutes == old @hot_minutes + 1)
  claim @follows(old self, rule, now, is_hot)

  if not is_hot {
    @hot_minutes = 0
  } else if @hot_minutes < rule.hold_minutes {
    @hot_minutes += 1
  } else {
    @last_day = schedule.day_of(now)
    @hot_minutes = 1  // The next hold starts as this one ends.
  }
}
