// The periodic high-temperature cycle that keeps Legionella down.
import json { Json }
import ./schedule { ClockTime, Hours, minutes_per_day }
import ./tank { Celsius }

pub type Temperature = Celsius where 45 <= it <= 90
type Minutes = Int where 1 <= it <= minutes_per_day
type Days = Int where 1 <= it <= 365

// A cycle that ends within this long of falling due makes no day overdue.
const grace_minutes = 12 * 60

// What the user requires. If the water hasn't been this hot for this long by `start`, on the day
// that's `every_days` after it last was, the cycle is forced. One that runs past midnight doesn't
// put the next one back, unless its hold is the timer's own.
pub data Rule { degrees: Temperature, hold_minutes: Minutes, every_days: Days, start: ClockTime }
pub Rule is Json

// A forced cycle aims a degree high, so that the element needn't run in every minute of the hold.
pub fn Rule.target(self) -> Celsius { @degrees + 1 }

// Why the bottom element ran in a minute, or in several. A diverter is neither of these.
pub data Causes { has_timer: Bool = false, has_forced: Bool = false }

fn Causes.plus(self, other: Causes) -> Causes {
  Causes { has_timer: @has_timer or other.has_timer, has_forced: @has_forced or other.has_forced }
}

pub type Progress {
  pub readonly last_day: Int,  // When the last hold ended.
  pub readonly hot_minutes: Int,
  has_held: Bool = false,
  is_late: Bool = false,            // Whether the last hold belongs to the day before's cycle.
  hold_causes: Causes = Causes {},  // These leave out the minute in which the hold began.

  // Whether the water has stayed hot since a due cycle ended, whose hold wasn't the timer's own.
  is_hot_since_due: Bool = false,
}

// Nothing is known of the time before, so the first cycle is due on the first day.
pub fn Progress.new(rule: Rule, first_day: Int) -> Progress {
  Progress { last_day: first_day - rule.every_days, hot_minutes: 0 }
}

pub spec fn Progress.due_at(self, rule: Rule) -> Int {
  (@last_day + rule.every_days) * 1440 + rule.start.minute - if @is_late { 1440 } else { 0 }
}

pub fn Progress.is_due(self, rule: Rule, now: Int) -> Bool {
  claim result == (now >= @due_at(rule))

  now >= rule.start.on(@due_day(rule))
}

// The day on which the next cycle falls due.
pub fn Progress.due_day(self, rule: Rule) -> Int {
  claim result * 1440 + rule.start.minute == @due_at(rule)

  cycle_day = if @is_late { @last_day - 1 } else { @last_day }
  cycle_day + rule.every_days
}

// Whether a day that has just ended should have had a cycle, and didn't.
pub fn Progress.is_overdue(self, rule: Rule, day: Int) -> Bool {
  day >= @last_day + rule.every_days
}

// Whether the minute `now`, which began with `before`, ended a due cycle within its grace. A hold
// ends with its last minute, so one that ends at 10:00 does so in the minute 09:59.
pub fn Progress.has_ended_in_time(self, before: Progress, rule: Rule, now: Int) -> Bool {
  spec due_at = before.due_at(rule)
  claim result == (due_at <= now < @due_at(rule) and now + 1 - due_at <= 720)

  has_ended = before.is_due(rule, now) and not @is_due(rule, now)
  has_ended and now < rule.start.on(before.due_day(rule)) + grace_minutes
}

// Whether this is the progress a minute after `before`.
pub spec fn Progress.follows(self, before: Progress, rule: Rule, now: Int, is_hot: Bool) -> Bool {
  hot_minutes = if is_hot { before.hot_minutes + 1 } else { 0 }
  if hot_minutes > rule.hold_minutes {
    @hot_minutes == 1 and 0 <= now - @last_day * 1440 < 1440 and now < @due_at(rule)
  } else {
    @hot_minutes == hot_minutes
      and @last_day == before.last_day
      and @due_at(rule) == before.due_at(rule)
  }
}

// Notes whether the water is hot enough at the end of this minute.
pub fn Progress.record(
  edit self,
  rule: Rule,
  now: Int,
  is_hot: Bool,
  causes: Causes,
  bottom_hours: [Hours],
) {
  // Only an unbroken hold counts as a cycle. The first hot minute only starts the hold.
  claim @follows(old self, rule, now, is_hot)

  spec ends_hold = is_hot and old @hot_minutes >= rule.hold_minutes
  spec was_due = old @has_held and (old self).due_at(rule) <= now
  spec is_timers_own = (old @hold_causes.has_timer or causes.has_timer)
    and not (old @hold_causes.has_forced or causes.has_forced)
    and can_make_up(bottom_hours, (old self).due_at(rule), now)

  // However late a due cycle ends, the next is due within `every_days` of that, and of any hold on
  // its leftover heat. A timer's own hold counts for the day on which it ends, as all others do.
  spec is_cycles_heat = if was_due { not is_timers_own } else { old @is_hot_since_due }
  claim if ends_hold and is_cycles_heat { @due_at(rule) <= now + rule.every_days * 1440 }
  claim if ends_hold and not is_cycles_heat {
    @due_at(rule) == (now.floor_div(1440) + rule.every_days) * 1440 + rule.start.minute
  }

  claim @is_hot_since_due
    == if ends_hold { is_cycles_heat } else { is_hot and old @is_hot_since_due }

  // None is due a whole day too soon, and only a hold moves the time.
  claim if ends_hold { @due_at(rule) > now + (rule.every_days - 1) * 1440 }
  claim ends_hold or @due_at(rule) == (old self).due_at(rule)
  claim @has_held == (old @has_held or ends_hold)

  @hold_causes = @hold_causes.plus(causes)
  if not is_hot {
    @hot_minutes = 0
    @is_hot_since_due = false
  } else if @hot_minutes < rule.hold_minutes {
    @hot_minutes += 1
  } else {
    // The first cycle is only late because the tank starts cold. Making up for that could keep a
    // daily cycle ahead of a night timer for good, though the timer needs none.
    if @has_held and @is_due(rule, now) {
      @is_hot_since_due = not @is_timers_own(rule, now, bottom_hours)
    }

    @has_held = true
    @is_late = @is_hot_since_due and schedule.minute_of(now) < rule.start.minute
    @last_day = schedule.day_of(now)
    @hot_minutes = 1  // The next hold starts as this one ends.
  }

  // Whatever brought the water up to the temperature has no say in whose hold it is.
  if @hot_minutes <= 1 { @hold_causes = Causes {} }
}

// Whether the timer kept up the due cycle's hold that ends with this minute, and has enough of its
// hours left that it could have done the whole cycle by itself.
fn Progress.is_timers_own(self, rule: Rule, now: Int, bottom_hours: [Hours]) -> Bool {
  claim result
    == (@hold_causes.has_timer
      and not @hold_causes.has_forced
      and can_make_up(bottom_hours, @due_at(rule), now))

  if @hold_causes.has_forced or not @hold_causes.has_timer { return false }

  // Each minute that was due outside the hours uses up one of those that are left.
  var last_needed = now
  for minute in rule.start.on(@due_day(rule))..now + 1 {
    if schedule.is_within(bottom_hours, minute) { continue }
    last_needed += 1
    if not schedule.is_within(bottom_hours, last_needed) { return false }
  }

  true
}

// Whether the hours run on after `now` for as many minutes as a cycle has been due outside them.
spec fn can_make_up(hours: [Hours], due_at: Int, now: Int) -> Bool {
  outside = range_list(due_at, now + 1).count(minute => not schedule.covers(hours, minute))
  every ahead in now + 1..now + 1 + outside { schedule.covers(hours, ahead) }
}
