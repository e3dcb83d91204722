// The periodic high-temperature cycle that keeps Legionella down.
import json { Json }
import ./schedule { ClockTime, Hours, minutes_per_day }
import ./tank { Celsius }

pub type Temperature = Celsius where 45 <= it <= 90
type Minutes = Int where 1 <= it <= minutes_per_day
type Days = Int where 1 <= it <= 365

// A cycle that ends within this long of falling due makes no day overdue.
const grace_minutes = 12 * 60

// What the user requires. If the water hasn't been this hot for this long by `start`, on the day
// that's `every_days` after it last was, the cycle is forced. One that runs past midnight doesn't
// put the next one back, unless its hold is the timer's own.
pub data Rule { degrees: Temperature, hold_minutes: Minutes, every_days: Days, start: ClockTime }
pub Rule is Json

// A forced cycle aims a degree high, so that the element needn't run in every minute of the hold.
pub fn Rule.target(self) -> Celsius { @degrees + 1 }

// Why the bottom element ran in a minute, or in several. A diverter is neither of these.
pub data Causes { has_timer: Bool = false, has_forced: Bool = false }

fn Causes.plus(self, other: Causes) -> Causes {
  Causes { has_timer: @has_timer or other.has_timer, has_forced: @has_forced or other.has_forced }
}

// The hold that's under way.
pub data Hold { hot_minutes: Int = 0, causes: Causes = Causes {} }

fn Hold.add_minute(edit self, causes: Causes) {
  // Whatever brought the water up to the temperature has no say in whose hold it is.
  if @hot_minutes > 0 { @causes = @causes.plus(causes) }
  @hot_minutes += 1
}

// The first hot minute only starts the hold.
fn Hold.is_full(self, rule: Rule) -> Bool { @hot_minutes > rule.hold_minutes }

// Whose heat is in the water, which decides the day that a hold counts for.
type Heat =
  | cold_start  // No hold has ended yet.
  | due_cycle   // It's still hot from a due cycle, whose hold wasn't the timer's own.
  | ordinary

pub type Progress {
  pub readonly last_day: Int,  // When the last hold ended, which decides what's overdue.
  pub readonly due_day: Int,   // When the next cycle falls due.
  pub readonly hold: Hold = Hold {},
  heat: Heat = :cold_start,
}

// Nothing is known of the time before, so the first cycle is due on the first day.
pub fn Progress.new(rule: Rule, first_day: Int) -> Progress {
  Progress { last_day: first_day - rule.every_days, due_day: first_day }
}

pub spec fn Progress.due_at(self, rule: Rule) -> Int { @due_day * 1440 + rule.start.minute }

pub fn Progress.is_due(self, rule: Rule, now: Int) -> Bool {
  claim result == (now >= @due_at(rule))

  now >= rule.start.on(@due_day)
}

// Whether a day that has just ended should have had a cycle, and didn't.
pub fn Progress.is_overdue(self, rule: Rule, day: Int) -> Bool {
  day >= @last_day + rule.every_days
}

// Whether the minute `now`, which began with `before`, ended a due cycle within its grace. A hold
// ends with its last minute, so one that ends at 10:00 does so in the minute 09:59.
pub fn Progress.has_ended_in_time(self, before: Progress, rule: Rule, now: Int) -> Bool {
  spec due_at = before.due_at(rule)
  claim result == (due_at <= now < @due_at(rule) and now + 1 - due_at <= 720)

  has_ended = before.is_due(rule, now) and not @is_due(rule, now)
  has_ended and now < rule.start.on(before.due_day) + grace_minutes
}

// Whether this is the progress a minute after `before`.
pub spec fn Progress.follows(self, before: Progress, rule: Rule, now: Int, is_hot: Bool) -> Bool {
  hot_minutes = if is_hot { before.hold.hot_minutes + 1 } else { 0 }
  if hot_minutes > rule.hold_minutes {
    @hold.hot_minutes == 1
      and 0 <= now - @last_day * 1440 < 1440
      and now < @due_at(rule)
      and @is_spaced(rule)
  } else {
    @hold.hot_minutes == hot_minutes and @last_day == before.last_day and @due_day == before.due_day
  }
}

// Whether the next cycle is due `every_days` after the last hold's day, or after the day before.
pub spec fn Progress.is_spaced(self, rule: Rule) -> Bool {
  @last_day - 1 <= @due_day - rule.every_days <= @last_day
}

// Notes whether the water is hot enough at the end of this minute.
pub fn Progress.record(
  edit self,
  rule: Rule,
  now: Int,
  is_hot: Bool,
  causes: Causes,
  bottom_hours: [Hours],
) {
  // Only an unbroken hold counts as a cycle, or moves the time at which the next is due.
  claim @follows(old self, rule, now, is_hot)

  spec ends_hold = is_hot and old @hold.hot_minutes >= rule.hold_minutes
  spec was_due = old @heat != :cold_start and (old self).due_at(rule) <= now
  spec is_timers_own = (old @hold.causes.has_timer or causes.has_timer)
    and not (old @hold.causes.has_forced or causes.has_forced)
    and can_make_up(bottom_hours, (old self).due_at(rule), now)

  // However late a due cycle ends, the next is due within `every_days` of that, and of any hold on
  // its leftover heat. A timer's own hold counts for the day on which it ends, as all others do.
  spec is_cycles_heat = if was_due { not is_timers_own } else { old @heat == :due_cycle }
  claim if ends_hold and is_cycles_heat { @due_at(rule) <= now + rule.every_days * 1440 }
  claim if ends_hold and not is_cycles_heat { @due_day == now.floor_div(1440) + rule.every_days }

  // None is due a whole day too soon.
  claim if ends_hold { @due_at(rule) > now + (rule.every_days - 1) * 1440 }

  // A cycle's heat lasts until the water cools, and a cold start until the first hold ends.
  claim (@heat == :due_cycle)
    == if ends_hold { is_cycles_heat } else { is_hot and old @heat == :due_cycle }
  claim (@heat == :cold_start) == (old @heat == :cold_start and not ends_hold)

  if is_hot {
    @hold.add_minute(causes)
    if @hold.is_full(rule) { @end_hold(rule, now, bottom_hours) }
  } else {
    @hold = Hold {}
    if @heat is :due_cycle { @heat = :ordinary }
  }
}

fn Progress.end_hold(edit self, rule: Rule, now: Int, bottom_hours: [Hours]) {
  @heat = @heat_of_hold(rule, now, bottom_hours)
  @last_day = schedule.day_of(now)
  @due_day = rule.day_counted(now, @heat) + rule.every_days
  @hold = Hold { hot_minutes: 1 }  // The next hold starts as this one ends.
}

// Whose heat kept up the hold that ends with this minute.
fn Progress.heat_of_hold(self, rule: Rule, now: Int, bottom_hours: [Hours]) -> Heat {
  // The first cycle is only late because the tank starts cold. Making up for that could keep a
  // daily cycle ahead of a night timer for good, though the timer needs none.
  if @heat is :cold_start { return :ordinary }
  if not @is_due(rule, now) { return @heat }
  if @is_timers_own(rule, now, bottom_hours) { :ordinary } else { :due_cycle }
}

// The day that a hold counts for, if it ends now. One on a due cycle's heat counts from the latest
// `start`, so that running past midnight doesn't put the next cycle back.
fn Rule.day_counted(self, now: Int, heat: Heat) -> Int {
  schedule.day_of(if heat is :due_cycle { now - @start.minute } else { now })
}

// Whether the timer kept up the due cycle's hold that ends with this minute, and has enough of its
// hours left that it could have done the whole cycle by itself.
fn Progress.is_timers_own(self, rule: Rule, now: Int, bottom_hours: [Hours]) -> Bool {
  claim result
    == (@hold.causes.has_timer
      and not @hold.causes.has_forced
      and can_make_up(bottom_hours, @due_at(rule), now))

  if @hold.causes.has_forced or not @hold.causes.has_timer { return false }

  // Each minute that was due outside the hours uses up one of those that are left.
  var last_needed = now
  for minute in rule.start.on(@due_day)..now + 1 {
    if schedule.is_within(bottom_hours, minute) { continue }
    last_needed += 1
    if not schedule.is_within(bottom_hours, last_needed) { return false }
  }

  true
}

// Whether the hours run on after `now` for as many minutes as a cycle has been due outside them.
spec fn can_make_up(hours: [Hours], due_at: Int, now: Int) -> Bool {
  outside = range_list(due_at, now + 1).count(minute => not schedule.covers(hours, minute))
  every ahead in now + 1..now + 1 + outside { schedule.covers(hours, ahead) }
}
