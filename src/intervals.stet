// Finds the readings' interval from the steps between rows, and refuses rows that don't keep to it.
import ./bad_line { BadLine }
import ./power { Interval }
import ./schedule

// This many equal steps in a row are a new interval, and not a run of gaps.
const steps_in_change = 12

// The minutes from one row to the next, and the line of the later one.
pub data Step { minutes: Int, line: Int }

// Some steps of one length.
data Repeat { first: Step, count: Int = 0 }

pub type Steps {
  by_minutes: Map<Int, Repeat> = Map(),
  last_minutes: Int = 0,
  equal_in_a_row: Int = 0,
  steady: List<Step> = [],  // Each of these completed `steps_in_change` equal steps in a row.
}

pub fn Steps.new() -> Steps { Steps {} }

pub fn Steps.add(edit self, step: Step) {
  @by_minutes.get_or_insert(step.minutes, Repeat { first: step }).count += 1

  @equal_in_a_row = if step.minutes == @last_minutes { @equal_in_a_row + 1 } else { 1 }
  @last_minutes = step.minutes
  if @equal_in_a_row == steps_in_change { @steady.push(step) }
}

// The commonest step, or the shortest in a tie.
pub fn Steps.interval(self) -> Interval {
  // Fewer than two rows can't cover a day at any interval, and are refused for that later.
  repeats = @by_minutes.values()
  commonest = repeats.min_by(repeat => (-repeat.count, repeat.first.minutes))?.first else return 60
  if 60 % commonest.minutes == 0 { return commonest.minutes }
  fail BadLine {
    line: commonest.line,
    reason: "the interval between readings must divide an hour evenly, as 5 or 30 minutes does",
  }
}

// A row's energy is spread over one interval, so one that covers more would give too much power.
pub fn Steps.refuse_change(self, interval: Interval) {
  change = @steady.first_where(step => step.minutes > interval) else return
  fail BadLine {
    line: change.line,
    reason: "the interval changes from {interval} to {change.minutes} minutes: "
      + "give energy at one interval throughout, or give power in W or kW",
  }
}

pub fn refuse_between(now: Int, interval: Interval, line: Int) {
  if schedule.minute_of(now) % interval == 0 { return }
  fail BadLine {
    line,
    reason: "the time must be a whole number of {interval}-minute intervals from midnight",
  }
}
