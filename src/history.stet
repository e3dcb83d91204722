// What the rules mean for a whole run. A run's log has an entry for each minute, and is only kept
// for claims to read, so none of this is built.
import ./cycle { Progress }
import ./heater { Design, is_cycle_hot, is_full_burn }
import ./simulation { Minute }
import ./tank { Tank }

part proofs/history

// A minute, and the tank as it left it.
pub data Entry { minute: Minute, tank: Tank }

// Whether a day is rightly called overdue or not, given the log up to its midnight.
pub spec fn keeps_cycle(log: [Entry], design: Design, is_overdue: Bool) -> Bool {
  rule = design.cycle
  since = log.size - rule.every_days * 1440
  if not is_overdue { return has_hold(log, design, since) }

  // No hold lay within those days, though the element did all that it could from the start time.
  not has_hold(log, design, since + rule.hold_minutes)
    and is_forced(log, design, log.size - 1440 + rule.start.minute)
}

// Whether a full hold ends at this entry or a later one.
pub spec fn has_hold(log: [Entry], design: Design, from: Int) -> Bool {
  any end in from..log.size { ends_hold(log, design, end) }
}

spec fn ends_hold(log: [Entry], design: Design, end: Int) -> Bool {
  start = end - design.cycle.hold_minutes
  0 <= start
    and end < log.size
    and every at in start..end + 1 { is_cycle_hot(log[at].tank, design) }
}

// Whether each minute from this entry on left the water hot, or ran the bottom element throughout.
pub spec fn is_forced(log: [Entry], design: Design, from: Int) -> Bool {
  every at, entry in log {
    at < from or is_cycle_hot(entry.tank, design) or is_full_burn(entry.minute.burn, design)
  }
}
