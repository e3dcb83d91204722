// Reads a file of readings without running the command.
import ../readings { Readings }
import ../readings_file

pub fn readings_from(csv: Str, has_daylight_saving: Bool = false) -> Readings {
  readings_file.parse(csv, has_daylight_saving).readings
}

pub type Parsed = accepted(Readings) | refused(Text)

// For a file that may be refused.
pub fn parsed(csv: Str, has_daylight_saving: Bool = false) -> Parsed {
  :accepted(readings_from(csv, has_daylight_saving) catch e { return :refused("{e}") })
}

// Why a file is refused, or "none".
pub fn problem(csv: Str, has_daylight_saving: Bool = false) -> Text {
  if parsed(csv, has_daylight_saving) is :refused(reason) { reason } else { "none" }
}
