// The house file, which has everything about a job but the readings.
import json { Json }
import time
import ./control { Control }
import ./heater { Design }
import ./showers { Draw }
import ./tank { Celsius, Mixer }
import ./tariff { Tariff }
import ./trips { Trip }

pub type Mains = Celsius where 0 <= it <= 34
pub type Air = Celsius where -20 <= it <= 45
pub type Warm = Celsius where 35 <= it <= 50

// The lists of temperatures have one for the whole year, or one for each month from January.
pub data Water {
  showers: List<Draw>,
  other_uses: List<Draw> = [],
  shower_degrees: Warm = 40,
  too_cool_below: Warm = 38,
  mains_degrees: List<Mains>,
  air_degrees: List<Air>,
}
  where too_cool_below <= shower_degrees, "has too_cool_below above shower_degrees",
    mains_degrees.size is 1 | 12, "needs 1 or 12 numbers in mains_degrees",
    air_degrees.size is 1 | 12, "needs 1 or 12 numbers in air_degrees"

pub fn Water.mixer(self, month: time.Month) -> Mixer {
  mains = @mains_degrees[(month - 1) % @mains_degrees.size]
  Mixer { mains, target: @shower_degrees, too_cool_below: @too_cool_below }
}

pub fn Water.air(self, month: time.Month) -> Celsius {
  @air_degrees[(month - 1) % @air_degrees.size]
}

type Options = List<Control>
  where not it.is_empty(), "can't be empty",
    Set.of(it.map(control => control.name)).size == it.size, "must have different names"

pub data House {
  heater: Design,
  water: Water,
  tariff: Tariff,
  options: Options,
  away: List<Trip> = [],
}
  where heater.top is not none or options.all(control => control.top_hours.is_empty()),
    "has an option with top_hours, but no top element"

House is Json

// A misspelled field is an error, since leaving it at its default would skew the answer unseen.
pub fn parse(text: Str) -> House { json.decode_strict<House>(text) }
