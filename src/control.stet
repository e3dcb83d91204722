// The control options, and which element each one runs.
import json { Json }
import ./power { Reading, Watts }
import ./schedule { Hours }
import ./tariff { Price, Supply }

type Name = Text
  where not it.is_blank(), "can't be blank",
    not it.char_list().any(letter => letter.is_unsafe_to_print()), "can't have control characters"

// What an option costs to install, in dollars.
pub type InstallPrice = Decimal(2) where 0 <= it <= 1_000_000

// An element's full power, in watts.
pub type Rating = Int where 100 <= it <= 20_000

// One way to wire the heater. A timer has hours, a diverter diverts, and a diverter with grid
// backup does both.
pub data Control {
  name: Name,
  install_dollars: InstallPrice = 0,
  diverts_solar: Bool = false,
  bottom_hours: List<Hours> = [],
  top_hours: List<Hours> = [],
  controlled_load_cents: Price? = none,  // This feeds the bottom element in its hours.
}
  where controlled_load_cents is none or not bottom_hours.is_empty(),
    "has a controlled load, but no bottom_hours in which it's on"

pub Control is Json

pub type Position = bottom | top
pub type Reason = cycle | timer | diverter

// The one element that runs.
pub data Heating { element: Position, watts: Watts, supply: Supply, reason: Reason }

// What asks for heat in this minute. An element's power is none unless its thermostat is closed
// and the household is home.
pub data Calls { cycle: Rating?, bottom: Rating?, top: Rating? }

// Prices have no say here, so they can't put a cycle off.
pub fn Control.choose(self, now: Int, reading: Reading, calls: Calls) -> Heating? {
  claim if calls.cycle is some(watts) {
    result is some(on) and on.reason is :cycle and on.element is :bottom and on.watts == watts
  }

  claim if result is some(on) and on.reason is :diverter {
    on.supply is :house and 0 < on.watts <= reading.solar - reading.house
  }

  // A diverter doesn't leave spare power unused while a thermostat calls for it.
  claim if @diverts_solar and reading.solar > reading.house and result is none {
    calls.top is none and calls.bottom is none
  }

  is_bottom_time = schedule.is_within(@bottom_hours, now)
  bottom_supply: Supply = if is_bottom_time and @controlled_load_cents is some(price) {
    :controlled_load(price)
  } else {
    :house
  }

  if calls.cycle is some(watts) {
    return Heating { element: :bottom, watts, supply: bottom_supply, reason: :cycle }
  }

  if calls.top is some(watts) and schedule.is_within(@top_hours, now) {
    return Heating { element: :top, watts, supply: :house, reason: :timer }
  }

  if calls.bottom is some(watts) and is_bottom_time {
    return Heating { element: :bottom, watts, supply: bottom_supply, reason: :timer }
  }

  if not @diverts_solar or reading.surplus() == 0 { return none }

  // The top goes first, since a little hot water is more use than a tank that's lukewarm.
  (element, rating) = if calls.top is some(watts) {
    (Position.top, watts)
  } else {
    (Position.bottom, try calls.bottom)
  }

  Heating { element, watts: min(rating, reading.surplus()), supply: :house, reason: :diverter }
}
