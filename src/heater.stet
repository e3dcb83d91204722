// A water heater: a tank with its elements and thermostats.
import json { Json }
import ./control { Calls, Control, Heating, Position, Rating }
import ./cycle
import ./power { Reading }
import ./schedule
import ./tank { Celsius, Delivery, Layer, Millimetres, Mixer, Shape, Tank }
import ./tariff { Rates, added_to_bill, watts_bought }

pub type Setting = Celsius where 30 <= it <= 90
pub type Deadband = Celsius where 0 <= it <= 20

// A thermostat opens at its setting, and closes again once it has cooled by its deadband.
pub data Thermostat { height_mm: Millimetres, degrees: Setting, deadband: Deadband = 5 }

pub data Element { watts: Rating, height_mm: Millimetres, thermostat: Thermostat }
  where thermostat.height_mm >= height_mm, "has its thermostat below it, where its heat never goes"

pub data Design { tank: Shape, bottom: Element, top: Element? = none, cycle: cycle.Rule }
  where bottom.thermostat.height_mm < tank.height_mm, "has a thermostat that's above the tank",
    top is not some(upper) or upper.thermostat.height_mm < tank.height_mm,
    "has a thermostat that's above the tank",
    top is not some(higher) or higher.height_mm > bottom.height_mm,
    "has a top element that isn't above the bottom one"

pub Design is Json

pub type Heater {
  pub readonly design: Design,
  pub readonly tank: Tank,
  pub readonly progress: cycle.Progress,
  is_bottom_closed: Bool = false,
  is_top_closed: Bool = false,
}
  claim @tank.shape == @design.tank

pub fn Heater.new(design: Design, temperature: Celsius, first_day: Int) -> Heater {
  Heater {
    design,
    tank: Tank.new(design.tank, temperature),
    progress: cycle.Progress.new(design.cycle, first_day),
  }
}

pub fn Heater.draw(edit self, millilitres: Int, mixer: Mixer) -> Delivery {
  @tank.draw(millilitres, mixer)
}

// Returns the joules that leak to the air in a minute.
pub fn Heater.stand(edit self, air: Celsius) -> Int { @tank.stand(air) }

// An element runs for less than a whole minute if the water gets hot enough first.
pub type Seconds = Int where 1 <= it <= 60
pub data Burn { heating: Heating, seconds: Seconds }

pub fn Burn.joules(self) -> Int { @heating.watts * @seconds }

pub spec fn Burn.joules_bought(self, reading: Reading) -> Int {
  watts_bought(@heating.watts, @heating.supply, reading) * @seconds
}

pub spec fn Burn.bought_for_cycle(self, reading: Reading) -> Int {
  if @heating.reason is :cycle { @joules_bought(reading) } else { 0 }
}

pub spec fn Burn.cost(self, reading: Reading, rates: Rates) -> Int {
  added_to_bill(@heating.watts, @heating.supply, reading, rates) * @seconds
}

// Runs the elements for a minute. They take turns, so one that stops early leaves the rest of the
// minute to the next that calls for heat. While the household is away, only a due cycle does.
pub fn Heater.run(
  edit self,
  control: Control,
  now: Int,
  reading: Reading,
  is_away: Bool,
) -> List<Burn> {
  spec is_due = (old @progress).is_due((old @design).cycle, now)
  spec needs_cycle = is_due and not is_cycle_hot(old @tank, old @design)

  // The turns fit into the minute one after another, and the water gets just what's reported.
  claim result.sum(burn => burn.seconds) <= 60
  claim @tank.layers.sum() == old @tank.layers.sum() + result.sum(burn => burn.joules())
  claim every Heater.take_turn(_, _, _, _, _, _) returned turn {
    turn is not some(burn) or result.has(burn)
  }

  claim every burn in result { burn.is_allowed(control, now, reading, is_due) }

  // With nobody home, the water gets no heat but what a due cycle needs.
  claim if is_away {
    every burn in result { burn.heating.reason is :cycle }
  }

  claim if is_away and not needs_cycle { result.is_empty() and @tank == old @tank }

  // Otherwise they only rest if neither has both power to use and cold water at its thermostat.
  claim if not is_away and result.sum(burn => burn.seconds) < 60 {
    may_rest(@tank, @design, control, now, reading)
  }

  // A due cycle never leaves the water too cool while the element could have done more.
  claim if is_due {
    is_cycle_hot(@tank, @design) or is_full_burn(result, @design)
  }

  // Heating is put down to a forced cycle just when there's one to force.
  claim result.any(burn => burn.heating.reason is :cycle) == needs_cycle

  // A minute counts toward a hold just if the water really is hot enough.
  claim @progress.follows(old @progress, @design.cycle, now, is_cycle_hot(@tank, @design))

  var burns = List<Burn>(), seconds_left = 60
  while seconds_left > 0 {
    invariant burns.sum(burn => burn.seconds) + seconds_left == 60
    invariant burns.any(burn => burn.heating.reason is :cycle)
      == (needs_cycle and not burns.is_empty())
    invariant if burns.is_empty() { seconds_left == 60 and @tank == old @tank }
    invariant if is_due and not burns.is_empty() {
      is_cycle_hot(@tank, @design) or seconds_left == 0 and is_full_burn(burns, @design)
    }

    burn = @take_turn(control, now, reading, is_away, seconds_left) else break
    seconds_left -= burn.seconds
    burns.push(burn)
  }

  causes = cycle.Causes {
    has_timer: burns.any(burn => burn.heating.reason is :timer and burn.heating.element is :bottom),
    has_forced: burns.any(burn => burn.heating.reason is :cycle),
  }

  @progress.record(@design.cycle, now, @is_hot_enough_for_cycle(), causes, control.bottom_hours)
  burns
}

// Runs the element that the control chooses, if there is one.
fn Heater.take_turn(
  edit self,
  control: Control,
  now: Int,
  reading: Reading,
  is_away: Bool,
  seconds_left: Seconds,
) -> Burn? {
  spec is_due = (old @progress).is_due((old @design).cycle, now)
  spec needs_cycle = is_due and not is_cycle_hot(old @tank, old @design)

  // Only one element runs, and the water gets just the power that's reported.
  claim Tank.heat.calls.size <= 1
  claim @tank.layers.sum()
    == old @tank.layers.sum() + if result is some(burn) { burn.joules() } else { 0 }

  // The reported element is fitted and within its rating, and the heat goes in at its height.
  claim (result is not none) == Tank.heat called
  claim every Tank.heat(_, layer, joules) returned _ {
    result is some(burn)
      and fitted(@design, burn.heating.element) is some(element)
      and layer == element.height_mm * 20 / @design.tank.height_mm
      and burn.heating.watts <= element.watts
      and 0 < joules <= element.watts * seconds_left
  }

  claim match result {
    some(burn) => burn.seconds <= seconds_left and burn.is_allowed(control, now, reading, is_due)
    none => is_away or may_rest(@tank, @design, control, now, reading)
  }

  claim if is_away and not needs_cycle { result is none and @tank == old @tank }

  // While a cycle is due, the water is hot enough or the bottom element runs at full power.
  claim (result is some(burn) and burn.heating.reason is :cycle) == needs_cycle
  claim if needs_cycle {
    result is some(burn)
      and burn.heating.element is :bottom
      and burn.heating.watts == @design.bottom.watts
  }

  // It only stops early once all that water is above the cycle's temperature.
  claim if result is some(burn) and needs_cycle and burn.seconds < seconds_left {
    is_heated_to(@tank, @design, @design.cycle.degrees + 1)
  }

  claim if is_cycle_hot(old @tank, @design) { is_cycle_hot(@tank, @design) }

  // A thermostat opens in the very turn that brings the water to its setting.
  claim every element: Position {
    not (is_at_setting(@tank, @design, element) and @is_calling(element))
  }

  // It then stays open until the water has cooled by its deadband, and only a cycle bypasses it.
  claim every element: Position {
    if not (old self).is_calling(element) and not is_cold(old @tank, @design, element) {
      (not @is_calling(element) or is_cold(@tank, @design, element))
        and not (result is some(burn) and burn.heating.element == element and not needs_cycle)
    }
  }

  @read_thermostats()
  heating = try control.choose(now, reading, @calls(now, is_away))
  burn = @apply(heating, seconds_left)

  // A thermostat has to see the peak, or the next minute's cooling would keep it closed.
  @read_thermostats()
  burn
}

pub spec fn Burn.is_allowed(
  self,
  control: Control,
  now: Int,
  reading: Reading,
  is_cycle_due: Bool,
) -> Bool {
  is_in_hours = is_timed(control, @heating.element, now)
  is_live = @heating.element is :bottom and is_in_hours
  bought = @joules_bought(reading)

  // A diverter never makes the house import.
  (@heating.reason is not :diverter
      or reading.house + @heating.watts <= reading.solar and bought == 0)
    // Whatever reason is given, power is only bought in an element's hours or for a due cycle.
    and (bought <= 0 or is_in_hours or @heating.reason is :cycle and is_cycle_due)
    // A controlled load feeds the bottom element in its hours, at its own price, and nothing else.
    and match @heating.supply {
      :controlled_load(price) => is_live and control.controlled_load_cents == price
      :house => not is_live or control.controlled_load_cents is none
    }
}

spec fn fitted(design: Design, element: Position) -> Element? {
  match element {
    :bottom => design.bottom
    :top => design.top
  }
}

spec fn is_timed(control: Control, element: Position, now: Int) -> Bool {
  schedule.covers(if element is :bottom { control.bottom_hours } else { control.top_hours }, now)
}

pub spec fn may_rest(
  water: Tank,
  design: Design,
  control: Control,
  now: Int,
  sun: Reading,
) -> Bool {
  can_divert = control.diverts_solar and sun.solar > sun.house
  every element: Position {
    not ((can_divert or is_timed(control, element, now)) and is_cold(water, design, element))
  }
}

// Whether an element's thermostat has cooled past its deadband.
spec fn is_cold(water: Tank, design: Design, element: Position) -> Bool {
  installed = fitted(design, element) else return false
  thermostat = installed.thermostat
  water.layers[thermostat.height_mm * 20 / design.tank.height_mm]
    < water.shape.heat_at(thermostat.degrees - thermostat.deadband)
}

// Whether the water at an element's thermostat has reached its setting.
spec fn is_at_setting(water: Tank, design: Design, element: Position) -> Bool {
  installed = fitted(design, element) else return false
  thermostat = installed.thermostat
  water.layers[thermostat.height_mm * 20 / design.tank.height_mm]
    >= water.shape.heat_at(thermostat.degrees)
}

spec fn Heater.is_calling(self, element: Position) -> Bool {
  if element is :bottom { @is_bottom_closed } else { @is_top_closed }
}

// Whether the bottom element ran at its full power for all sixty seconds.
pub spec fn is_full_burn(burns: [Burn], design: Design) -> Bool {
  burns.first() is some(burn)
    and burn.heating.element is :bottom
    and burn.heating.watts == design.bottom.watts
    and burn.seconds == 60
}

pub spec fn is_cycle_hot(water: Tank, design: Design) -> Bool {
  is_heated_to(water, design, design.cycle.degrees)
}

// Whether all the water from the bottom element up is at least this hot.
spec fn is_heated_to(water: Tank, design: Design, temperature: Celsius) -> Bool {
  every layer in design.bottom.height_mm * 20 / design.tank.height_mm..20 {
    water.layers[layer] >= water.shape.heat_at(temperature)
  }
}

fn Heater.is_hot_enough_for_cycle(self) -> Bool {
  claim result == is_cycle_hot(@tank, @design)

  for layer in @layer_at(@design.bottom.height_mm)..tank.layer_count {
    if not @tank.has_reached(layer, @design.cycle.degrees) { return false }
  }

  true
}

fn Heater.layer_at(self, height_mm: Millimetres) -> Layer { @design.tank.layer_at(height_mm) }

fn Heater.calls(self, now: Int, is_away: Bool) -> Calls {
  needs_cycle = @progress.is_due(@design.cycle, now) and not @is_hot_enough_for_cycle()
  Calls {
    cycle: if needs_cycle { @design.bottom.watts } else { none },
    bottom: if @is_bottom_closed and not is_away { @design.bottom.watts } else { none },
    top: if @is_top_closed and not is_away { @design.top?.watts } else { none },
  }
}

fn Heater.read_thermostats(edit self) {
  @is_bottom_closed = @is_closed(@design.bottom.thermostat, @is_bottom_closed)
  @is_top_closed = @design.top is some(top) and @is_closed(top.thermostat, @is_top_closed)
}

fn Heater.is_closed(self, thermostat: Thermostat, was_closed: Bool) -> Bool {
  limit = if was_closed { thermostat.degrees } else { thermostat.degrees - thermostat.deadband }
  not @tank.has_reached(@layer_at(thermostat.height_mm), limit)
}

fn Heater.element(self, position: Position) -> Element {
  match position {
    :bottom => @design.bottom
    :top => @design.top else panic("only an element that's fitted calls for heat")
  }
}

fn Heater.apply(edit self, heating: Heating, seconds_left: Seconds) -> Burn {
  element = @element(heating.element)
  layer = @layer_at(element.height_mm)

  // A forced cycle bypasses the thermostat, which may be set lower than the cycle needs.
  limit = if heating.reason is :cycle { @design.cycle.target() } else { element.thermostat.degrees }
  seconds_needed = @tank.room(layer, limit).ceil_div(heating.watts)
  burn = Burn { heating, seconds: min(seconds_needed, seconds_left) }
  @tank.heat(layer, burn.joules())
  burn
}
