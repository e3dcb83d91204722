// A storage tank, as a stack of equal layers of water. Heat is counted in whole joules, so that
// rounding never makes or loses any.
import json { Json }

pub const layer_count = 20
const top_layer = layer_count - 1

// A layer's position, from 0 at the bottom.
pub type Layer = Int where 0 <= it < layer_count
pub type Celsius = Decimal(1)
pub type Millimetres = Int where 0 <= it <= 3000

type Litres = Int where 10 <= it <= 2000
type Height = Int where 300 <= it <= 3000
pub type DailyLoss = Decimal(3) where 0 <= it <= 20

// The figures on a tank's data sheet.
pub data Shape { litres: Litres, height_mm: Height, loss_kwh_per_day: DailyLoss }
pub Shape is Json

const joules_per_litre_degree = 4180

// Australian data sheets give the standing loss with the water this much warmer than the air.
const rated_loss_degrees = 55

// Still water conducts 0.6 W per metre and degree, and the steel wall brings that to about 1.
const conduction_watts_per_metre_degree = 1

const billion = 1_000_000_000

// Returns the layer that's this far above the tank's floor.
pub fn Shape.layer_at(self, height_mm: Millimetres) -> Layer {
  require height_mm < @height_mm

  height_mm * layer_count / @height_mm
}

fn Shape.layer_microlitres(self) -> Int { @litres * 1_000_000 / layer_count }

fn Shape.layer_joules_per_degree(self) -> Int { @litres * joules_per_litre_degree / layer_count }

// Returns the heat in a layer at this temperature, counted from 0 °C. It's rounded up, so that a
// layer with this much heat is never short of the temperature.
pub fn Shape.heat_at(self, temperature: Celsius) -> Int {
  claim (result - 1) * 20 * 10 < @litres * 4180 * temperature.units <= result * 20 * 10

  (@layer_joules_per_degree() * temperature.units).ceil_div(10)
}

// The billionths of its heat above the air's that a layer loses in a minute.
fn Shape.loss_rate(self) -> Int {
  joules_per_day = @loss_kwh_per_day.units * 3600
  joules_per_day * billion / (24 * 60 * rated_loss_degrees * joules_per_litre_degree * @litres)
}

// The billionths of the difference between two neighbouring layers that crosses in a minute.
fn Shape.conduction_rate(self) -> Int {
  square_mm_per_minute =
    billion * conduction_watts_per_metre_degree * 60 * 1000 / joules_per_litre_degree
  square_mm_per_minute * layer_count * layer_count / (@height_mm * @height_mm)
}

pub type Tank { pub readonly shape: Shape, pub readonly layers: [Int; layer_count] }
  // No layer is ever left warmer than the one above it.
  claim @layers.is_sorted()

pub fn Tank.new(shape: Shape, temperature: Celsius) -> Tank {
  Tank { shape, layers: [shape.heat_at(temperature); layer_count] }
}

pub fn Tank.degrees(self, layer: Layer) -> F64 {
  F64(@layers[layer]) / F64(@shape.layer_joules_per_degree())
}

pub fn Tank.has_reached(self, layer: Layer, temperature: Celsius) -> Bool {
  @layers[layer] >= @shape.heat_at(temperature)
}

// Returns the joules that would bring all the water from this layer up to the temperature.
pub fn Tank.room(self, from: Layer, temperature: Celsius) -> Int {
  claim result == shortfall(@layers[from..], @shape.heat_at(temperature))

  full = @shape.heat_at(temperature)
  @layers[from..].sum(heat => max(full - heat, 0))
}

// Puts heat into one layer, from where it rises.
pub fn Tank.heat(edit self, layer: Layer, joules: Int) {
  require joules >= 0
  claim @layers.sum() == old @layers.sum() + joules
  claim @layers.is_sorted()

  // None of the heat goes in any lower, or any higher: enough of it warms this layer too.
  claim every below in 0..layer { @layers[below] == old @layers[below] }
  claim @layers[layer] >= old @layers[layer]
  claim every level: Int {
    if joules >= shortfall(old @layers[layer..], level) { @layers[layer] >= level }
  }

  prove shortfall(@layers[layer..], @layers[layer]) == 0

  @layers[layer] += joules
  rise_from(edit @layers, layer)
}

// The joules that it takes to bring each of these layers up to a level.
pub spec fn shortfall(layers: [Int], level: Int) -> Int { layers.sum(heat => max(level - heat, 0)) }

// Lets a minute pass, in which heat spreads between the layers and leaks to the air. Returns the
// joules that leaked.
pub fn Tank.stand(edit self, air: Celsius) -> Int {
  claim @layers.sum() == old @layers.sum() - result
  claim @layers.is_sorted()

  conduction_rate = @shape.conduction_rate()
  var lower_heat = @layers[0]  // As the minute began, so that the loop's direction has no say.
  for upper in 1..layer_count {
    conducted = (@layers[upper] - lower_heat) * conduction_rate / billion
    lower_heat = @layers[upper]
    @layers[upper] -= conducted
    @layers[upper - 1] += conducted
  }

  air_heat = @shape.heat_at(air)
  loss_rate = @shape.loss_rate()
  var lost = 0
  for layer in 0..layer_count {
    leaked = (@layers[layer] - air_heat) * loss_rate / billion
    @layers[layer] -= leaked
    lost += leaked
  }

  rise(edit @layers)
  lost
}

// What a tap got: the joules above those of mains water, and whether all of it was warm enough.
pub data Delivery { joules: Int, is_warm: Bool }

// The mixer at a tap, which blends the tank's water with mains water to reach its target.
pub data Mixer { mains: Celsius, target: Celsius, too_cool_below: Celsius }
  where mains < too_cool_below <= target

// Supplies this much blended water. Hot water leaves the top, and mains water enters the bottom.
pub fn Tank.draw(edit self, millilitres: Int, mixer: Mixer) -> Delivery {
  claim @layers.sum() == old @layers.sum() - result.joules
  claim @layers.is_sorted()

  // A draw is warm just when every part of it left the tank warm enough.
  spec limit = (old @shape).heat_at(mixer.too_cool_below)
  claim result.is_warm == every hot_share(_, outlet) returned _ { outlet >= limit }

  // So the top layer alone decides a draw that it can hold.
  claim if 0 < millilitres * 20 <= @shape.litres * 1000 {
    result.is_warm == (old @layers[19] >= limit)
  }

  // No draw is called warm if the tank had no warm water, or cool if it still has some.
  claim if millilitres > 0 and result.is_warm { old @layers[19] >= limit }
  claim if not result.is_warm { millilitres > 0 and is_below(@layers, limit) }

  // Whole millilitres would shortchange a slow tap when its hot share is rounded.
  layer_microlitres = @shape.layer_microlitres()
  mains = @shape.heat_at(mixer.mains)
  target = @shape.heat_at(mixer.target)
  coolest = @shape.heat_at(mixer.too_cool_below)
  var delivery = Delivery { joules: 0, is_warm: true }, left = millilitres * 1000
  while left > 0 {
    invariant is_stable(@layers, mains)
    invariant delivery.is_warm == every hot_share(_, outlet) returned _ { outlet >= coolest }
    invariant delivery.is_warm or millilitres > 0 and @layers[19] < coolest
    invariant if old @layers[19] < coolest {
      @layers[19] < coolest and (left == millilitres * 1000 or not delivery.is_warm)
    }

    // Water can only move up by one layer at a time.
    blended = min(left, layer_microlitres)
    left -= blended
    top = @layers[top_layer]
    if top < coolest { delivery.is_warm = false }

    hot = hot_share(blended, top, target, mains)
    delivery.joules += push_up(edit @layers, mains, hot, layer_microlitres)
  }

  rise(edit @layers)
  delivery
}

// Returns how much of the blended water has to come from the tank, given the heat at its outlet.
fn hot_share(blended: Int, outlet: Int, target: Int, mains: Int) -> Int {
  claim if blended >= 0 and mains <= target { 0 <= result <= blended }

  if outlet > target { blended * (target - mains) / (outlet - mains) } else { blended }
}

spec fn is_below(layers: [Int; layer_count], level: Int) -> Bool {
  every at in 0..layer_count { layers[at] < level }
}

// Whether the layers are in order, apart from mains water that has come in below colder water.
spec fn is_stable(layers: [Int; layer_count], mains: Int) -> Bool {
  every at in 1..layer_count { layers[at - 1] <= max(layers[at], mains) }
}

// Moves part of each layer into the one above, and refills the bottom from the mains. Returns the
// heat that left the top, less the heat that came in.
fn push_up(edit layers: [Int; layer_count], mains: Int, part: Int, whole: Int) -> Int {
  proved require 0 <= part <= whole and whole > 0
  claim layers.sum() == old layers.sum() - result

  // The outlet never gets warmer, unless the mains is warmer still.
  claim if is_stable(old layers, mains) {
    is_stable(layers, mains) and layers[19] <= max(old layers[19], mains)
  }

  entering = mains * part / whole
  var moving = entering
  for layer in 0..layer_count {
    invariant moving == heat_below(old layers, layer, mains) * part / whole
    invariant every at in 0..layer {
      below = heat_below(old layers, at, mains)
      min(below, old layers[at]) <= layers[at] <= max(below, old layers[at])
    }

    proof blend_is_between(heat_below(old layers, layer, mains), layers[layer], part, whole)
    leaving = layers[layer] * part / whole
    layers[layer] += moving - leaving
    moving = leaving
  }

  moving - entering
}

spec fn heat_below(layers: [Int; layer_count], at: Int, mains: Int) -> Int {
  layers.get(at - 1) else mains
}

// Even with rounding, a blend of two layers is no hotter or colder than both.
proof fn blend_is_between(below: Int, heat: Int, part: Int, whole: Int) {
  require 0 <= part <= whole, whole > 0
  claim min(below, heat) <= heat + below * part / whole - heat * part / whole <= max(below, heat)
}

// Mixes each layer that's warmer than the water above it into that water.
fn rise(edit layers: [Int; layer_count]) {
  claim layers.sum() == old layers.sum()
  claim layers.is_sorted()
  claim every level: Int {
    if is_below(old layers, level) { is_below(layers, level) }
  }

  for start in reverse 0..layer_count - 1 {
    // The water above is already in order, so one layer is all that has to rise.
    invariant every at in start + 1..layer_count { layers[at - 1] <= layers[at] }

    if layers[start] > layers[start + 1] { rise_from(edit layers, start) }
  }
}

// Mixes one layer with as much of the water above it as is cooler.
fn rise_from(edit layers: [Int; layer_count], start: Layer) {
  proved require every at in start + 2..layer_count { layers[at - 1] <= layers[at] }
  claim layers.sum() == old layers.sum()
  claim every at in start + 1..layer_count { layers[at - 1] <= layers[at] }
  claim every below in 0..start { layers[below] == old layers[below] }
  claim layers[19] <= max(old layers[start], old layers[19])

  // The layer stays at any level that it has the heat to bring the others up to.
  claim every level: Int {
    if old layers[start] - level >= shortfall(old layers[start + 1..], level) {
      layers[start] >= level
    }
  }

  var end = start + 1, total = layers[start]
  while end < layer_count and layers[end] * (end - start) < total {
    invariant total == layers[start..end].sum()
    invariant total <= layers[start] * (end - start)
    invariant every level: Int {
      total - level * (end - start) - shortfall(layers[end..], level)
        >= layers[start] - level - shortfall(layers[start + 1..], level)
    }

    total += layers[end]
    end += 1
  }

  share_evenly(edit layers[start..end], total)
}

// The joules that don't divide evenly go to the highest layers.
fn share_evenly(edit layers: [Int], total: Int) {
  require layers.size > 0
  claim layers.sum() == total
  claim every at in 1..layers.size { layers[at - 1] <= layers[at] }
  claim (layers[layers.size - 1] - 1) * layers.size < total
  claim every level: Int {
    if total >= level * layers.size { layers[0] >= level }
  }

  share = total.floor_div(layers.size)
  first_with_extra = layers.size - total.floor_mod(layers.size)
  for at in 0..layers.size {
    invariant layers[..at].sum() == share * at + max(at - first_with_extra, 0)

    layers[at] = if at < first_with_extra { share } else { share + 1 }
  }
}
