const shape = Shape { litres: 300, height_mm: 1500, loss_kwh_per_day: 2.2 }

fn is_near(actual: F64, expected: F64, margin: F64) -> Bool { (actual - expected).abs() <= margin }

test "a height falls in the layer that holds it" {
  expect shape.layer_at(0) == 0
  expect shape.layer_at(74) == 0
  expect shape.layer_at(75) == 1
  expect shape.layer_at(1499) == 19
}

test "an element warms the water above it evenly, and none below it" {
  var tank = Tank.new(shape, 15)
  tank.heat(10, 150 * 4180 * 20)  // This warms 150 litres by 20 degrees.
  for layer in 0..layer_count {
    expect tank.degrees(layer) == if layer < 10 { 15.0 } else { 35.0 }
  }
}

test "warm water stops rising where it meets hotter water" {
  var tank = Tank.new(shape, 15)
  tank.heat(15, tank.room(15, 60))
  tank.heat(5, 150 * 4180 * 10)
  expect [4, 5, 14, 15].map(layer => tank.degrees(layer)) == [15.0, 25.0, 25.0, 60.0]
}

test "filling the room brings the water to just that temperature" {
  var tank = Tank.new(shape, 15)
  tank.heat(15, tank.room(15, 50))
  tank.heat(2, tank.room(2, 60))
  expect tank.has_reached(2, 60) and not tank.has_reached(19, 60.1)
  expect tank.room(2, 60) == 0
}

test "a tank that's held at 75 in air at 20 loses what its data sheet says" {
  var tank = Tank.new(shape, 75), lost = 0
  for _ in 0..24 * 60 {
    leaked = tank.stand(20)
    tank.heat(0, leaked)
    lost += leaked
  }

  expect is_near(F64(lost) / 3_600_000.0, 2.2, 0.01)
}

// In still water, a sharp step spreads as erf(x / (2 * sqrt(diffusivity * time))). After a day,
// that's 0.420 at 112.5 mm from the step, which is the middle of the second layer from it.
test "the boundary between hot and cold spreads as the heat equation says" {
  var tank = Tank.new(Shape { ..shape, loss_kwh_per_day: 0 }, 20)
  tank.heat(10, tank.room(10, 60))
  for _ in 0..24 * 60 { expect tank.stand(20) == 0 }
  expect is_near(tank.degrees(11), 40.0 + 20.0 * 0.420, 0.2)
  expect is_near(tank.degrees(8), 40.0 - 20.0 * 0.420, 0.2)
}

test "mixing makes no layer hotter than the hottest or colder than the coldest" (
  heats: [u16; layer_count],
) {
  var layers = [0; layer_count]
  for at, heat in heats { layers[at] = heat }
  rise(edit layers)
  expect heats.any(heat => heat <= layers[0]) and heats.any(heat => heat >= layers[19])
}

const mixer = Mixer { mains: 15, target: 40, too_cool_below: 38 }

test "a draw takes just the heat that the blend needs, and leaves the cold water at the bottom" {
  var tank = Tank.new(shape, 65)
  expect tank.draw(30_000, mixer) == Delivery { joules: 30 * 4180 * 25, is_warm: true }

  // Half of the blend was hot water, which is one layer's worth.
  expect is_near(F64(tank.layers.sum()) / F64(15 * 4180), 19.0 * 65.0 + 15.0, 0.001)
  expect tank.degrees(0) < 30.0 and tank.degrees(2) == 65.0
}

test "water that's below the target is used unblended" {
  var tank = Tank.new(shape, 39)
  expect tank.draw(10_000, mixer) == Delivery { joules: 10 * 4180 * 24, is_warm: true }
}

test "water is warm enough at the limit, and too cool just below it" {
  var at_limit = Tank.new(shape, 38), below = Tank.new(shape, 37.9)
  expect at_limit.draw(9000, mixer).is_warm
  expect not below.draw(9000, mixer).is_warm
}

test "a draw that's larger than the warm layer is too cool, by as little as a millilitre" {
  (millilitres, is_warm) = each((0, true), (15_000, true), (15_001, false))
  var tank = Tank.new(shape, 15)
  tank.heat(19, tank.room(19, 39))
  expect tank.draw(millilitres, mixer).is_warm == is_warm
}

test "layers keep the outlet warm until most of the heat has been used" {
  var tank = Tank.new(shape, 65), litres = 0
  while tank.draw(10_000, mixer).is_warm { litres += 10 }

  // Perfect layers would give 600 litres, and a stirred tank about 320.
  expect 540 <= litres <= 600
}

test "a draw that's larger than the tank runs cool, and can't take more heat than there was" {
  var tank = Tank.new(shape, 65)
  delivery = tank.draw(2_000_000, mixer)
  expect not delivery.is_warm
  expect 300 * 4180 * 49 < delivery.joules <= 300 * 4180 * 50
  expect tank.has_reached(0, 15)
}

// A plain model of a tank, in degrees, litres and metres.
type Model { shape: Shape, degrees: List<F64> }

fn Model.layer_litres(self) -> F64 { F64(@shape.litres) / 20.0 }

// Averages any two neighbours that are upside down, until none are.
fn Model.settle(edit self) {
  var is_stable = false
  while not is_stable {
    is_stable = true
    for at in 0..19 {
      if @degrees[at] <= @degrees[at + 1] + 0.00001 { continue }
      mean = (@degrees[at] + @degrees[at + 1]) / 2.0
      @degrees[at] = mean
      @degrees[at + 1] = mean
      is_stable = false
    }
  }
}

fn Model.stand(edit self, air: F64) {
  thickness = F64(@shape.height_mm) / 1000.0 / 20.0
  area = @layer_litres() / 1000.0 / thickness
  loss_watts_per_degree = F64(@shape.loss_kwh_per_day.units) / 24.0 / 55.0 / 20.0
  before = copy @degrees
  for at, now in before {
    neighbours = before[max(at - 1, 0)] + before[min(at + 1, 19)]
    watts = (neighbours - 2.0 * now) * area / thickness + (air - now) * loss_watts_per_degree
    @degrees[at] += watts * 60.0 / (4180.0 * @layer_litres())
  }
}

// Supplies up to a layer of water at 40 degrees, from mains at 15.
fn Model.draw(edit self, litres: F64) {
  hot_litres = if @degrees[19] > 40.0 { litres * 25.0 / (@degrees[19] - 15.0) } else { litres }
  for at in reverse 0..20 {
    below = if at == 0 { 15.0 } else { @degrees[at - 1] }
    @degrees[at] += (below - @degrees[at]) * hot_litres / @layer_litres()
  }
}

type DrawnLitres = Int where 1 <= it <= 15
type Kilojoules = Int where 1 <= it <= 300
type Step = heat(Layer, Kilojoules) | draw(DrawnLitres) | stand

fn compare_with_model(steps: [Step]) {
  var tank = Tank.new(shape, 45), model = Model { shape, degrees: List.filled(20, 45.0) }
  for step in steps {
    match step {
      :heat(layer, kilojoules) => {
        tank.heat(layer, kilojoules * 1000)
        model.degrees[layer] += F64(kilojoules) / (4.18 * model.layer_litres())
      }
      :draw(litres) => {
        _ = tank.draw(litres * 1000, mixer)
        model.draw(F64(litres))
      }
      :stand => {
        _ = tank.stand(20)
        model.stand(20.0)
      }
    }

    model.settle()
    for layer in 0..layer_count {
      expect is_near(tank.degrees(layer), model.degrees[layer], 0.02)
    }
  }
}

test "a tank agrees with a plain model" (steps: List<Step>) { compare_with_model(steps) }

// A long search found this input, when conduction used layers that it had already changed.
test "a very hot top that stands for hours agrees with the plain model" {
  layers_kilojoules_and_minutes: List<(Layer, Kilojoules, Int)> = [
    (18, 87, 0),
    (18, 74, 0),
    (18, 249, 0),
    (18, 249, 0),
    (18, 249, 0),
    (19, 286, 1),
    (19, 299, 0),
    (19, 299, 5),
    (18, 244, 1),
    (19, 91, 1),
    (19, 221, 2),
    (19, 298, 0),
    (19, 91, 0),
    (19, 91, 2),
    (18, 249, 2),
    (19, 91, 3),
    (18, 249, 2),
    (19, 270, 3),
    (19, 86, 1),
    (19, 281, 1),
    (18, 249, 0),
    (19, 59, 8),
    (19, 86, 1),
    (18, 300, 3),
    (18, 248, 1),
    (18, 285, 0),
    (18, 249, 9),
    (19, 90, 0),
    (18, 249, 3),
    (18, 249, 1),
    (19, 299, 6),
    (18, 249, 75),
  ]
  var steps = List<Step>()
  for (layer, kilojoules, minutes) in layers_kilojoules_and_minutes {
    steps.push(:heat(layer, kilojoules))
    steps.grow_by(minutes, :stand)
  }

  compare_with_model(steps)
}

test "heat spreads alike on both sides of a boundary" {
  var tank = Tank.new(Shape { ..shape, height_mm: each(300, 1500), loss_kwh_per_day: 0 }, 20)
  tank.heat(10, tank.room(10, 60))
  for _ in 0..60 { _ = tank.stand(20) }
  for layer in 0..10 {
    expect tank.layers[layer] + tank.layers[19 - layer] == 15 * 4180 * 80
  }
}

test "a trickle gets all of its heat" {
  var tank = Tank.new(shape, 62)
  expect (tank.draw(100, mixer).joules - 418 * 25).abs() <= 1
}

test "a layer that has reached a temperature isn't short of it by part of a joule" {
  tank = Tank.new(Shape { ..shape, litres: 11 }, 60.1)
  expect tank.has_reached(0, 60.1) and tank.degrees(0) >= 60.1
}
