const shape = Shape { litres: 300, height_mm: 1500, loss_kwh_per_day: 2.2 }

fn is_near(actual: F64, expected: F64, margin: F64) -> Bool { (actual - expected).abs() <= margin }

test "a height falls in the layer that holds it" {
  expect shape.layer_at(0) == 0
  expect shape.layer_at(74) == 0
  expect shape.layer_at(75) == 1
  expect shape.layer_at(1499) == 19
}

test "an element warms the water above it evenly, and none below it" {
  var tank = Tank.new(shape, 15)
  tank.heat(10, 150 * 4180 * 20)  // This warms 150 litres by 20 degrees.
  for layer in 0..layer_count {
    expect tank.degrees(layer) == if layer < 10 { 15.0 } else { 35.0 }
  }
}

test "warm water stops rising where it meets hotter water" {
  var tank = Tank.new(shape, 15)
  tank.heat(15, tank.room(15, 60))
  tank.heat(5, 150 * 4180 * 10)
  expect [4, 5, 14, 15].map(layer => tank.degrees(layer)) == [15.0, 25.0, 25.0, 60.0]
}

test "filling the room brings the water to just that temperature" {
  var tank = Tank.new(shape, 15)
  tank.heat(15, tank.room(15, 50))
  tank.heat(2, tank.room(2, 60))
  expect tank.has_reached(2, 60) and not tank.has_reached(19, 60.1)
  expect tank.room(2, 60) == 0
}

test "a tank that's held at 75 in air at 20 loses what its data sheet says" {
  var tank = Tank.new(shape, 75), lost = 0
  for _ in 0..24 * 60 {
    leaked = tank.stand(20)
    tank.heat(0, leaked)
    lost += leaked
  }

  expect is_near(F64(lost) / 3_600_000.0, 2.2, 0.01)
}

// In still water, a sharp step spreads as erf(x / (2 * sqrt(diffusivity * time))). After a day,
// that's 0.420 at 112.5 mm from the step, which is the middle of the second layer from it.
test "the boundary between hot and cold spreads as the heat equation says" {
  var tank = Tank.new(Shape { ..shape, loss_kwh_per_day: 0 }, 20)
  tank.heat(10, tank.room(10, 60))
  for _ in 0..24 * 60 { expect tank.stand(20) == 0 }
  expect is_near(tank.degrees(11), 40.0 + 20.0 * 0.420, 0.2)
  expect is_near(tank.degrees(8), 40.0 - 20.0 * 0.420, 0.2)
}

test "mixing makes no layer hotter than the hottest or colder than the coldest" (
  heats: [u16; layer_count],
) {
  var layers = [0; layer_count]
  for at, heat in heats { layers[at] = heat }
  rise(edit layers)
  expect heats.any(heat => heat <= layers[0]) and heats.any(heat => heat >= layers[19])
}

const mixer = Mixer { mains: 15, target: 40, too_cool_below: 38 }

test "a draw takes just the heat that the blend needs, and leaves the cold water at the bottom" {
  var tank = Tank.new(shape, 65)
  expect tank.draw(30_000, mixer) == Delivery { joules: 30 * 4180 * 25, is_warm: true }

  // Half of the blend was hot water, which is one layer's worth.
  expect is_near(F64(tank.layers.sum()) / F64(15 * 4180), 19.0 * 65.0 + 15.0, 0.001)
  expect tank.degrees(0) < 30.0 and tank.degrees(2) == 65.0
}

test "water that's below the target is used unblended" {
  var tank = Tank.new(shape, 39)
  expect tank.draw(10_000, mixer) == Delivery { joules: 10 * 4180 * 24, is_warm: true }
}

test "water is warm enough at the limit, and too cool just below it" {
  var at_limit = Tank.new(shape, 38), below = Tank.new(shape, 37.9)
  expect at_limit.draw(9000, mixer).is_warm
  expect not below.draw(9000, mixer).is_warm
}

test "layers keep the outlet warm until most of the heat has been used" {
  var tank = Tank.new(shape, 65), litres = 0
  while tank.draw(10_000, mixer).is_warm { litres += 10 }

  // Perfect layers would give 600 litres, and a stirred tank about 320.
  expect 540 <= litres <= 600
}

test "a draw that's larger than the tank runs cool, and can't take more heat than there was" {
  var tank = Tank.new(shape, 65)
  delivery = tank.draw(2_000_000, mixer)
  expect not delivery.is_warm
  expect 300 * 4180 * 49 < delivery.joules <= 300 * 4180 * 50
  expect tank.has_reached(0, 15)
}
