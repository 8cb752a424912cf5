import ./choices { Field, Shed }

fn hot_water(shed: Shed) -> HotWater { HotWater(Plan(shed, Field {})) }

test "7.2 kW lifts 6 litres a minute by 17.2 degrees, and less than 4 by all that's wanted" {
  var heater = hot_water(Shed { heater: :instant_7 })
  expect heater.run(1000) == 150 + 172
  expect heater.run(600) == 400
  expect heater.is_heating
  expect heater.run(0) is none
  expect not heater.is_heating
}

test "with the heater ruled out, the water is as cold as the mains" {
  var heater = HotWater(Plan(Shed { heater: :immersion_9 }, Field { season: :easter }))
  expect heater.run(1000) == 80
  expect heater.temperatures().is_empty()
}

test "a full tank stays at 60 degrees with the heater off" {
  var tank = hot_water(Shed {})
  _ = tank.run(0)
  expect tank.temperatures() == List.filled(10, 600) and not tank.is_heating
}

// 210 litres at 60 degrees would blend to 378 at 40, and 3 kW adds 1.72 litres in each minute. At
// 12 litres a minute, that's 441 litres from a perfect tank. A real one mixes a little.
test "a tank gives most of what a perfect one would, and then cools" {
  var tank = hot_water(Shed {}), litres = 0
  while tank.run(2000) == 400 { litres += 2 }
  expect 441 * 3 / 4 < litres < 441

  for _ in 0..1000 { _ = tank.run(2000) }
  expect tank.run(2000) == 150 + 36
}

// 86 litres raised by 25 degrees is 9 MJ, or 2.5 kWh.
test "3 kW puts back 2.5 kWh in 50 minutes" {
  var tank = hot_water(Shed {}), ticks_heating = 0
  for tick in 0..1000 {
    _ = tank.run(if tick < 43 { 2000 } else { 0 })
    if tank.is_heating { ticks_heating += 1 }
  }

  expect ticks_heating == 50 * 6
  expect tank.temperatures() == List.filled(10, 600)
}

test "the heater makes all the heat, and the tank stays layered" (shed: Shed, draws: List<u8>) {
  var water = hot_water(shed)
  for draw in draws {
    before = water.layers.sum() + water.delivered
    temperature = water.run(Int(draw) * 39) else 150
    expect 150 <= temperature <= 400
    expect 0 <= water.layers.sum() + water.delivered - before <= shed.heater.output * 10
    expect water.temperatures() == water.temperatures().sorted()
    expect water.temperatures().all(layer => 150 <= layer <= 600)
  }
}
