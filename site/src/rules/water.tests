fn book(water: Water) -> (Int, Int, Int) { (water.drawn, water.supplied, water.fall()) }

test "the tank makes up what the pipe can't give, until it's dry" {
  var water = Water(1000)
  water.begin_tick(300)
  expect water.draw(900) == 900
  water.end_tick()
  expect book(water) == (900, 300, 600)

  water.begin_tick(300)
  expect water.draw(900) == 700
  expect water.draw(900) == 0
  water.end_tick()
  expect book(water) == (1600, 600, 1000)
}

test "the tank refills in a lull, and never runs over" {
  var water = Water(1000)
  expect water.draw(500) == 500
  for expected in [(500, 300, 200), (500, 500, 0), (500, 500, 0)] {
    water.begin_tick(300)
    water.end_tick()
    expect book(water) == expected
  }
}

test "without a tank, water that wasn't drawn isn't saved for later" {
  var water = Water(0)
  water.begin_tick(300)
  water.end_tick()
  water.begin_tick(300)
  expect water.draw(900) == 300
}

test "1.4 litres from the pipe and 1.4 from the tank are shown so that they add up" {
  var water = Water(5000)
  water.begin_tick(1400)
  _ = water.draw(2800)
  expect water.account() == Account { drawn: 3, supplied: 2, fall: 1 }
  expect water.stored_litres() == 4
}
