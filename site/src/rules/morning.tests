import ./choices { Field, Shed }

fn at_ten(shed: Shed, field: Field) -> Morning { record(Plan(shed, field))[last_tick] }

// The first five people like 5, 7, 6, 4 and 8 minutes, which is 30 in all.
test "five campers at 6 litres a minute draw 180 litres, and 120 more to wash up" {
  field = Field { party: 1, pipe_flow: 30 }
  expect at_ten(Shed { head: :eco, sink: :no_sink }, field).water.drawn == 180_000
  expect at_ten(Shed { head: :eco, sink: :double }, field).water.drawn == 300_000
  expect at_ten(Shed { head: :eco, sink: :no_sink, timer: :five }, field).water.drawn == 144_000
}

test "water for a cold tap isn't heated" {
  (shed, field) =
    (Shed { head: :eco, heater: :gas_instant }, Field { party: 1, pipe_flow: 30, pace: :lazy })
  expect at_ten(Shed { ..shed, sink: :cold }, field).hot_water.delivered == 180 * 25 * 4186
}

// In a rush they come at 7:20, 7:32:30, 7:42:30, 7:37 and 7:52:20, and each takes four minutes more
// than their shower. Bethan leaves at 7:43:30, Dai at 7:51:30 and Carys at 8:01:30.
test "one cubicle takes them in the order that they came" {
  morning = at_ten(Shed { cubicles: 1 }, Field { party: 1, pace: :rush })
  expect morning.campers.map(camper => camper.waited * 10) == [0, 0, 540, 390, 550]
}

// With a cubicle each, they reach the sink 24 minutes plus their shower after they came. So Bethan
// is there from 8:03:30 to 8:07:30, and Dai comes at 8:05.
test "a second bowl lets Dai wash up beside Bethan, where with one he waits for her" {
  shed = Shed { cubicles: 4, sink: :double }
  field = Field { party: 1, pipe_flow: 30, pace: :rush }
  five_past_eight = 65 * 6

  two = record(Plan(shed, field))[five_past_eight]
  expect (two.campers[1].stage, two.campers[1].place) == (:washing_up, 0)
  expect (two.campers[3].stage, two.campers[3].place) == (:washing_up, 1)

  // Two 6 litre taps on a 30 litre pipe leave 3 × (1 − 4/25) bar.
  expect two.pressure == 252

  one = record(Plan(Shed { ..shed, sink: :single }, field))
  expect one[five_past_eight].campers[3].stage == :queueing_for_sink
  expect one[five_past_eight + 14].campers[3].stage == :queueing_for_sink
  expect one[five_past_eight + 15].campers[3].stage == :washing_up
}

test "one cubicle can't get thirty through by ten" {
  count = at_ten(Shed { cubicles: 1 }, Field { party: 6 }).headcount()
  expect count.in_cubicles == 1 and count.queueing > 10 and count.in_tents == 0
}

test "a cold tank holds the pressure up until it runs dry" {
  shed = Shed { cubicles: 4, head: :drench, cold_tank: :small }
  moments = record(Plan(shed, Field { pace: :rush }))
  expect moments.any(moment => moment.water.stored == 0 and moment.pressure < 50)
  expect moments.all(moment => moment.water.stored < 100 or moment.pressure >= 50)
  expect moments[last_tick].water.fall() == 0
}

test "nobody shares a place, jumps the queue or waits beside an empty cubicle or bowl" (
  shed: Shed,
  field: Field,
) {
  set_time_limit(120s)
  var morning = Morning(Plan(shed, field))
  while not morning.is_over() {
    morning.advance()
    cubicles = morning.campers.filter(camper => camper.is_in_cubicle()).map(camper => camper.place)
    bowls =
      morning.campers.filter(camper => camper.stage == :washing_up).map(camper => camper.place)
    expect Set.of(cubicles).size == cubicles.size and cubicles.all(place => place < shed.cubicles)
    expect Set.of(bowls).size == bowls.size and bowls.all(place => place < shed.sink.bowls)
    if morning.campers.any(camper => camper.stage == :queueing_for_sink) {
      expect bowls.size == shed.sink.bowls
    }

    first = morning.campers
        .filter(camper => camper.stage == :queueing)
        .min_by(camper => camper.since)
      else continue
    expect cubicles.size == shed.cubicles
    expect morning.campers.all(
      camper => camper.stage != :undressing or camper.since - camper.waited <= first.since
    )
  }

  // Nobody is counted as served without having stood under the water.
  expect morning.campers.all(
    camper => not camper.is_served() or (camper.shower is not none and camper.water > 0)
  )
}
