import ./choices { Field, Shed }

fn at_ten(shed: Shed, field: Field) -> Morning { record(Plan(shed, field))[last_tick] }

// The first five people like 5, 7, 6, 4 and 8 minutes, which is 30 in all.
test "five campers at 6 litres a minute draw 180 litres, and 120 more to wash up" {
  field = Field { party: 1, pipe_flow: 30 }
  expect at_ten(Shed { head: :eco, sink: :no_sink }, field).water.drawn == 180_000
  expect at_ten(Shed { head: :eco, sink: :double }, field).water.drawn == 300_000
  expect at_ten(Shed { head: :eco, sink: :no_sink, timer: :five }, field).water.drawn == 144_000
}

test "water for a cold tap isn't heated" {
  (shed, field) =
    (Shed { head: :eco, heater: :gas_instant }, Field { party: 1, pipe_flow: 30, pace: :lazy })
  expect at_ten(Shed { ..shed, sink: :cold }, field).hot_water.delivered == 180 * 25 * 4186
}

// In a rush they come at 7:20, 7:32:30, 7:42:30, 7:37 and 7:52:20, and each takes four minutes more
// than their shower. Bethan leaves at 7:43:30, Dai at 7:51:30 and Carys at 8:01:30.
test "one cubicle takes them in the order that they came" {
  morning = at_ten(Shed { cubicles: 1 }, Field { party: 1, pace: :rush })
  expect morning.campers.map(camper => camper.waited * 10) == [0, 0, 540, 390, 550]
}

// With a cubicle each, they reach the sink 24 minutes plus their shower after they came. So Bethan
// is there from 8:03:30 to 8:07:30, and Dai comes at 8:05.
test "a second bowl lets Dai wash up beside Bethan, where with one he waits for her" {
  shed = Shed { cubicles: 4, sink: :double }
  field = Field { party: 1, pipe_flow: 30, pace: :rush }
  five_past_eight = 65 * 6

  two = record(Plan(shed, field))[five_past_eight]
  expect (two.campers[1].stage, two.campers[1].place) == (:washing_up, 0)
  expect (two.campers[3].stage, two.campers[3].place) == (:washing_up, 1)

  // Two 6 litre taps on a 30 litre pipe leave 3 × (1 − 4/25) bar.
  expect two.pressure == 252

  one = record(Plan(Shed { ..shed, sink: :single }, field))
  expect one[five_past_eight].campers[3].stage == :queueing_for_sink
  expect one[five_past_eight + 14].campers[3].stage == :queueing_for_sink
  expect one[five_past_eight + 15].campers[3].stage == :washing_up
}

test "one cubicle can't get thirty through by ten" {
  count = at_ten(Shed { cubicles: 1 }, Field { party: 6 }).headcount()
  expect count.in_cubicles == 1 and count.queueing > 10 and count.in_tents == 0
}

test "a cold tank holds the pressure up until it runs dry" {
  shed = Shed { cubicles: 4, head: :drench, cold_tank: :small }
  moments = record(Plan(shed, Field { pace: :rush }))
  expect moments.any(moment => moment.water.stored == 0 and moment.pressure < 50)
  expect moments.all(moment => moment.water.stored < 100 or moment.pressure >= 50)
  expect moments[last_tick].water.fall() == 0
}

test "nobody shares a place, jumps the queue or waits beside an empty cubicle or bowl" (
  shed: Shed,
  field: Field,
) {
  set_time_limit(120s)
  var morning = Morning(Plan(shed, field))
  while not morning.is_over() {
    morning.advance()
    cubicles = morning.campers.filter(camper => camper.is_in_cubicle()).map(camper => camper.place)
    bowls =
      morning.campers.filter(camper => camper.stage == :washing_up).map(camper => camper.place)
    expect Set.of(cubicles).size == cubicles.size and cubicles.all(place => place < shed.cubicles)
    expect Set.of(bowls).size == bowls.size and bowls.all(place => place < shed.sink.bowls)
    if morning.campers.any(camper => camper.stage == :queueing_for_sink) {
      expect bowls.size == shed.sink.bowls
    }

    first = morning.campers
        .filter(camper => camper.stage == :queueing)
        .min_by(camper => camper.since)
      else continue
    expect cubicles.size == shed.cubicles
    expect morning.campers.all(
      camper => camper.stage != :undressing or camper.since - camper.waited <= first.since
    )
  }

  // Nobody is counted as served without having stood under the water.
  expect morning.campers.all(
    camper => not camper.is_served() or (camper.shower is not none and camper.water > 0)
  )
}

// Bethan and Dai are both under the water at 7:39, which leaves 3 × (1 − (16/50)²) bar.
test "a pump gives its own pressure, whatever the pipe" {
  plan = Plan(Shed { cold_tank: :large }, Field { party: 1, pace: :rush, pipe_flow: each(4, 30) })
  expect record(plan)[39 * 6].pressure == 269
}

// That's the most water that a tick can take from the fewest litres, which is where the model of
// the tank's layers would give out first.
test "the smallest hot tank stands every outlet at once" {
  shed = Shed { cubicles: 4, head: :drench, hot_tank: :small, cold_tank: :large, sink: :double }
  var hot_water = HotWater(Plan(shed, Field {}))
  expect hot_water.run(per_tick(4 * 12 + 2 * 6)) == 400
  expect at_ten(shed, Field { party: 6, pace: :rush, pipe_flow: 30 }).headcount().served == 30
}

// A plain model of the queues, which goes by camper and not by tick. A `Visit` has the ticks at
// which someone comes to a queue, gets a place and leaves it.
data Visit { id: Int, comes: Int, enters: Int = 0, leaves: Int = 0, place: Int = 0 }

// In the order that they come, each takes the first place to be free.
fn take_turns(visits: [Visit], places: Int, ticks_taken: fn(Int) -> Int) -> List<Visit> {
  var free_from = List.filled(places, 0), turns = List<Visit>()
  for visit in visits.sorted_by(visit => (visit.comes, visit.id)) {
    enters = max(visit.comes, free_from.min() else 0)
    place = free_from.find_where(tick => tick <= enters) else panic("there's no place")
    free_from[place] = enters + ticks_taken(visit.id)
    turns.push(Visit { ..visit, enters, leaves: free_from[place], place })
  }

  turns.sorted_by(visit => visit.id)
}

fn modelled_stage(tick: Int, shower: Visit, sink: Visit?) -> Stage {
  if tick < shower.comes { return :in_tent }
  if tick < shower.enters { return :queueing }
  if tick < shower.enters + 6 { return :undressing }
  if tick < shower.leaves - 18 { return :showering }
  if tick < shower.leaves { return :dressing }

  washing = sink else return :finished
  if tick < washing.comes { return :at_breakfast }
  if tick < washing.enters { return :queueing_for_sink }
  if tick < washing.leaves { :washing_up } else { :finished }
}

// Only when each camper comes, and how long they'd like, is taken from the real code.
test "every camper is where a plain model of the queues has them" (shed: Shed, field: Field) {
  set_time_limit(120s)
  moments = record(Plan(shed, field))
  everyone = moments[0].campers
  showers = take_turns(
    everyone.map(camper => Visit { id: camper.id, comes: camper.arrival(field) }),
    shed.cubicles,
    id => (1 + min(everyone[id].shower_minutes(:untimed), shed.timer.minutes else 60) + 3) * 6,
  )
  washers = showers[..if shed.sink == :no_sink { 0 } else { 5 }]
  sinks = take_turns(
    washers.map(shower => Visit { id: shower.id, comes: shower.leaves + 20 * 6 }),
    shed.sink.bowls,
    _ => 4 * 6,
  )

  for tick, moment in moments {
    for id, camper in moment.campers {
      expect camper.stage == modelled_stage(tick, showers[id], sinks.get(id))
      expect camper.waited == max(min(tick, showers[id].enters) - showers[id].comes, 0)
      if camper.is_in_cubicle() { expect camper.place == showers[id].place }
      if camper.stage == :washing_up { expect camper.place == sinks[id].place }
    }
  }
}
