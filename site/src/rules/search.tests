import ./candidates { sheds_like }
import ./equipment { ColdTank, Head, Heater, HotTank, RoomHeater, Sink, Timer }

fn run(shed: Shed, field: Field) -> Finding? {
  var search = Search(shed, field)
  while not search.is_over() { search.try_next() }
  search.best
}

// Only the instant electric heater is cheaper, and it can't warm even an eco head.
test "five lazy campers need just one cubicle, a small tank and the smallest immersion" {
  found = run(Shed { cubicles: 4, timer: :five, sink: :no_sink }, Field { party: 1, pace: :lazy })
  expect found?.shed == Shed { cubicles: 1, hot_tank: :small, timer: :five, sink: :no_sink }
}

test "no cheaper shed pleases a full site than the one that's found" {
  set_time_limit(120s)
  found = run(Shed {}, Field {}) else panic("nothing was found")
  expect found.verdict.happy == 20
  expect sheds_like(Shed {}).size == 4 * 3 * (5 * 4 + 3) * 4

  price = total_price(Plan(found.shed, Field {}))
  for shed in sheds_like(Shed {}) {
    other = Plan(shed, Field {})
    if total_price(other) < price { expect try_out(other).happy < 20 }
  }
}

test "if the timers rush somebody whatever is built, it settles for the rest" {
  found = run(Shed { timer: :three }, Field { party: 1, hookup: :amps_10 })
  expect found?.verdict.complaints == [:rushed, :rushed]
}

test "nothing is found when every heater is ruled out" {
  expect run(Shed {}, Field { hookup: :amps_16 }) is none
}

test "a thin pipe gets a cold tank, unless its pump is ruled out" {
  (shed, thin) = (Shed { cold_tank: :medium }, Field { party: 1, pipe_flow: 4 })
  expect run(shed, Field { ..thin, cable: :amps_40 })?.shed.cold_tank == some(:small)
  expect run(shed, Field { ..thin, cable: :amps_32 })?.shed.cold_tank == some(:no_tank)
}

// This lists the sheds in its own way, and counts two as the same if they're built alike.
fn buildable(timer: Timer, sink: Sink, room_heater: RoomHeater, field: Field) -> Set<Plan> {
  var plans = List<Plan>()
  for number in 0..4 * 3 * 8 * 4 * 4 {
    shed = Shed {
      cubicles: number % 4 + 1,
      head: Head.all[number / 4 % 3],
      heater: Heater.all[number / 12 % 8],
      hot_tank: HotTank.all[number / 96 % 4],
      cold_tank: ColdTank.all[number / 384],
      timer,
      sink,
      room_heater,
    }

    if Plan(shed, field).heater is not none { plans.push(Plan(shed, field)) }
  }

  // If any of them has her room heater, only those count.
  heated = plans.filter(plan => plan.shed.room_heater == room_heater)
  Set.of(if heated.is_empty() { plans } else { heated })
}

test "the search lines up every shed that can be built, by price" (shed: Shed, field: Field) {
  set_time_limit(120s)
  plans = Search(shed, field).dearest_first.map(it => Plan(it, field))
  expect Set.of(plans) == buildable(shed.timer, shed.sink, shed.room_heater, field)

  prices = plans.map(plan => total_price(plan))
  expect prices == prices.sorted().reversed()
}
