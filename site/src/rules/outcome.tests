import ./campers { Shower }
import ./choices { Field, Shed }

// This is Bethan, who likes seven minutes.
fn after_shower(coldest: Int, lowest_pressure: Int, waited: Int = 0) -> Camper {
  Camper { id: 1, stage: :finished, waited, shower: Shower { began: 0, coldest, lowest_pressure } }
}

test "37 degrees, half a bar and ten minutes in the queue are just good enough" {
  expect complaints(after_shower(370, 50, waited: 60), :five).is_empty()
  expect complaints(after_shower(369, 49, waited: 61), :three)
    == [:lukewarm, :weak, :rushed, :long_wait]
}

test "a shower is lukewarm or cold, but not both" {
  expect complaints(after_shower(280, 100), :untimed) == [:lukewarm]
  expect complaints(after_shower(279, 100), :untimed) == [:cold]
}

test "someone who never got in has no complaint about the water or the timer" {
  expect complaints(Camper { id: 1, stage: :queueing, waited: 500 }, :three)
    == [:unserved, :long_wait]
}

test "with no heater, the first shower is the first lukewarm one, and nobody is happy" {
  found = try_out(Plan(Shed { heater: :instant_11 }, Field {}))
  expect found.first_lukewarm == Lukewarm { tick: 11 * 6, name: "Alun" }
  expect found.happy == 0 and found.count(:cold) == 20
}

// Carys likes 6 minutes, Bethan 7 and Elin 8. A lone shower has 3 × (1 − 4/9) bar.
test "five campers in one cubicle are all happy, though a timer stops three of them" {
  shed = Shed { cubicles: 1, timer: :five, sink: :no_sink }
  found = try_out(Plan(shed, Field { party: 1, pace: :lazy, pipe_flow: 12 }))
  expect (found.happy, found.cut_short, found.grumbling()) == (5, 3, 0)
  expect found.longest_wait == Wait { ticks: 0, is_over: true }
  expect found.lowest_pressure == 167 and found.first_lukewarm is none
}

// Everyone likes more than three minutes, but one cubicle can't get thirty through by ten.
test "the timer only stops those who got under the water" {
  plan = Plan(Shed { cubicles: 1, timer: :three }, Field { party: 6 })

  // The first starts at 7:11, and the rest follow seven minutes apart until 9:59.
  expect try_out(plan).cut_short == 25
}

test "trying a shed out gives the verdict that its recording ends with" (shed: Shed, field: Field) {
  set_time_limit(120s)
  expect try_out(Plan(shed, field)) == outcome(record(Plan(shed, field))[last_tick])
}

fn verdict(happy: Int, complaints: List<Complaint>) -> Outcome {
  Outcome { ..try_out(Plan(Shed {}, Field { party: 1 })), happy, complaints }
}

test "one more happy camper counts for more than any grumbling" {
  expect verdict(3, [:unserved, :unserved]).beats(verdict(2, [:weak, :weak, :weak]))
  expect not verdict(2, [:weak, :weak, :weak]).beats(verdict(3, [:unserved, :unserved]))
}

test "among the unhappy, no shower is worse than a cold one, then lukewarm, then weak" {
  best_first = [Complaint.weak, :lukewarm, :cold, :unserved].map(made => verdict(4, [made]))
  for at, one in best_first {
    for other_at, other in best_first { expect one.beats(other) == (at < other_at) }
  }
}
