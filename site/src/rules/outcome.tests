import ./campers { Shower }
import ./choices { Field, Shed }

// This is Bethan, who likes seven minutes.
fn after_shower(coldest: Int, lowest_pressure: Int, waited: Int = 0) -> Camper {
  Camper { id: 1, stage: :finished, waited, shower: Shower { began: 0, coldest, lowest_pressure } }
}

test "37 degrees, half a bar and ten minutes in the queue are just good enough" {
  expect complaints(after_shower(370, 50, waited: 60), :five).is_empty()
  expect complaints(after_shower(369, 49, waited: 61), :three)
    == [:lukewarm, :weak, :rushed, :long_wait]
}

test "a shower is lukewarm or cold, but not both" {
  expect complaints(after_shower(280, 100), :untimed) == [:lukewarm]
  expect complaints(after_shower(279, 100), :untimed) == [:cold]
}

test "someone who never got in has no complaint about the water or the timer" {
  expect complaints(Camper { id: 1, stage: :queueing, waited: 500 }, :three)
    == [:unserved, :long_wait]
}

test "with no heater, the first shower is the first lukewarm one, and nobody is happy" {
  found = try_out(Plan(Shed { heater: :instant_11 }, Field {}))
  expect found.first_lukewarm == Lukewarm { tick: 11 * 6, name: "Alun" }
  expect found.happy == 0 and found.count(:cold) == 20
}

// Carys likes 6 minutes, Bethan 7 and Elin 8. A lone shower has 3 × (1 − 4/9) bar.
test "five campers in one cubicle are all happy, though a timer stops three of them" {
  shed = Shed { cubicles: 1, timer: :five, sink: :no_sink }
  found = try_out(Plan(shed, Field { party: 1, pace: :lazy, pipe_flow: 12 }))
  expect (found.happy, found.cut_short, found.longest_wait, found.grumbling()) == (5, 3, 0, 0)
  expect found.lowest_pressure == 167 and found.first_lukewarm is none
}
