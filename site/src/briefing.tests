import ./rules/choices { Cable, Field, Shed }
import ./rules/equipment { Heater, RoomHeater }
import ./rules/outcome { try_out }

// The first and the last are always asked.
fn heater_questions(shed: Shed) -> List<Text> {
  asked = questions(Plan(shed, Field {}))
  asked[1..asked.size - 1]
}

test "the plumber is asked about the heater that's fitted, and not one that's ruled out" {
  expect heater_questions(Shed { heater: :instant_7 }) == [
    "Will an electrician pass a 31.3 A heater over this length of cable?",
    "Will the heater still start when the pressure is at its lowest?",
  ]
  expect heater_questions(Shed { heater: :gas_boiler }) == [
    "Where can the flue and the bottles go, and are you Gas Safe registered for LPG?",
    "Does the hot tank need G3 sign-off, and how do we keep it clear of legionella?",
  ]
  expect heater_questions(Shed { heater: each(:immersion_9, :instant_11) })
    == ["The heater that I wanted is ruled out. What would a bigger cable cost?"]
}

// The smaller cables rule out one heater or both. The hookups and the lights take 7,050 W.
test "a fitted room heater has all the heating's load asked about, and changes no other question" {
  field = Field { cable: each(Cable.all) }
  shed = Shed { heater: each(Heater.all), room_heater: each(RoomHeater.all) }
  plan = Plan(shed, field)
  unheated = questions(Plan(Shed { ..shed, room_heater: :unheated }, field))
  if not plan.shed.has_room_heater() {
    expect questions(plan) == unheated
    return
  }

  expect questions(plan).filter(it => it.contains("electrician"))
    == ["Will an electrician pass {amps(plan.load() - 7050)} of heating over this length of cable?"]
  expect questions(plan).filter(it => not it.contains("electrician"))
    == unheated.filter(it => not it.contains("electrician"))
}

// Alun comes at 7:20 and undresses for a minute, and Elin waits 9 minutes 10.
test "the summary gives the time of the first lukewarm shower" {
  plan = Plan(Shed { cubicles: 1, heater: :instant_7 }, Field { party: 1, pace: :rush })
  expect morning_summary(try_out(plan))
    == "None of the 5 campers gets a good shower. The first lukewarm one is at 7:21, and the longest wait is 10 min."
}

expect amount_used(Charge { purpose: :heating, meter: :lpg, used: 6382, pence: 0 }) == "6.4 kWh LPG"
