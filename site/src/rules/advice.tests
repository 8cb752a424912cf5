import ./outcome { Complaint }

fn tip(change: Change, shed: Shed, field: Field) -> Tip? {
  weigh(change, shed, field, try_out(Plan(shed, field)))
}

const few = Field { party: 1, pace: :lazy }

test "a heater that ends the lukewarm showers is a tip, at the difference in price" {
  found = tip(:heater(:immersion_3), Shed { heater: :instant_7 }, few) else panic("there's no tip")
  expect found.verdict.happy == 5 and found.extra_price == 60 + 590 - 220
}

test "once everyone's happy, only a saving that keeps them so is a tip" {
  expect tip(:cubicles(1), Shed {}, few)?.extra_price == -410
  expect tip(:cubicles(3), Shed {}, few) is none
  expect tip(:heater(:instant_7), Shed {}, few) is none
}

test "a heater that would help but overloads the cable is never a tip" {
  expect tip(:heater(:immersion_9), Shed {}, Field { cable: :amps_80 }) is not none
  expect tip(:heater(:immersion_9), Shed {}, Field {}) is none
}

test "nor is a pump that would leave no room for the heater" {
  shed = Shed { heater: :instant_7, cubicles: 4 }
  expect tip(:cold_tank(:large), shed, Field { cable: :amps_80 }) is not none
  expect tip(:cold_tank(:large), shed, Field {}) is none
}

test "nor is a cold tank whose pump overloads the cable" {
  (shed, thin) = (Shed { heater: :gas_instant }, Field { pipe_flow: 6 })
  expect tip(:cold_tank(:large), shed, Field { ..thin, cable: :amps_40 }) is not none
  expect tip(:cold_tank(:large), shed, Field { ..thin, cable: :amps_32 }) is none
}

test "a change that pleases everyone just as before, at the same price, isn't a tip" {
  expect tip(:timer(:five), Shed { timer: :seven }, few) is none
  expect tip(:timer(:untimed), Shed { timer: :seven }, few)?.extra_price == -190
}

test "every change is tried, once" (change: Change) {
  expect changes().sum(alternatives => alternatives.count(it => it == change)) == 1
}

fn ranked(happy: Int, complaint: Complaint, extra_price: Int) -> Tip {
  verdict = Outcome { ..try_out(Plan(Shed {}, few)), happy, complaints: [complaint] }
  Tip { change: :cubicles(1), verdict, extra_price }
}

test "tips go by happy campers, then by grumbling, and only then by price" {
  best_first = [
    ranked(4, :cold, 900), ranked(3, :weak, 500), ranked(3, :weak, 600), ranked(3, :cold, 0),
  ]
  expect best_first.reversed().sorted_by(it => it.rank()) == best_first
}

// A 6 kW immersion leaves 1,440 W, and with a pump 990.
test "a change that would take the room heater's power isn't a tip" {
  expect tip(:heater(:immersion_6), Shed { room_heater: :one_kw }, Field {})?.extra_price == 130
  expect tip(:heater(:immersion_6), Shed { room_heater: :two_kw }, Field {}) is none

  (shed, thin) = (Shed { heater: :immersion_6 }, Field { pipe_flow: 6 })
  expect tip(:cold_tank(:large), shed, thin) is not none
  expect tip(:cold_tank(:large), Shed { ..shed, room_heater: :one_kw }, thin) is none
}

test "with her room heater ruled out there are still tips, and one that brings it back pays for it" {
  shed = Shed { heater: :immersion_6, room_heater: :two_kw }
  expect tip(:cubicles(1), shed, few)?.extra_price == -410
  expect tip(:heater(:immersion_3), shed, few)?.extra_price == 60 + 70 - 190
}
