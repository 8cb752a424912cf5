import ./choices { Cable, Hookup, Season }

fn allowed(shed: Shed, field: Field) -> List<Heater> {
  Heater.all.filter(heater => Plan(Shed { ..shed, heater }, field).heater == heater)
}

test "63 amps, less five 6 amp hookups and the lights, leaves 7,440 watts" {
  expect Plan(Shed {}, Field {}).budget().heater.left == 7440
  expect allowed(Shed {}, Field {})
    == [:immersion_3, :immersion_6, :heat_pump, :instant_7, :gas_boiler, :gas_instant]
}

test "the cold tank's pump can be what tips a heater over" {
  shed = Shed { heater: :instant_7 }
  expect Plan(shed, Field {}).heater == some(:instant_7)
  expect Plan(Shed { ..shed, cold_tank: :small }, Field {}).heater is none
}

test "five 10 amp hookups leave too little even for a 3 kW immersion" {
  expect allowed(Shed {}, Field { hookup: :amps_10 }) == [:heat_pump, :gas_boiler, :gas_instant]
}

test "gas heaters need a little power, so they go too once the hookups take it all" {
  expect allowed(Shed {}, Field { cable: :amps_50, hookup: :amps_10 }).is_empty()
  expect allowed(Shed {}, Field { hookup: :amps_16 }).is_empty()
}

test "only a heater that's fitted and isn't instant has a hot tank" {
  expect Plan(Shed {}, Field {}).hot_tank == some(:medium)
  expect Plan(Shed { heater: :gas_instant }, Field {}).hot_tank is none
  expect Plan(Shed { heater: :immersion_9 }, Field {}).hot_tank is none
}

// The proofs take these figures on trust. A saved design or a link goes by the names.
test "each cable and hookup carries the amps that it's named for" {
  for cable in Cable.all { expect cable.name == "amps_{cable.amps}" }
  for hookup in Hookup.all { expect hookup.name == "amps_{hookup.amps}" }
}

fn room_heaters(shed: Shed, field: Field) -> List<RoomHeater> {
  RoomHeater.all.filter(
    room_heater => Plan(Shed { ..shed, room_heater }, field).shed.room_heater == room_heater
  )
}

// Of the 7,440 watts, a 6 kW immersion leaves 1,440, and with a pump 990.
test "a room heater has to fit beside the heater and the pump, even in August" {
  field = Field { season: each(Season.all) }
  expect room_heaters(Shed {}, field) == [:unheated, :one_kw, :two_kw]
  expect room_heaters(Shed { heater: :immersion_6 }, field) == [:unheated, :one_kw]
  expect room_heaters(Shed { heater: :immersion_6, cold_tank: :small }, field) == [:unheated]
}

test "a heater that's ruled out takes no power from the room heater" {
  plan = Plan(Shed { heater: :immersion_9, room_heater: :two_kw }, Field {})
  expect plan.heater is none and plan.load() == 6900 + 150 + 2000
}
