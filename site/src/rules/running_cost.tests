import ./choices { Field, Shed }
import ./morning { record }
import ./clock { last_tick }
import ./outcome { outcome }
import ./plan { Plan }

// Five campers draw 300 litres here, and raising that by 25 degrees takes 8,721 Wh. With half as
// much again in the evening, that's 450 litres and 13,081 Wh.
fn charges(shed: Shed, tariff: Tariff = Tariff {}) -> List<(Text, Int, Int)> {
  plan = Plan(Shed { ..shed, head: :eco }, Field { party: 1, pipe_flow: 30, pace: :lazy })
  daily_charges(record(plan)[last_tick], tariff)
    .map(line => (line.purpose.label, line.used, line.pence))
}

test "an immersion pays for all its heat as electricity, and for what the tank leaks" {
  expect charges(Shed {}) == [
    ("Water", 450, 95),
    ("Heating the water", 13_081, 353),
    ("Keeping the tank hot", 1500, 41),
    ("Lights and fan", 900, 24),
  ]
}

test "a heat pump gets 2.8 times what it pays for, and a pump adds a line" {
  expect charges(Shed { heater: :heat_pump, cold_tank: :small }) == [
    ("Water", 450, 95),
    ("Heating the water", 4672, 126),
    ("Keeping the tank hot", 536, 14),
    ("Pump", 225, 6),
    ("Lights and fan", 900, 24),
  ]
}

// Without the sink it's 180 litres, or 5,233 Wh, which is 82% of the gas.
test "an instant gas heater pays the price of LPG, and has no tank to keep hot" {
  expect charges(
    Shed { heater: :gas_instant, cubicles: 1, sink: :no_sink },
    Tariff { water: 0, evening: 0, lpg: 10 },
  ) == [("Water", 180, 0), ("Heating the water", 6382, 64), ("Lights and fan", 900, 24)]
}

test "a heater that's ruled out costs nothing" {
  expect charges(Shed { heater: :immersion_9 }) == [("Water", 450, 95), ("Lights and fan", 900, 24)]
}

// The lights take 900 Wh, so at 5p they come to 4.5p.
test "half a penny goes up, and anything less goes down" {
  expect charges(Shed {}, Tariff { electricity: 5 }).last() == ("Lights and fan", 900, 5)
  expect charges(Shed {}, Tariff { electricity: 4.99 }).last() == ("Lights and fan", 900, 4)
}

// A shower that's just good enough has half a bar, which is 70% of its flow, and is at 37 degrees.
test "a cost that isn't understated pays for a good shower for everyone" (
  shed: Shed,
  field: Field,
) {
  set_time_limit(120s)
  var end = Morning(Plan(shed, field))
  while not end.is_over() { end.advance() }
  if why_understated(outcome(end)) is not none { return }

  least_litres = end.campers.map(it => it.shower_minutes(shed.timer) * shed.head.flow * 7 / 10)
  for at, camper in end.campers { expect camper.water >= least_litres[at] * 1000 }
  expect end.hot_water.delivered >= least_litres.sum() * (37 - field.season.mains_degrees) * 4186
}
