import ./choices { Cable, Field, Hookup, Shed }
import ./equipment { ColdTank, RoomHeater }

fn lines(shed: Shed) -> List<Text> {
  equipment_list(Plan(shed, Field {})).map(item => "{item.quantity} {item.name} {item.price()}")
}

test "a shed with everything lists everything, with a head and a timer for each cubicle" {
  shed = Shed {
    cubicles: 3,
    head: :eco,
    timer: :five,
    heater: :heat_pump,
    cold_tank: :medium,
    sink: :double,
  }

  expect lines(shed) == [
    "3 Shower cubicle 1140",
    "3 Eco shower head 135",
    "3 Shower timer 285",
    "1 2.8 kW heat pump 1900",
    "1 Hot tank 590",
    "1 Mixing valve 120",
    "1 Cold tank 160",
    "1 Booster pump 290",
    "2 Washing-up sink 380",
    "1 Lights and fan 140",
  ]
  expect total_price(Plan(shed, Field {})) == 5140
}

test "an instant heater needs no tank" {
  expect lines(Shed { cubicles: 1, heater: :instant_7, sink: :no_sink }) == [
    "1 Shower cubicle 380",
    "1 Standard shower head 30",
    "1 7.2 kW instant 220",
    "1 Mixing valve 120",
    "1 Lights and fan 140",
  ]
}

test "a heater is on the list just when the cable can carry it" (shed: Shed, field: Field) {
  built = Plan(shed, field)
  for heater in Heater.all {
    is_listed = equipment_list(built).any(item => item.name == heater.label)
    expect is_listed == (heater == shed.heater and built.allows_heater(heater))
  }
}

// This goes by what the plumber reads, so it covers any item that says "takes 450 W".
fn listed_watts(plan: Plan) -> Int {
  equipment_list(plan).sum(item => {
    rating = item.detail.cut_text("takes ").1 else return 0
    item.quantity * (rating.replace(",", "").cut(' ').0.to_int() else panic("it has no watts"))
  })
}

test "on every supply, what's listed fits in what the hookups and the lights leave" {
  (cable, hookups, hookup) = (each(Cable.all), each(0..=5), each(Hookup.all))
  left = max((cable.amps - hookups * hookup.amps) * 230 - 150, 0)
  for heater in Heater.all {
    for cold_tank in ColdTank.all {
      for room_heater in RoomHeater.all {
        plan = Plan(Shed { heater, cold_tank, room_heater }, Field { cable, hookups, hookup })
        expect listed_watts(plan) <= left
      }
    }
  }
}

expect listed_watts(Plan(Shed { cold_tank: :small }, Field {})) == 3450
expect listed_watts(Plan(Shed { room_heater: :two_kw }, Field {})) == 5000

test "there's one room heater, however many cubicles there are" {
  shed = Shed { cubicles: each(1..=4) }
  expect lines(Shed { ..shed, room_heater: :one_kw }).has("1 Room heater 45")
  expect lines(Shed { ..shed, room_heater: :two_kw }).has("1 Room heater 70")
}
