// The equipment list. Prices are rough guides in pounds.
import fields { Fields }
import ./equipment { Heater, pump_load, tap_flow }
import ./plan { Plan }

const cubicle_price = 380
const mixing_valve_price = 120
const pump_price = 290
const lights_price = 140

pub data Item { name: Text, detail: Text, quantity: Int = 1, each: Int }
pub Item is Fields

pub fn Item.price(self) -> Int { @quantity * @each }

pub fn total_price(plan: Plan) -> Int {
  // She pays for all that's built, and for nothing else.
  claim result == price_of_showers(plan) + price_of_hot_water(plan) + price_of_the_rest(plan)

  equipment_list(plan).sum(item => item.price())
}

// These three are worked out without the list, so as to check it.
spec fn price_of_showers(plan: Plan) -> Int {
  plan.shed.cubicles * (cubicle_price + plan.shed.head.price + plan.shed.timer.price)
}

spec fn price_of_hot_water(plan: Plan) -> Int {
  heater = plan.heater else return 0
  heater.price + mixing_valve_price + (if plan.hot_tank is some(tank) { tank.price } else { 0 })
}

spec fn price_of_the_rest(plan: Plan) -> Int {
  (tank, sink) = (plan.shed.cold_tank, plan.shed.sink)
  (if tank == :no_tank { 0 } else { tank.price + pump_price })
    + sink.bowls * sink.price
    + plan.shed.room_heater.price
    + lights_price
}

pub fn equipment_list(plan: Plan) -> List<Item> {
  // The heater that's fitted is on the list, and no other is.
  claim every heater: Heater {
    result.any(item => item.name == heater.label) == (plan.heater == heater)
  }

  // A room heater that's fitted is bought once, however many cubicles there are.
  claim result.count(item => item.name == "Room heater")
    == (if plan.shed.room_heater == :unheated { 0 } else { 1 })
  claim every item in result {
    if item.name == "Room heater" {
      item.quantity == 1 and item.each == plan.shed.room_heater.price
    }
  }

  claim result.sum(item => item.quantity * item.each)
    == price_of_showers(plan) + price_of_hot_water(plan) + price_of_the_rest(plan)

  shower_items(plan) + hot_water_items(plan) + other_items(plan)
}

fn shower_items(plan: Plan) -> List<Item> {
  claim result.sum(item => item.quantity * item.each) == price_of_showers(plan)

  (quantity, head, timer) = (plan.shed.cubicles, plan.shed.head, plan.shed.timer)
  var items: List<Item> = [
    Item {
      name: "Shower cubicle",
      detail: "Tray, panels, door and waste",
      quantity,
      each: cubicle_price,
    },
    Item {
      name: "{head.label} shower head",
      detail: "{head.flow} litres a minute",
      quantity,
      each: head.price,
    },
  ]
  if timer.minutes is some(minutes) {
    items.push(Item {
      name: "Shower timer",
      detail: "Shuts off after {minutes} minutes",
      quantity,
      each: timer.price,
    })
  }

  items
}

fn hot_water_items(plan: Plan) -> List<Item> {
  claim result.sum(item => item.quantity * item.each) == price_of_hot_water(plan)

  heater = plan.heater else return []
  var items: List<Item> = [
    Item { name: heater.label, detail: heater_detail(heater), each: heater.price },
  ]
  if plan.hot_tank is some(tank) {
    items.push(Item {
      name: "Hot tank",
      detail: "{tank.litres} litres, kept at 60 °C",
      each: tank.price,
    })
  }

  items.push(Item {
    name: "Mixing valve",
    detail: "Thermostatic, set to 40 °C",
    each: mixing_valve_price,
  })

  items
}

fn heater_detail(heater: Heater) -> Text {
  kind = match heater.kind {
    :immersion => "Element in the tank"
    :heat_pump => "Air source, heats the tank"
    :electric_instant => "Heats the water as it passes"
    :gas_boiler | :gas_instant => "{heater.output / 1000} kW, with flue and bottles"
  }

  "{kind}; takes {heater.load.with_commas()} W"
}

fn other_items(plan: Plan) -> List<Item> {
  claim result.sum(item => item.quantity * item.each) == price_of_the_rest(plan)

  (tank, sink) = (plan.shed.cold_tank, plan.shed.sink)
  var items = List<Item>()
  if plan.shed.has_pump() {
    items.push(Item {
      name: "Cold tank",
      detail: "{tank.litres} litres, with lid and ball valve",
      each: tank.price,
    })

    items.push(Item {
      name: "Booster pump",
      detail: "3 bar; takes {pump_load} W",
      each: pump_price,
    })
  }

  if sink.bowls > 0 {
    water = if sink.is_hot { "Hot" } else { "Cold" }
    items.push(Item {
      name: "Washing-up sink",
      detail: "{water} tap, {tap_flow} litres a minute",
      quantity: sink.bowls,
      each: sink.price,
    })
  }

  room_heater = plan.shed.room_heater
  if room_heater != :unheated {
    items.push(Item {
      name: "Room heater",
      detail: "{room_heater.label}, on the wall, with a time switch; takes {room_heater.load.with_commas()} W",
      each: room_heater.price,
    })
  }

  items.push(Item { name: "Lights and fan", detail: "Splash-proof", each: lights_price })

  items
}
