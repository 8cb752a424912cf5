// The equipment list. Prices are rough guides in pounds.
import fields { Fields }
import ./equipment { Heater, pump_load, tap_flow }
import ./plan { Plan }

const cubicle_price = 380
const mixing_valve_price = 120
const pump_price = 290
const lights_price = 140

pub data Item { name: Text, detail: Text, quantity: Int = 1, each: Int }
pub Item is Fields

pub fn Item.price(self) -> Int { @quantity * @each }

pub fn total_price(plan: Plan) -> Int { equipment_list(plan).sum(item => item.price()) }

pub fn equipment_list(plan: Plan) -> List<Item> {
  shower_items(plan) + hot_water_items(plan) + other_items(plan)
}

fn shower_items(plan: Plan) -> List<Item> {
  (quantity, head, timer) = (plan.shed.cubicles, plan.shed.head, plan.shed.timer)
  var items: List<Item> = [
    Item {
      name: "Shower cubicle",
      detail: "Tray, panels, door and waste",
      quantity,
      each: cubicle_price,
    },
    Item {
      name: "{head.label} shower head",
      detail: "{head.flow} litres a minute",
      quantity,
      each: head.price,
    },
  ]
  if timer.minutes is some(minutes) {
    items.push(Item {
      name: "Shower timer",
      detail: "Shuts off after {minutes} minutes",
      quantity,
      each: timer.price,
    })
  }

  items
}

fn hot_water_items(plan: Plan) -> List<Item> {
  heater = plan.heater else return []
  var items: List<Item> = [
    Item { name: heater.label, detail: heater_detail(heater), each: heater.price },
  ]
  if plan.hot_tank is some(tank) {
    items.push(Item {
      name: "Hot tank",
      detail: "{tank.litres} litres, kept at 60 °C",
      each: tank.price,
    })
  }

  items.push(Item {
    name: "Mixing valve",
    detail: "Thermostatic, set to 40 °C",
    each: mixing_valve_price,
  })

  items
}

fn heater_detail(heater: Heater) -> Text {
  kind = match heater.kind {
    :immersion => "Element in the tank"
    :heat_pump => "Air source, heats the tank"
    :electric_instant => "Heats the water as it passes"
    :gas_boiler | :gas_instant => "{heater.output / 1000} kW, with flue and bottles"
  }

  "{kind}; takes {heater.load.with_commas()} W"
}

fn other_items(plan: Plan) -> List<Item> {
  (tank, sink) = (plan.shed.cold_tank, plan.shed.sink)
  var items = List<Item>()
  if plan.shed.has_pump() {
    items.push(Item {
      name: "Cold tank",
      detail: "{tank.litres} litres, with lid and ball valve",
      each: tank.price,
    })

    items.push(Item {
      name: "Booster pump",
      detail: "3 bar; takes {pump_load} W",
      each: pump_price,
    })
  }

  if sink.bowls > 0 {
    water = if sink.is_hot { "Hot" } else { "Cold" }
    items.push(Item {
      name: "Washing-up sink",
      detail: "{water} tap, {tap_flow} litres a minute",
      quantity: sink.bowls,
      each: sink.price,
    })
  }

  items.push(Item { name: "Lights and fan", detail: "Splash-proof", each: lights_price })

  items
}
