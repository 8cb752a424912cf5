import test_tabs { css }
import ../helpers { open_and_click, open_design }
import ../rules/choices { Cable, Choices, Field, Hookup, Shed }
import ../rules/equipment { ColdTank, Heater, RoomHeater }

with test_tabs

test "losing the heater is explained, until one that fits is picked" {
  tab = open_and_click(["The field", "Each hookup: 10 A"])
  expect tab.has_text(
    css(".verdict .alert"),
    "The 3 kW immersion is ruled out. It needs 13.0 A, and the cable has 12.3 A left.",
  )
  tab.click("The shed")
  tab.click("Heater: 2.8 kW heat pump")
  expect tab.count(css(".verdict .alert")) == 0
}

// Five 6 amp hookups leave 460 W of a 32 amp cable. The lights take 150, and the pump 450.
test "when it's the pump that overloads the cable, she's told so, and can do without it" {
  tab = open_design(Choices {
    shed: Shed { heater: :gas_boiler, cold_tank: :small },
    field: Field { cable: :amps_32 },
  })

  expect tab.texts(css(".verdict .alert")) == [
    "The 100 L cold tank is ruled out. Its pump needs 2.0 A, and the hookups and lights leave 1.3 A.",
  ]
  expect tab.is_checked("Heater: LPG boiler") and not tab.is_checked("Cold tank: 100 L")
  tab.click("Cold tank: None")
  expect tab.is_checked("Heater: LPG boiler") and tab.count(css(".verdict .alert")) == 0
}

test "when the hookups leave no room for the pump or the heater, she's told of both" {
  tab = open_design(Choices {
    shed: Shed { cold_tank: :medium },
    field: Field { hookup: :amps_16 },
  })

  expect tab.texts(css(".verdict .alert")) == [
    "The 250 L cold tank is ruled out, since the cable is 17.7 A over without its pump.",
    "Every heater is ruled out, since the cable is 17.7 A over without one. It needs fewer or smaller hookups, or a bigger cable.",
  ]
}

// One spare amp carries the lights and the LPG instant, to the watt. Three carry the pump as well.
test "on every tight supply, the pump is blamed just when it doesn't fit, and never costs a heater" {
  (cable, hookups, hookup) = (each(Cable.all), each(0..=5), each(Hookup.all))
  spare_amps = cable.amps - hookups * hookup.amps
  if spare_amps > 4 { return }

  tab = open_design(Choices {
    shed: Shed { heater: :gas_instant, cold_tank: :small },
    field: Field { cable, hookups, hookup, party: 1 },
  })

  expect tab.is_checked("Heater: LPG instant") == (spare_amps >= 1)
  expect tab.texts(css(".verdict .alert")).any(said => said.contains("pump")) == (spare_amps < 3)
  for litres in [100, 250, 500] {
    expect tab.is_disabled("Cold tank: {litres} L") == (spare_amps < 3)
  }
}

// One design for each way that a part can miss the cable by under an amp.
fn near_misses() -> List<Choices> {
  var found = Map<(Int, Int), Choices>()
  for field in every_supply() {
    for shed in every_load() {
      var left = (field.cable.amps - field.hookups * field.hookup.amps) * 230 - 150
      pump = if shed.cold_tank == :no_tank { 0 } else { 450 }
      for needed in [pump, shed.heater.load, shed.room_heater.load] {
        if 0 <= left < needed < left + 230 { found[(needed, left)] = Choices { shed, field } }
        if needed <= left { left -= needed }
      }
    }
  }

  found.values()
}

fn every_supply() -> List<Field> {
  Cable.all.flat_map(cable => Hookup.all.flat_map(hookup => {
    List.filled_by(6, hookups => Field { cable, hookup, hookups, party: 1 })
  }))
}

fn every_load() -> List<Shed> {
  Heater.all.flat_map(heater => [ColdTank.no_tank, :small].flat_map(cold_tank => {
    RoomHeater.all.map(room_heater => Shed { heater, cold_tank, room_heater })
  }))
}

// Each figure in amps or watts, with its unit.
fn power_figures(sentence: Str) -> List<(F64, Text)> {
  plain = "{sentence} ".replace(",", "").replace(". ", " ")
  words = plain.words().list()
  var found = List<(F64, Text)>()
  for at in 1..words.size {
    if words[at] is "A" | "W" {
      found.push((words[at - 1].to_float() else continue, words[at]))
    }
  }

  found
}

test "however narrowly a part is ruled out, what it needs reads as more than what's left" {
  set_time_limit(120s)
  tab = open_design(each(near_misses()))
  reasons = tab.texts(css(".verdict .alert"))
  expect not reasons.is_empty()
  for reason in reasons {
    [needed, left] = power_figures(reason) else panic("there aren't two figures in: {reason}")
    expect needed.0 > left.0 and needed.1 == left.1
  }
}
