import test_tabs { css }
import ../helpers {
  click_each, open_and_click, open_design, open_small_morning, open_weak_morning, verdict_figure,
}
import ../rules/choices { Cable, Choices, Field, Hookup, Shed }
import ../rules/equipment { ColdTank, Heater, RoomHeater }

with test_tabs

// Elin waits 9 minutes 10. The kit is 380 + 45 + 60 + 590 + 120 + 140. The day's 270 litres cost
// 57p, their 7.85 kWh cost 212p, the tank leaks 41p and the lights take 24p.
test "the figures for a morning that goes well" {
  tab = open_small_morning()
  expect tab.texts(css(".verdict h2")) == ["All 5 campers get a good shower"]
  expect tab.texts(css(".verdict dd")) == ["Never", "10 min", "2.45 bar", "£1,335", "£3.34 a day"]
  expect tab.count(css(".verdict .badge")) == 0 and tab.count(css(".is-bad")) == 0
}

test "three minutes stops all five, and is less than half of what Bethan and Elin want" {
  tab = open_small_morning()
  tab.click("Timers: 3 min")
  expect tab.texts(css(".verdict h2")) == ["3 of 5 campers get a good shower"]
  expect tab.texts(css(".verdict .badge")) == ["rushed × 2", "stopped by the timer × 5"]
}

test "a heater that's too small is lukewarm from the first shower" {
  tab = open_small_morning()
  tab.click("Heater: 7.2 kW instant")
  expect tab.texts(css(".verdict h2")) == ["None of the 5 campers gets a good shower"]
  expect tab.texts(css(".verdict .badge")) == ["lukewarm × 5"]
  expect tab.texts(css(".is-bad")) == ["7:21, Alun"]
}

test "losing the heater is explained, until one that fits is picked" {
  tab = open_and_click(["The field", "Each hookup: 10 A"])
  expect tab.has_text(
    css(".verdict .alert"),
    "The 3 kW immersion is ruled out. It needs 13.0 A, and the cable has 12.3 A left.",
  )
  tab.click("The shed")
  tab.click("Heater: 2.8 kW heat pump")
  expect tab.count(css(".verdict .alert")) == 0
}

test "the two who share the pipe get weak showers, and the weakest is the one that's shown" {
  tab = open_weak_morning()
  expect tab.texts(css(".verdict .badge")) == ["weak × 2"]
  expect tab.texts(css(".is-bad")) == ["0.30 bar"]
}

test "Easter's colder mains turn lukewarm showers cold, at the same times" {
  tab = open_small_morning()
  click_each(tab, ["Heater: 7.2 kW instant", "The field", "Season: Easter"])
  expect tab.texts(css(".verdict .badge")) == ["cold × 5"]
  expect tab.texts(css(".is-bad")) == ["7:21, Alun"] and tab.texts(css(".temperature")) == ["25 °C"]
}

// One goes in every seven minutes from 7:20, so by ten 22 have left and 23 have had their 18
// litres. The 24th is Yasmin, who has been queueing since 7:51.
test "the verdict and the cost take in the whole morning, right up to ten" {
  tab = open_design(Choices {
    shed: Shed { cubicles: 1, head: :eco, timer: :three, sink: :no_sink },
    field: Field { party: 6, pace: :rush },
  })

  expect tab.texts(css(".complaint-unserved")) == ["still waiting at ten × 8"]
  expect verdict_figure(tab, "Longest wait") == "at least 129 min"
  expect tab.texts(css("#running-cost td:nth-child(2)"))[0] == "{23 * 18 * 3 / 2} L"
}

test "a long wait is marked as bad, even if everyone is served in the end" {
  tab = open_small_morning()
  click_each(tab, ["Hot tank: 500 L", "The field", "People on each pitch: 2"])
  expect tab.count(css(".complaint-long_wait")) == 1 and tab.count(css(".complaint-unserved")) == 0
  expect tab.texts(css(".is-bad")) == [verdict_figure(tab, "Longest wait")]
}

// Five 6 amp hookups leave 460 W of a 32 amp cable. The lights take 150, and the pump 450.
test "when it's the pump that overloads the cable, she's told so, and can do without it" {
  tab = open_design(Choices {
    shed: Shed { heater: :gas_boiler, cold_tank: :small },
    field: Field { cable: :amps_32 },
  })

  expect tab.texts(css(".verdict .alert")) == [
    "The 100 L cold tank is ruled out. Its pump needs 2.0 A, and the hookups and lights leave 1.3 A.",
  ]
  expect tab.is_checked("Heater: LPG boiler") and not tab.is_checked("Cold tank: 100 L")
  tab.click("Cold tank: None")
  expect tab.is_checked("Heater: LPG boiler") and tab.count(css(".verdict .alert")) == 0
}

test "when the hookups leave no room for the pump or the heater, she's told of both" {
  tab = open_design(Choices {
    shed: Shed { cold_tank: :medium },
    field: Field { hookup: :amps_16 },
  })

  expect tab.texts(css(".verdict .alert")) == [
    "The 250 L cold tank is ruled out, since the cable is 17.7 A over without its pump.",
    "Every heater is ruled out, since the cable is 17.7 A over without one. It needs fewer or smaller hookups, or a bigger cable.",
  ]
}

// One spare amp carries the lights and the LPG instant, to the watt. Three carry the pump as well.
test "on every tight supply, the pump is blamed just when it doesn't fit, and never costs a heater" {
  (cable, hookups, hookup) = (each(Cable.all), each(0..=5), each(Hookup.all))
  spare_amps = cable.amps - hookups * hookup.amps
  if spare_amps > 4 { return }

  tab = open_design(Choices {
    shed: Shed { heater: :gas_instant, cold_tank: :small },
    field: Field { cable, hookups, hookup, party: 1 },
  })

  expect tab.is_checked("Heater: LPG instant") == (spare_amps >= 1)
  expect tab.texts(css(".verdict .alert")).any(said => said.contains("pump")) == (spare_amps < 3)
  for litres in [100, 250, 500] {
    expect tab.is_disabled("Cold tank: {litres} L") == (spare_amps < 3)
  }
}

// One design for each way that a part can miss the cable by under an amp.
fn near_misses() -> List<Choices> {
  var found = Map<(Int, Int), Choices>()
  for field in every_supply() {
    for shed in every_load() {
      var left = (field.cable.amps - field.hookups * field.hookup.amps) * 230 - 150
      pump = if shed.cold_tank == :no_tank { 0 } else { 450 }
      for needed in [pump, shed.heater.load, shed.room_heater.load] {
        if 0 <= left < needed < left + 230 { found[(needed, left)] = Choices { shed, field } }
        if needed <= left { left -= needed }
      }
    }
  }

  found.values()
}

fn every_supply() -> List<Field> {
  Cable.all.flat_map(cable => Hookup.all.flat_map(hookup => {
    List.filled_by(6, hookups => Field { cable, hookup, hookups, party: 1 })
  }))
}

fn every_load() -> List<Shed> {
  Heater.all.flat_map(heater => [ColdTank.no_tank, :small].flat_map(cold_tank => {
    RoomHeater.all.map(room_heater => Shed { heater, cold_tank, room_heater })
  }))
}

// Each figure in amps or watts, with its unit.
fn power_figures(sentence: Str) -> List<(F64, Text)> {
  plain = "{sentence} ".replace(",", "").replace(". ", " ")
  words = plain.words().list()
  var found = List<(F64, Text)>()
  for at in 1..words.size {
    if words[at] is "A" | "W" {
      found.push((words[at - 1].to_float() else continue, words[at]))
    }
  }

  found
}

test "however narrowly a part is ruled out, what it needs reads as more than what's left" {
  set_time_limit(120s)
  tab = open_design(each(near_misses()))
  reasons = tab.texts(css(".verdict .alert"))
  expect not reasons.is_empty()
  for reason in reasons {
    [needed, left] = power_figures(reason) else panic("there aren't two figures in: {reason}")
    expect needed.0 > left.0 and needed.1 == left.1
  }
}
