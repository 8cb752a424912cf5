import test_tabs { css, open_tab, wait }
import ./helpers { click_each, link_to, open_and_click, open_design, open_small_morning }
import ./rules/choices { Choices }

with test_tabs

// The 6 kW immersion and the 300 L tank would help too, but less.
test "each part of the shed offers its best change, and the best three of those are shown" {
  tab = open_tab("/")
  wait(1s)
  expect tab.texts(css(".tip strong"))
    == ["Fit eco heads", "Switch to the LPG boiler", "Use a 500 L hot tank"]
  expect tab.texts(css(".tip small"))
    == ["10 good showers, £30 more", "9 good showers, £1,540 more", "8 good showers, £860 more"]
}

test "a shed that pleases everyone is offered savings, largest first" {
  tab = open_small_morning()
  wait(1s)
  expect tab.is_visible("Could it be cheaper?")
  expect tab.texts(css(".tip strong")) == ["Use a 120 L hot tank", "Fit standard heads"]
  expect tab.texts(css(".tip small")) == ["5 good showers, £160 less", "5 good showers, £15 less"]
}

test "tips for an earlier shed can't be taken" {
  tab = open_small_morning()
  wait(1s)
  tab.click("Cubicles: 2")
  expect tab.is_disabled("Use a 120 L hot tank")
  wait(1s)
  expect tab.is_enabled("Build 1 cubicle")
}

// Both heaters are ruled out, so the two sheds are built alike. But without the pump, 40 amps would
// carry the immersion.
test "the tips are tried again when one heater that's ruled out gives way to another" {
  field = Field { cable: :amps_40, hookups: 0 }
  tab = open_design(Choices { shed: Shed { heater: :instant_11, cold_tank: :small }, field })
  tab.visit(link_to(Choices { shed: Shed { heater: :immersion_9, cold_tank: :small }, field }))
  wait(1s)
  expect tab.is_enabled("Do without a cold tank")

  tab.click("Undo")
  expect tab.is_disabled("Do without a cold tank")
  wait(1s)
  expect not tab.is_visible("Do without a cold tank")
}

// A 6 litre pipe is just where a cold tank would help most.
test "with her cold tank ruled out, there are tips for the rest, and taking one doesn't forget it" {
  tab = open_design(Choices {
    shed: Shed { heater: :gas_instant, cold_tank: :medium },
    field: Field { cable: :amps_32, pipe_flow: 6 },
  })

  wait(1s)
  expect not tab.has_text(css(".tips"), "cold tank")
  promised = tab.texts(css(".tip small"))[0].cut(' ').0
  tab.click(css(".tip:first-child"))
  expect tab.texts(css(".verdict h2"))[0].starts_with("{promised} of 20")

  click_each(tab, ["The field", "Power cable: 40 A", "The shed"])
  expect tab.is_checked("Cold tank: 250 L")
}

test "where it's only the timers that let campers down, the one tip is to do without" {
  tab = open_and_click(["Timers: 3 min", "The field", "People on each pitch: 1"])
  wait(1s)
  expect tab.texts(css(".verdict h2")) == ["3 of 5 campers get a good shower"]
  expect tab.texts(css(".tip strong")) == ["Do without timers"]
  expect tab.texts(css(".tip small")) == ["5 good showers, £190 less"]
}
