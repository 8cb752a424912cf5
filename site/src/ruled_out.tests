// A part that's ruled out goes from the whole page. The room heater has room_heater.tests.
import test_tabs { css }
import ./helpers { click_each, open_and_click, open_design, verdict_costs }
import ./rules/choices { Choices, Field, Shed }
import ./rules/equipment { Heater }

with test_tabs

// Five 10 amp hookups and the lights take all of a 50 amp cable. The page still knows which heater
// she asked for, so as to say why it's gone, and this is what stops it from showing that one.
test "whichever heater is ruled out, nothing on the page is heated, priced or drawn by it" {
  heater = each(Heater.all)
  tab = open_design(Choices {
    shed: Shed { head: :eco, heater },
    field: Field { cable: :amps_50, hookup: :amps_10, party: 1 },
  })

  expect tab.texts(css(".verdict .alert")) == [
    "Every heater is ruled out, since the cable is 0.7 A over without one. It needs fewer or smaller hookups, or a bigger cable.",
  ]
  expect tab.texts(css(".verdict .badge")) == ["cold × 5"]
  expect tab.count(css(".heaters input:checked")) == 0 and tab.count(css(".no-heater")) == 1
  expect tab.texts(css(".load")) == ["50 A cable, carrying 50.7 A with everything on"]
  expect tab.texts(css(".cable-bar .heater")) == [""]
  expect tab.texts(css("#equipment td:nth-child(3)")) == ["£760", "£90", "£190", "£140"]
  expect tab.texts(css("#running-cost td:nth-child(1)")) == ["Water", "Lights and fan"]
  expect tab.has_text(css("#questions"), "The heater that I wanted is ruled out.")
}

// Five 6 amp hookups leave 460 W of a 32 amp cable. The lights take 150, the pump would take 450,
// and the heater takes 80.
test "a pump that overloads the cable goes with its tank, and both come back with the power" {
  tab = open_and_click([
    "Heater: LPG instant",
    "Cold tank: 250 L",
    "The field",
    "Power cable: 32 A",
  ])
  expect tab.texts(css(".load")) == ["32 A cable, carrying 31.0 A with everything on"]
  expect tab.texts(css(".verdict h2")) == ["9 of 20 campers get a good shower"]
  expect verdict_costs(tab) == ["£2,520", "£10.56 a day"]
  expect tab.count(css(".cold-tank, .lane-cold_tank")) == 0
  expect tab.count(css(".heater-gas_instant")) == 1
  for words in ["Booster pump", "Pump", "roof bear"] {
    expect not tab.has_text(css(".sheet"), words)
  }

  tab.reload()
  click_each(tab, ["The field", "Power cable: 40 A", "The shed"])
  expect tab.is_checked("Cold tank: 250 L") and tab.is_checked("Heater: LPG instant")
  expect verdict_costs(tab) == ["£2,970", "£11.27 a day"]
  expect tab.count(css(".cold-tank")) == 1 and tab.count(css("dl .lane-cold_tank")) == 1
  for words in ["Booster pump", "Pump", "roof bear"] { expect tab.has_text(css(".sheet"), words) }
}
