import test_tabs { css, open_tab }
import ./helpers { click_each, open_and_click, open_design, verdict_costs }
import ./rules/choices { Choices, Field, Shed }
import ./rules/equipment { Heater }

with test_tabs

test "heaters that the cable can't carry can't be picked" {
  tab = open_tab("/")
  expect tab.texts(css(".cable-meter small")) == ["The 63 A cable has 32.3 A left for a heater."]
  expect tab.texts(css(".cable-bar .heater")) == ["Heater"]
  expect tab.texts(css(".ruled-out span")) == ["9 kW immersion", "10.8 kW instant"]
  expect tab.is_disabled("Heater: 9 kW immersion") and not tab.is_disabled("Heater: 7.2 kW instant")

  tab.click("Cold tank: 100 L")
  expect tab.texts(css(".cable-meter small")) == ["The 63 A cable has 30.4 A left for a heater."]
  expect tab.is_disabled("Heater: 7.2 kW instant")
}

test "each heater's tile gives the amps that it takes" {
  expect open_tab("/").texts(css(".heaters small")) == [
    "13.0 A · £60",
    "26.1 A · £190",
    "39.1 A · ruled out",
    "4.3 A · £1,900",
    "31.3 A · £220",
    "47.0 A · ruled out",
    "0.5 A · £1,600",
    "0.3 A · £1,250",
  ]
}

// Five 10 amp hookups and the lights take all of a 50 amp cable. The page still knows which heater
// she asked for, so as to say why it's gone, and this is what stops it from showing that one.
test "whichever heater is ruled out, nothing on the page is heated, priced or drawn by it" {
  heater = each(Heater.all)
  tab = open_design(Choices {
    shed: Shed { head: :eco, heater },
    field: Field { cable: :amps_50, hookup: :amps_10, party: 1 },
  })

  expect tab.texts(css(".verdict .alert")) == [
    "Every heater is ruled out, since the cable is 0.7 A over without one. It needs fewer or smaller hookups, or a bigger cable.",
  ]
  expect tab.texts(css(".verdict .badge")) == ["cold × 5"]
  expect tab.count(css(".heaters input:checked")) == 0 and tab.count(css(".no-heater")) == 1
  expect tab.texts(css(".load")) == ["50 A cable, carrying 50.7 A with everything on"]
  expect tab.texts(css(".cable-bar .heater")) == [""]
  expect tab.texts(css("#equipment td:nth-child(3)")) == ["£760", "£90", "£190", "£140"]
  expect tab.texts(css("#running-cost td:nth-child(1)")) == ["Water", "Lights and fan"]
  expect tab.has_text(css("#questions"), "The heater that I wanted is ruled out.")
}

test "a heater goes when the hookups grow, and comes back when they shrink" {
  tab = open_and_click(["The field", "Each hookup: 16 A"])
  expect tab.texts(css(".cable-meter small"))
    == ["The 63 A cable is 17.7 A over, even with no heater."]
  tab.click("The shed")
  expect tab.count(css(".heaters .ruled-out")) == 8 and not tab.is_checked("Heater: 3 kW immersion")
  expect tab.texts(css(".ruled-out span"))[8..] == ["100 L", "250 L", "500 L", "1 kW", "2 kW"]
  expect tab.is_visible("Its pump would overload the cable") and tab.is_checked("Cold tank: None")

  tab.click("The field")
  tab.click("Pitches with a hookup: 3")
  tab.click("The shed")
  expect tab.is_checked("Heater: 3 kW immersion")
}

test "an instant heater has no hot tank to choose" {
  tab = open_tab("/")
  expect not tab.is_disabled("Hot tank: 300 L")
  tab.click("Heater: LPG instant")
  expect tab.is_disabled("Hot tank: 300 L")
}

test "the pipe's flow is explained with a bucket" {
  tab = open_tab("/")
  tab.click("The field")
  tab.type("Water pipe", "20")
  expect tab.texts(css("output")) == ["20 L/min"]
  expect tab.has_text(css("#bucket-test"), "in 30 seconds")
}

test "the page fits a phone, and the drawing stays in view while she chooses" {
  tab = open_tab("/")
  tab.resize(360, 740)
  tab.click("Heater: LPG boiler")
  tab.click("Washing-up sink: Cold tap")
  expect tab.bounding_box(css(".picture")).y == 0.0
  expect tab.texts(css(".gist")) == tab.texts(css(".verdict h2"))

  click_each(tab, ["The field", "Each camper's morning"])
  expect not tab.overflows_horizontally(css("html"))
  cost = tab.bounding_box(css("#running-cost table"))
  expect cost.x + cost.width <= 345.0
}

test "a section that's open stays open over a reload, and the page stays still" {
  tab = open_tab("/")
  tab.resize(1280, 720)
  expect not tab.is_visible("A good shower")
  click_each(tab, ["How it's worked out", "Washing-up sink: None"])
  tab.reload()
  expect tab.is_visible("A good shower")
  tab.click("Slow")
}

test "she's told what the running cost overstates and leaves out" {
  tab = open_tab("/")
  tab.click("How it's worked out")
  expect tab.has_text(css(".assumptions"), "may bill more heat than a small heater could make")
  expect tab.has_text(css(".assumptions"), "an LPG heater's own electricity are left out")
  expect tab.has_text(css(".assumptions"), "aren't listed cost nothing, and prices never rise")
}

test "clicking about at random breaks nothing" {
  set_time_limit(120s)
  tab = open_tab("/")
  tab.set_frame_rate(4)
  tab.run_random_steps(120)
}

// Five 6 amp hookups leave 460 W of a 32 amp cable. The lights take 150, the pump would take 450,
// and the heater takes 80.
test "a pump that overloads the cable goes with its tank, and both come back with the power" {
  tab = open_and_click([
    "Heater: LPG instant",
    "Cold tank: 250 L",
    "The field",
    "Power cable: 32 A",
  ])
  expect tab.texts(css(".load")) == ["32 A cable, carrying 31.0 A with everything on"]
  expect tab.texts(css(".verdict h2")) == ["9 of 20 campers get a good shower"]
  expect verdict_costs(tab) == ["£2,520", "£10.56 a day"]
  expect tab.count(css(".cold-tank, .lane-cold_tank")) == 0
  expect tab.count(css(".heater-gas_instant")) == 1
  for words in ["Booster pump", "Pump", "roof bear"] {
    expect not tab.has_text(css(".sheet"), words)
  }

  tab.reload()
  click_each(tab, ["The field", "Power cable: 40 A", "The shed"])
  expect tab.is_checked("Cold tank: 250 L") and tab.is_checked("Heater: LPG instant")
  expect verdict_costs(tab) == ["£2,970", "£11.27 a day"]
  expect tab.count(css(".cold-tank")) == 1 and tab.count(css("dl .lane-cold_tank")) == 1
  for words in ["Booster pump", "Pump", "roof bear"] { expect tab.has_text(css(".sheet"), words) }
}
