// A part that's ruled out goes from the whole page. The room heater has room_heater.tests.
import test_tabs { css }
import ./helpers { click_each, open_and_click, open_design, verdict_costs }
import ./rules/choices { Choices, Field, Shed }
import ./rules/equipment { Heater }

with test_tabs

// Five 10 amp hookups and the lights take all of a 50 amp cable. The page still knows which heater
// she asked for, so as to say why it's gone, and this is what stops it from showing that one.
test "whichever heater is ruled out, nothing on the page is heated, priced or drawn by it" {
  heater = each(Heater.all)
  tab = open_design(Choices {
    shed: Shed { head: :eco, heater },
    field: Field { cable: :amps_50, hookup: :amps_10, party: 1 },
  })

  expect tab.texts(css(".verdict .alert")) == [
    "Every heater is ruled out, since the cable is 0.7 A over without one. It needs fewer or smaller hookups, or a bigger cable.",
  ]
  expect tab.texts(css(".verdict .badge")) == ["cold × 5"]
  expect tab.count(css(".heaters input:checked")) == 0 and tab.count(css(".no-heater")) == 1
  expect tab.texts(css(".load")) == ["50 A cable, carrying 50.7 A with everything on"]
  expect tab.texts(css(".cable-bar .heater")) == [""]
  expect tab.texts(css("#equipment td:nth-child(3)")) == ["£760", "£90", "£190", "£140"]
  expect tab.texts(css("#running-cost td:nth-child(1)")) == ["Water", "Lights and fan"]
  expect tab.has_text(css("#questions"), "The heater that I wanted is ruled out.")
}

// Five 6 amp hookups leave 460 W of a 32 amp cable. The lights take 150, the pump would take 450,
// and the heater takes 80.
test "a pump that overloads the cable goes with its tank, and both come back with the power" {
  tab = open_and_click([
    "Heater: LPG instant",
    "Cold tank: 250 L",
    "The field",
    "Power cable: 32 A",
  ])
  expect tab.texts(css(".load")) == ["32 A cable, carrying 31.0 A with everything on"]
  expect tab.texts(css(".verdict h2")) == ["9 of 20 campers get a good shower"]
  expect verdict_costs(tab) == ["£2,520", "£10.56 a day"]
  expect tab.count(css(".cold-tank, .lane-cold_tank")) == 0
  expect tab.count(css(".heater-gas_instant")) == 1
  for words in ["Booster pump", "Pump", "roof bear"] {
    expect not tab.has_text(css(".sheet"), words)
  }

  tab.reload()
  click_each(tab, ["The field", "Power cable: 40 A", "The shed"])
  expect tab.is_checked("Cold tank: 250 L") and tab.is_checked("Heater: LPG instant")
  expect verdict_costs(tab) == ["£2,970", "£11.27 a day"]
  expect tab.count(css(".cold-tank")) == 1 and tab.count(css("dl .lane-cold_tank")) == 1
  for words in ["Booster pump", "Pump", "roof bear"] { expect tab.has_text(css(".sheet"), words) }
}

test "the verdict and the sheet each give what's wrong in their own order" {
  tab = open_and_click([
    "Cold tank: 250 L",
    "Washing-up sink: Two, hot",
    "Room heater: 1 kW",
    "The field",
    "Each hookup: 16 A",
  ])
  expect tab.texts(css(".verdict .alert")) == [
    "The 250 L cold tank is ruled out, since the cable is 17.7 A over without its pump.",
    "Every heater is ruled out, since the cable is 17.7 A over without one. It needs fewer or smaller hookups, or a bigger cable.",
    "The 1 kW room heater is ruled out, since the cable is 17.7 A over without it.",
  ]
  expect tab.texts(css("#faults li")) == [
    "The 63 A cable is overloaded by 17.7 A, with just the hookups and lights.",
    "The 3 kW immersion that I chose is ruled out, since the cable can't carry it.",
    "The 250 L cold tank that I chose is ruled out, since the cable can't carry its pump.",
    "The 1 kW room heater that I chose is ruled out, since the cable can't carry it as well.",
    "With no heater, each hot tap runs cold.",
  ]
  expect tab.texts(css(".sheet .total strong")) == ["£1,340", "£3.26"]
}

// The hookups, the lights, the pump and the room heater take 9,500 W.
test "a pump can cost her the heater, and the room heater then has the power that's left" {
  tab = open_and_click(["Heater: 7.2 kW instant", "Cold tank: 100 L", "Room heater: 2 kW"])
  expect tab.texts(css(".verdict .alert")) == [
    "The 7.2 kW instant is ruled out. It needs 31.3 A, and the cable has 30.4 A left. The showers run cold until you pick another heater or free some power.",
  ]
  expect tab.is_checked("Room heater: 2 kW") and tab.count(css(".room-heater")) == 1
  expect tab.texts(css(".load")) == ["63 A cable, carrying 41.3 A with everything on"]
  expect tab.texts(css("#questions li"))[1..3] == [
    "The heater that I wanted is ruled out. What would a bigger cable cost?",
    "Will an electrician pass 8.7 A of heating over this length of cable?",
  ]
  expect tab.texts(css(".sheet .total strong")) == ["£1,600", "£3.97"]
}
