import test_tabs { css, open_tab }

with test_tabs

test "the plant room shows the heater and the tanks that were picked" {
  tab = open_tab("/")
  tab.click("Play the morning")
  tab.click("Pause")
  expect tab.texts(css(".hot-tank text")) == ["60 °C", "210 L"]
  expect tab.count(css(".heater-immersion_3")) == 1 and tab.count(css(".cold-tank")) == 0
  expect tab.texts(css(".load")) == ["63 A cable, carrying 43.7 A with everything on"]

  tab.click("Heater: LPG instant")
  tab.click("Cold tank: 250 L")
  expect tab.count(css(".heater-gas_instant")) == 1 and tab.count(css(".hot-tank")) == 0
  expect tab.texts(css(".cold-tank text")) == ["250 L"]
  expect tab.texts(css(".load")) == ["63 A cable, carrying 33.0 A with everything on"]
}

test "a heater that's ruled out isn't drawn, and nor is its tank" {
  tab = open_tab("/")
  expect tab.count(css(".no-heater")) == 0 and tab.count(css(".hookup")) == 5
  tab.click("The field")
  tab.click("Each hookup: 16 A")
  tab.click("Pitches with a hookup: 4")
  expect tab.count(css(".no-heater")) == 1 and tab.count(css(".hookup")) == 4
  expect tab.count(css(".scene .heater")) == 0 and tab.count(css(".hot-tank")) == 0
}
