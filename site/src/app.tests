import test_tabs { css, open_tab }

with test_tabs

test "heaters that the cable can't carry can't be picked" {
  tab = open_tab("/")
  expect tab.texts(css(".cable-meter small")) == ["The 63 A cable has 32.3 A left for a heater."]
  expect tab.texts(css(".ruled-out span")) == ["9 kW immersion", "10.8 kW instant"]
  expect tab.is_disabled("Heater: 9 kW immersion") and not tab.is_disabled("Heater: 7.2 kW instant")

  tab.click("Cold tank: 100 L")
  expect tab.texts(css(".cable-meter small")) == ["The 63 A cable has 30.4 A left for a heater."]
  expect tab.is_disabled("Heater: 7.2 kW instant")
}

test "a heater goes when the hookups grow, and comes back when they shrink" {
  tab = open_tab("/")
  tab.click("The field")
  tab.click("Each hookup: 16 A")
  expect tab.texts(css(".cable-meter small"))
    == ["The 63 A cable is 17.7 A over, even with no heater."]
  tab.click("The shed")
  expect tab.count(css(".ruled-out")) == 8 and not tab.is_checked("Heater: 3 kW immersion")

  tab.click("The field")
  tab.click("Pitches with a hookup: 3")
  tab.click("The shed")
  expect tab.is_checked("Heater: 3 kW immersion")
}

test "an instant heater has no hot tank to choose" {
  tab = open_tab("/")
  expect not tab.is_disabled("Hot tank: 300 L")
  tab.click("Heater: LPG instant")
  expect tab.is_disabled("Hot tank: 300 L")
}

test "the pipe's flow is explained with a bucket" {
  tab = open_tab("/")
  tab.click("The field")
  tab.type("Water pipe", "20")
  expect tab.texts(css("output")) == ["20 L/min"]
  expect tab.has_text(css("#bucket-test"), "in 30 seconds")
}
