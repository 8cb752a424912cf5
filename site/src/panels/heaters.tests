import test_tabs { css, open_tab }
import ../helpers { open_and_click }

with test_tabs

test "heaters that the cable can't carry can't be picked" {
  tab = open_tab("/")
  expect tab.texts(css(".cable-meter small")) == ["The 63 A cable has 32.3 A left for a heater."]
  expect tab.texts(css(".cable-bar .heater")) == ["Heater"]
  expect tab.texts(css(".ruled-out span")) == ["9 kW immersion", "10.8 kW instant"]
  expect tab.is_disabled("Heater: 9 kW immersion") and not tab.is_disabled("Heater: 7.2 kW instant")

  tab.click("Cold tank: 100 L")
  expect tab.texts(css(".cable-meter small")) == ["The 63 A cable has 30.4 A left for a heater."]
  expect tab.is_disabled("Heater: 7.2 kW instant")
}

test "each heater's tile gives the amps that it takes" {
  expect open_tab("/").texts(css(".heaters small")) == [
    "13.0 A · £60",
    "26.1 A · £190",
    "39.1 A · ruled out",
    "4.3 A · £1,900",
    "31.3 A · £220",
    "47.0 A · ruled out",
    "0.5 A · £1,600",
    "0.3 A · £1,250",
  ]
}

test "a heater goes when the hookups grow, and comes back when they shrink" {
  tab = open_and_click(["The field", "Each hookup: 16 A"])
  expect tab.texts(css(".cable-meter small"))
    == ["The 63 A cable is 17.7 A over, even with no heater."]
  tab.click("The shed")
  expect tab.count(css(".heaters .ruled-out")) == 8 and not tab.is_checked("Heater: 3 kW immersion")
  expect tab.texts(css(".ruled-out span"))[8..] == ["100 L", "250 L", "500 L", "1 kW", "2 kW"]
  expect tab.is_visible("Its pump would overload the cable") and tab.is_checked("Cold tank: None")

  tab.click("The field")
  tab.click("Pitches with a hookup: 3")
  tab.click("The shed")
  expect tab.is_checked("Heater: 3 kW immersion")
}

test "with one hookup every heater fits, and a screen reader is told each one's amps and price" {
  tab = open_and_click(["The field", "Pitches with a hookup: 1", "The shed"])
  expect tab.count(css(".heaters .ruled-out")) == 0
  description =
    tab.attribute("Heater: 10.8 kW instant", "aria-describedby") else panic("it has none")
  expect tab.texts(css(".tile #{description}")) == ["47.0 A · £280"]
}
