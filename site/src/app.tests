import test_tabs { css, open_tab }

with test_tabs

test "heaters that the cable can't carry can't be picked" {
  tab = open_tab("/")
  expect tab.texts(css(".cable-meter small")) == ["The 63 A cable has 32.3 A left for a heater."]
  expect tab.texts(css(".ruled-out span")) == ["9 kW immersion", "10.8 kW instant"]
  expect tab.is_disabled("Heater: 9 kW immersion") and not tab.is_disabled("Heater: 7.2 kW instant")

  tab.click("Cold tank: 100 L")
  expect tab.texts(css(".cable-meter small")) == ["The 63 A cable has 30.4 A left for a heater."]
  expect tab.is_disabled("Heater: 7.2 kW instant")
}

test "a heater goes when the hookups grow, and comes back when they shrink" {
  tab = open_tab("/")
  tab.click("The field")
  tab.click("Each hookup: 16 A")
  expect tab.texts(css(".cable-meter small"))
    == ["The 63 A cable is 17.7 A over, even with no heater."]
  tab.click("The shed")
  expect tab.count(css(".ruled-out")) == 8 and not tab.is_checked("Heater: 3 kW immersion")

  tab.click("The field")
  tab.click("Pitches with a hookup: 3")
  tab.click("The shed")
  expect tab.is_checked("Heater: 3 kW immersion")
}

test "an instant heater has no hot tank to choose" {
  tab = open_tab("/")
  expect not tab.is_disabled("Hot tank: 300 L")
  tab.click("Heater: LPG instant")
  expect tab.is_disabled("Hot tank: 300 L")
}

test "the pipe's flow is explained with a bucket" {
  tab = open_tab("/")
  tab.click("The field")
  tab.type("Water pipe", "20")
  expect tab.texts(css("output")) == ["20 L/min"]
  expect tab.has_text(css("#bucket-test"), "in 30 seconds")
}

test "the page fits a phone, and the drawing stays in view while she chooses" {
  tab = open_tab("/")
  tab.resize(360, 740)
  tab.click("Heater: LPG boiler")
  tab.click("Washing-up sink: Cold tap")
  expect tab.bounding_box(css(".picture")).y == 0.0
  expect tab.texts(css(".gist")) == tab.texts(css(".verdict h2"))

  for step in ["The field", "Each camper's morning"] { tab.click(step) }
  expect not tab.overflows_horizontally(css("html"))
  cost = tab.bounding_box(css("#running-cost table"))
  expect cost.x + cost.width <= 345.0
}

test "a section that's open stays open over a reload, and the page stays still" {
  tab = open_tab("/")
  tab.resize(1280, 720)
  expect not tab.is_visible("A good shower")
  for step in ["How it's worked out", "Washing-up sink: None"] { tab.click(step) }
  tab.reload()
  expect tab.is_visible("A good shower")
  tab.click("Slow")
}

test "clicking about at random breaks nothing" {
  set_time_limit(120s)
  tab = open_tab("/")
  tab.set_frame_rate(4)
  tab.run_random_steps(120)
}
