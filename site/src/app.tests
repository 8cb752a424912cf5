import test_tabs { css, open_tab, wait }
import ./helpers { click_each, verdict_costs, verdict_figure }

with test_tabs

test "the example in README.md, from opening the page to the plumber's sheet" {
  tab = open_tab("/")
  expect tab.texts(css(".verdict h2")) == ["6 of 20 campers get a good shower"]
  expect verdict_figure(tab, "First lukewarm").starts_with("7:59")
  expect verdict_costs(tab) == ["£1,920", "£9.95 a day"]

  wait(1s)
  tab.click("Fit eco heads")
  expect tab.texts(css(".verdict h2")) == ["10 of 20 campers get a good shower"]
  expect verdict_costs(tab) == ["£1,950", "£9.47 a day"]

  tab.click("Find the cheapest that works")
  wait(1s)
  expect tab.texts(css(".verdict h2")) == ["All 20 campers get a good shower"]

  tab.click("Download")
  expect tab.downloads()[0].text().contains("""
    EQUIPMENT (guide prices, without fitting)
    4 × Shower cubicle (Tray, panels, door and waste): £1,520
    4 × Eco shower head (6 litres a minute): £180
    1 × LPG instant (20 kW, with flue and bottles; takes 80 W): £1,250
    1 × Mixing valve (Thermostatic, set to 40 °C): £120
    1 × Washing-up sink (Hot tap, 6 litres a minute): £190
    1 × Lights and fan (Splash-proof): £140
    Total: £3,400
    """)
}

test "the page fits a phone, and the drawing stays in view while she chooses" {
  tab = open_tab("/")
  tab.resize(360, 740)
  tab.click("Heater: LPG boiler")
  tab.click("Washing-up sink: Cold tap")
  expect tab.bounding_box(css(".picture")).y == 0.0
  expect tab.texts(css(".gist")) == tab.texts(css(".verdict h2"))

  click_each(tab, ["The field", "Each camper's morning"])
  expect not tab.overflows_horizontally(css("html"))
  cost = tab.bounding_box(css("#running-cost table"))
  expect cost.x + cost.width <= 345.0
}

test "clicking about at random breaks nothing" {
  set_time_limit(120s)
  tab = open_tab("/")
  tab.set_frame_rate(4)
  tab.run_random_steps(120)
}
