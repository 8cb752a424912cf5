import test_tabs { css, open_tab }
import ./helpers { click_each }

with test_tabs

test "the page fits a phone, and the drawing stays in view while she chooses" {
  tab = open_tab("/")
  tab.resize(360, 740)
  tab.click("Heater: LPG boiler")
  tab.click("Washing-up sink: Cold tap")
  expect tab.bounding_box(css(".picture")).y == 0.0
  expect tab.texts(css(".gist")) == tab.texts(css(".verdict h2"))

  click_each(tab, ["The field", "Each camper's morning"])
  expect not tab.overflows_horizontally(css("html"))
  cost = tab.bounding_box(css("#running-cost table"))
  expect cost.x + cost.width <= 345.0
}

test "clicking about at random breaks nothing" {
  set_time_limit(120s)
  tab = open_tab("/")
  tab.set_frame_rate(4)
  tab.run_random_steps(120)
}
