import test_tabs { css }
import ../helpers { click_each, open_small_morning }

with test_tabs

test "at 7:43 one camper is served, one is dressing, two are queueing and one is asleep" {
  tab = open_small_morning()
  tab.type("Time of day", "43")
  expect tab.texts(css("#camper-tally strong")) == ["5", "1", "4"]
  expect tab.texts(css("#camper-tally .note"))
    == ["Still waiting: 1 in their tents, 2 in the queue and 1 not yet out of a cubicle."]
  expect tab.texts(css("#water-tally strong")) == ["72 L", "72 L", "0 L"]

  tab.type("Time of day", "25")
  expect tab.texts(css("#camper-tally .note"))
    == ["Still waiting: 4 in their tents, 0 in the queue and 1 not yet out of a cubicle."]
}

// By 7:25 Alun has had 25 ticks of 2 litres, and the pipe has brought half of that.
test "a cold tank makes up what a thin pipe can't, and has refilled by ten" {
  tab = open_small_morning()
  click_each(tab, ["Cold tank: 100 L", "Shower heads: Drench", "The field"])
  tab.type("Water pipe", "6")
  tab.type("Time of day", "25")
  expect tab.texts(css("#water-tally strong")) == ["50 L", "25 L", "25 L"]
  expect tab.texts(css("#water-tally .note")) == ["The cold tank began full, and now holds 75 L."]
  expect tab.texts(css(".cold-tank text")) == ["75 L"]
    and tab.texts(css(".lane-cold_tank dd")) == ["75 L"]

  tab.type("Time of day", "180")
  expect tab.texts(css("#water-tally strong")) == ["360 L", "360 L", "0 L"]
  expect tab.texts(css("#camper-tally strong")) == ["5", "5", "0"]
}
