import test_tabs { css }
import ../helpers { click_each, open_design, open_small_morning, open_weak_morning, verdict_figure }
import ../rules/choices { Choices, Field, Shed }

with test_tabs

// Elin waits 9 minutes 10. The kit is 380 + 45 + 60 + 590 + 120 + 140. The day's 270 litres cost
// 57p, their 7.85 kWh cost 212p, the tank leaks 41p and the lights take 24p.
test "the figures for a morning that goes well" {
  tab = open_small_morning()
  expect tab.texts(css(".verdict h2")) == ["All 5 campers get a good shower"]
  expect tab.texts(css(".verdict dd")) == ["Never", "10 min", "2.45 bar", "£1,335", "£3.34 a day"]
  expect tab.count(css(".verdict .badge")) == 0 and tab.count(css(".is-bad")) == 0
}

test "three minutes stops all five, and is less than half of what Bethan and Elin want" {
  tab = open_small_morning()
  tab.click("Timers: 3 min")
  expect tab.texts(css(".verdict h2")) == ["3 of 5 campers get a good shower"]
  expect tab.texts(css(".verdict .badge")) == ["rushed × 2", "stopped by the timer × 5"]
}

test "a heater that's too small is lukewarm from the first shower" {
  tab = open_small_morning()
  tab.click("Heater: 7.2 kW instant")
  expect tab.texts(css(".verdict h2")) == ["None of the 5 campers gets a good shower"]
  expect tab.texts(css(".verdict .badge")) == ["lukewarm × 5"]
  expect tab.texts(css(".is-bad")) == ["7:21, Alun"]
}

test "the two who share the pipe get weak showers, and the weakest is the one that's shown" {
  tab = open_weak_morning()
  expect tab.texts(css(".verdict .badge")) == ["weak × 2"]
  expect tab.texts(css(".is-bad")) == ["0.30 bar"]
}

test "Easter's colder mains turn lukewarm showers cold, at the same times" {
  tab = open_small_morning()
  click_each(tab, ["Heater: 7.2 kW instant", "The field", "Season: Easter"])
  expect tab.texts(css(".verdict .badge")) == ["cold × 5"]
  expect tab.texts(css(".is-bad")) == ["7:21, Alun"] and tab.texts(css(".temperature")) == ["25 °C"]
}

// One goes in every seven minutes from 7:20, so by ten 22 have left and 23 have had their 18
// litres. The 24th is Yasmin, who has been queueing since 7:51.
test "the verdict and the cost take in the whole morning, right up to ten" {
  tab = open_design(Choices {
    shed: Shed { cubicles: 1, head: :eco, timer: :three, sink: :no_sink },
    field: Field { party: 6, pace: :rush },
  })

  expect tab.texts(css(".complaint-unserved")) == ["still waiting at ten × 8"]
  expect verdict_figure(tab, "Longest wait") == "at least 129 min"
  expect tab.texts(css("#running-cost td:nth-child(2)"))[0] == "{23 * 18 * 3 / 2} L"
}

test "a long wait is marked as bad, even if everyone is served in the end" {
  tab = open_small_morning()
  click_each(tab, ["Hot tank: 500 L", "The field", "People on each pitch: 2"])
  expect tab.count(css(".complaint-long_wait")) == 1 and tab.count(css(".complaint-unserved")) == 0
  expect tab.texts(css(".is-bad")) == [verdict_figure(tab, "Longest wait")]
}
