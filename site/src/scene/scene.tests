import test_tabs { css, open_tab }
import ../helpers {
  click_each, clock, open_and_click, open_design, open_small_morning, open_weak_morning,
}
import ../rules/choices { Choices, Field, Shed }

with test_tabs

test "the plant room shows the heater and the tanks that were picked" {
  tab = open_and_click(["Play the morning", "Pause"])
  expect tab.texts(css(".hot-tank text")) == ["60 °C", "210 L"]
  expect tab.count(css(".heater-immersion_3")) == 1 and tab.count(css(".cold-tank")) == 0
  expect tab.texts(css(".load")) == ["63 A cable, carrying 43.7 A with everything on"]

  tab.click("Heater: LPG instant")
  tab.click("Cold tank: 250 L")
  expect tab.count(css(".heater-gas_instant")) == 1 and tab.count(css(".hot-tank")) == 0
  expect tab.texts(css(".cold-tank text")) == ["250 L"]
  expect tab.texts(css(".load")) == ["63 A cable, carrying 33.0 A with everything on"]
}

test "a heater that's ruled out isn't drawn, and nor is its tank" {
  tab = open_tab("/")
  expect tab.count(css(".no-heater")) == 0 and tab.count(css(".hookup")) == 5
  tab.click("The field")
  tab.click("Each hookup: 16 A")
  tab.click("Pitches with a hookup: 4")
  expect tab.count(css(".no-heater")) == 1 and tab.count(css(".hookup")) == 4
  expect tab.count(css(".scene .heater")) == 0 and tab.count(css(".hot-tank")) == 0
}

// Alun is the first to come, at 7:10, and the water runs once he has undressed.
test "with no heater, the picture opens on the first camper under a cold shower" {
  tab = open_and_click(["Timers: 5 min", "The field", "Each hookup: 10 A"])
  expect clock(tab) == "7:11"
  expect tab.count(css(".camper")) == 20 and tab.count(css(".camper.in_tent")) == 19
  expect tab.count(css(".camper.showering")) == 1 and tab.count(css(".shower .spray")) == 1
  expect tab.texts(css(".temperature")) == ["15 °C"]
    and tab.texts(css(".bubble text")) == ["Ych a fi!"]
  expect tab.texts(css(".timer text")) == ["5", "5"]

  // One 8 litre head on a 14 litre pipe leaves 3 × (1 − 16/49) bar.
  expect tab.texts(css(".pressure")) == ["2.02 bar"]
}

test "there's a sink for each bowl" {
  tab = open_tab("/")
  tab.click("Washing-up sink: Two, hot")
  expect tab.count(css(".sink")) == 2
  tab.click("Washing-up sink: None")
  expect tab.count(css(".sink")) == 0
}

// With a cubicle each, Bethan washes up from 8:03:30, and Dai from 8:05.
test "both bowls run when two come to wash up" {
  tab = open_small_morning()
  click_each(tab, ["Cubicles: 4", "Washing-up sink: Two, hot"])
  tab.type("Time of day", "66")
  expect tab.count(css(".sink .spray")) == 2 and tab.count(css(".camper.queueing_for_sink")) == 0

  tab.click("Washing-up sink: Hot tap")
  expect tab.count(css(".sink .spray")) == 1 and tab.count(css(".camper.queueing_for_sink")) == 1
}

test "two who shower at once stand in a cubicle each, and both feel the pressure fall" {
  tab = open_weak_morning()
  tab.type("Time of day", "39")
  expect tab.count(css(`.camper.showering[style*="translate(603px"]`)) == 1
  expect tab.count(css(`.camper.showering[style*="translate(691px"]`)) == 1
  expect tab.texts(css(".bubble text")) == ["A dribble!", "A dribble!"]
}

test "after one shower, the tank's label is for its top, which is still hot" {
  tab = open_small_morning()
  tab.type("Time of day", "26")
  expect tab.texts(css(".hot-tank text")) == ["60 °C", "210 L"]
}

// At 8:05 Bethan is washing up, and Elin is under the shower.
test "a cold tap runs cold while a shower runs hot" {
  tab = open_small_morning()
  tab.click("Washing-up sink: Cold tap")
  tab.type("Time of day", "65")
  expect tab.attribute(css(".shower .spray"), "stroke") == "rgb(244 146 72)"
  expect tab.attribute(css(".sink .spray"), "stroke") == "rgb(70 148 220)"
}

test "the room heater is drawn if it's fitted, and glows until ten at Easter and in October" {
  tab = open_tab("/")
  expect tab.count(css(".room-heater")) == 0
  click_each(tab, ["Room heater: 2 kW", "Cubicles: 4"])
  expect tab.texts(css(".room-heater text")) == ["2 kW"]
  for (row, glowing) in [(1, 1), (2, 0), (3, 1)] {
    tab.click("Show this morning, row {row}")
    for minute in [0, 179, 180] {
      tab.type("Time of day", "{minute}")
      expect tab.count(css(".room-heater.is-on")) == (if minute < 180 { glowing } else { 0 })
    }
  }

  tab.click("Heater: 6 kW immersion")
  expect tab.count(css(".room-heater")) == 0
}

test "the room heater is clear of the campers, the showers and the labels, in the busiest shed" {
  set_time_limit(120s)
  shed = Shed {
    cubicles: each(1..=4),
    head: :drench,
    timer: :seven,
    hot_tank: :huge,
    cold_tank: :large,
    sink: :double,
    room_heater: :two_kw,
  }

  tab = open_design(Choices { shed, field: Field { party: 6, pace: :rush, season: :easter } })
  tab.resize(1400, 900)
  heater = tab.bounding_box(css(".room-heater"))
  expect tab.count(css(".bubble")) > 0
  expect not tab.bounding_boxes(css(".camper, .shower, .door")).any(box => box.overlaps(heater))

  // The one label that it touches is its own.
  expect tab.bounding_boxes(css(".scene text")).count(box => box.overlaps(heater)) == 1
}
