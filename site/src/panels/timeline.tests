import test_tabs { css, open_tab, wait }
import ../helpers { clock, open_small_morning, open_weak_morning }

with test_tabs

test "the queue's chart rises as each camper comes, and falls as they go in" {
  tab = open_small_morning()
  expect tab.attribute(css("svg.lane-queue .fine"), "d")
    == "M0 0H222V1H255V2H261V1H309V0H314V1H369V0H1081V0z"
}

// One 6 litre head on a 14 litre pipe leaves 3 × (1 − 9/49) bar.
test "picking a time gives that moment's readings, and the picture agrees" {
  tab = open_small_morning()
  tab.type("Time of day", "43")
  expect tab.texts(css(".timeline dd")) == ["2 people", "3.00 bar", "off"]
  expect tab.count(css(".camper.queueing")) == 2 and tab.count(css(".spray")) == 0

  tab.type("Time of day", "45")
  expect tab.texts(css(".timeline dd")) == ["1 person", "2.45 bar", "40 °C"]
  expect clock(tab) == "7:45" and tab.count(css(".spray")) == 1
}

// 7.2 kW can only lift 6 litres a minute from 15 degrees to 32.2.
test "lukewarm showers are drawn as trouble, and the first is marked" {
  tab = open_small_morning()
  expect tab.count(css(".marker")) == 0
  expect tab.attribute(css("svg.lane-shower .trouble"), "d") == "M0 0H1081V0z"

  tab.click("Heater: 7.2 kW instant")
  expect tab.texts(css(".marker")) == ["First lukewarm, 7:21"]
  expect tab.attribute(css("svg.lane-shower .fine"), "d") == "M0 0H1081V0z"
  expect tab.attribute(css("svg.lane-shower .trouble"), "d")
    == "M0 0H126V322H156V0H201V322H243V0H267V322H291V0H315V322H351V0H375V322H423V0H1081V0z"
}

test "picking a time stops the clock, which then plays on from there" {
  tab = open_tab("/")
  tab.click("Play the morning")
  wait(1s)
  tab.type("Time of day", "120")
  wait(1s)
  expect clock(tab) == "9:00"
  tab.click("Play on")
  wait(1200ms)
  expect clock(tab) == "9:03"
}

test "the pressure is drawn as trouble just while it's weak, and the page opens on that" {
  tab = open_weak_morning()
  expect tab.attribute(css("svg.lane-pressure .trouble"), "d") == "M0 0H228V30H243V0H1081V0z"
  expect clock(tab) == "7:38"
}

// Alun washes up from 7:49, while Dai is dressing.
test "the showers read as off while only a hot tap is running" {
  tab = open_small_morning()
  tab.click("Washing-up sink: Hot tap")
  tab.type("Time of day", "50")
  expect tab.texts(css(".timeline dd")) == ["1 person", "2.45 bar", "off"]
}

test "in print, the first lukewarm shower's label is clear of the drawing" {
  tab = open_tab("/")
  tab.resize(each(400, 720, 1050), 1000)
  tab.set_printing(true)
  picture = tab.bounding_box(css(".picture"))
  expect tab.bounding_box(css(".marker span")).y >= picture.y + picture.height
}
