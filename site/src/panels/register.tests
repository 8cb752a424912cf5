import test_tabs { css, open_tab }
import ../helpers { open_small_morning }

with test_tabs

test "the register has each camper's own figures, in the order that they showered" {
  tab = open_small_morning()
  tab.click("Heater: 7.2 kW instant")
  tab.click("Each camper's morning")
  expect tab.texts(css("#register td:nth-child(1)")) == ["Alun", "Bethan", "Dai", "Carys", "Elin"]
  expect tab.texts(css("#register td:nth-child(2)")) == ["7:21", "7:33", "7:44", "7:52", "8:02"]
  expect tab.texts(css("#register tr:last-child td"))
    == ["Elin", "8:02", "10 min", "32 °C", "2.45 bar", "lukewarm"]
}

test "those who never get in are listed too, with no figures for a shower" {
  tab = open_tab(`/?design={"shed":{"cubicles":1},"field":{"party":6}}`)
  tab.click("Each camper's morning")
  tab.click("Shower at")
  tab.type("Time of day", "180")
  waiting = tab.texts(css("#register td:nth-child(6)"))
    .count(said => said.starts_with("still waiting at ten"))
  expect tab.texts(css("#camper-tally strong")) == ["30", "{30 - waiting}", "{waiting}"]
  expect tab.texts(css("#register td:nth-child(4)")).last() == "–"
}
