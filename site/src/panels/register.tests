import test_tabs { css }
import ../helpers { click_each, open_and_click, open_design, open_small_morning, verdict_figure }
import ../rules/choices { Choices, Field, Pace, Shed }
import ../rules/equipment { Timer }
import ../rules/morning { Morning }
import ../rules/plan { Plan }

with test_tabs

test "the register has each camper's own figures, in the order that they showered" {
  tab = open_small_morning()
  tab.click("Heater: 7.2 kW instant")
  tab.click("Each camper's morning")
  expect tab.texts(css("#register td:nth-child(1)")) == ["Alun", "Bethan", "Dai", "Carys", "Elin"]
  expect tab.texts(css("#register td:nth-child(2)")) == ["7:21", "7:33", "7:44", "7:52", "8:02"]
  expect tab.texts(css("#register tr:last-child td"))
    == ["Elin", "8:02", "10 min", "32 °C", "2.45 bar", "lukewarm"]
}

test "those who never get in are listed too, with no figures for a shower" {
  tab = open_design(Choices { shed: Shed { cubicles: 1 }, field: Field { party: 6 } })
  tab.click("Each camper's morning")
  tab.click("Shower at")
  tab.type("Time of day", "180")
  waiting = tab.texts(css("#register td:nth-child(6)"))
    .count(said => said.starts_with("still waiting at ten"))
  expect tab.texts(css("#camper-tally strong")) == ["30", "{30 - waiting}", "{waiting}"]
  expect tab.texts(css("#register td:nth-child(4)")).last() == "–"
}

test "a wait that's still going on at ten is given as a least, and no other is" {
  tab = open_and_click(["Cubicles: 1", "Each camper's morning", "Download"])
  expect verdict_figure(tab, "Longest wait") == "at least 94 min"
  expect tab.has_text(css("#morning-summary"), "the longest wait is at least 94 min.")
  expect tab.downloads()[0].text().contains("the longest wait is at least 94 min.")

  names = tab.texts(css("#register td:nth-child(1)"))
  var unfinished = List<Text>()
  for at, wait in tab.texts(css("#register td:nth-child(3)")) {
    if wait.contains("at least") { unfinished.push("{names[at]} {wait}") }
  }

  expect unfinished.sorted()
    == ["Jo at least 75 min", "Mali at least 94 min", "Una at least 85 min"]

  click_each(tab, ["The field", "People on each pitch: 3"])
  expect verdict_figure(tab, "Longest wait") == "57 min"
  expect not tab.has_text(css(".results"), "at least 57")
}

// The morning is run on past ten here, to see whose wait was really over. One or two cubicles are
// what leave a queue then, and the sink's queue mustn't be taken for one.
test "wherever a wait is given as a plain figure, it would have been no longer after ten" {
  shed = Shed { cubicles: each(1, 2), timer: each(Timer.untimed, Timer.three) }
  field = Field { party: each(3, 4, 5, 6), pace: each(Pace.all) }
  var morning = Morning(Plan(shed, field))
  while not morning.is_over() { morning.advance() }
  at_ten = copy morning.campers
  while morning.headcount().still_waiting() > 0 { morning.advance() }
  cut_off = at_ten.filter(camper => morning.campers[camper.id].waited > camper.waited)

  tab = open_design(Choices { shed, field })
  click_each(tab, ["Each camper's morning", "Download"])
  names = tab.texts(css("#register td:nth-child(1)"))
  waits = tab.texts(css("#register td:nth-child(3)"))
  for camper in at_ten {
    hedge = if cut_off.has(camper) { "at least " } else { "" }
    row = names.find(camper.name()) else panic("they have no row")
    expect waits[row] == "{hedge}{camper.waited.ceil_div(6)} min"
  }

  most = at_ten.map(camper => camper.waited.ceil_div(6)).max() else 0
  longest = "{if cut_off.is_empty() { "" } else { "at least " }}{most} min"
  expect verdict_figure(tab, "Longest wait") == longest
  expect tab.has_text(css("#morning-summary"), "wait is {longest}.")
  expect tab.downloads()[0].text().contains("wait is {longest}.")
}

test "waits sort by their length, whether they're over or not" {
  tab = open_design(Choices { shed: Shed { cubicles: 1 } })
  click_each(tab, ["Each camper's morning", "Queued"])
  lengths = tab.texts(css("#register td:nth-child(3)"))
    .filter_map(wait => wait.replace("at least ", "").cut(' ').0.to_int())
  expect lengths.size == 20 and lengths == lengths.sorted()
}
