import json
import test_tabs { css, open_tab, wait }
import ../helpers { open_and_click, open_design }
import ../rules/choices { Choices, Field, Shed, cubicle_counts }
import ../rules/equipment { ColdTank, Head, Heater, HotTank, RoomHeater, Sink, Timer }
import ../rules/outcome { try_out }
import ../rules/plan { Plan }
import ../rules/shopping { total_price }

with test_tabs

test "the first tip does what it says" {
  tab = open_tab("/")
  wait(1s)
  promised = tab.texts(css(".tip small"))[0].cut(' ').0
  expect tab.count(css(".tip")) == 3 and tab.is_visible("What would help most?")

  tab.click(css(".tip:first-child"))
  expect tab.texts(css(".verdict h2")) == ["{promised} of 20 campers get a good shower"]
}

// The tips leave the sink alone. Here its tap takes the pressure from two of the showers.
test "with no tips, she isn't told that a change of sink couldn't help" {
  tab = open_design(Choices {
    shed: Shed { cubicles: 4, head: :eco, timer: :five, heater: :gas_instant },
    field: Field { pipe_flow: 9, party: 1, season: :easter, pace: :lazy },
  })

  wait(1s)
  expect tab.texts(css(".verdict h2")) == ["3 of 5 campers get a good shower"]
  expect tab.texts(css(".tips"))
    == ["Leaving the sink aside, no one change gives more good showers."]

  tab.click("Washing-up sink: None")
  expect tab.texts(css(".verdict h2")) == ["All 5 campers get a good shower"]
}

// Every shed that differs in one part, with that part's name. A new part stops this from compiling.
fn neighbours(shed: Shed) -> List<(Str, Shed)> {
  Shed {
    cubicles: _,
    head: _,
    timer: _,
    heater: _,
    hot_tank: _,
    cold_tank: _,
    sink: _,
    room_heater: _,
  } = shed

  cubicle_counts.map(cubicles => ("cubicles", Shed { ..shed, cubicles }))
    + Head.all.map(head => ("heads", Shed { ..shed, head }))
    + Timer.all.map(timer => ("timers", Shed { ..shed, timer }))
    + Heater.all.map(heater => ("heater", Shed { ..shed, heater }))
    + HotTank.all.map(hot_tank => ("hot tank", Shed { ..shed, hot_tank }))
    + ColdTank.all.map(cold_tank => ("cold tank", Shed { ..shed, cold_tank }))
    + Sink.all.map(sink => ("sink", Shed { ..shed, sink }))
    + RoomHeater.all.map(room_heater => ("room heater", Shed { ..shed, room_heater }))
}

test "once she has taken every tip, the page names any part that could still do better" {
  set_time_limit(120s)
  tab = open_and_click(["Washing-up sink: {each(Sink.all).label}", "The field"])
  tab.type("Water pipe", each("6", "20"))
  tab.click("People on each pitch: {each(1, 3)}")
  wait(1s)
  while tab.count(css(".tip")) > 0 {
    tab.click(css(".tip:first-child"))
    wait(1s)
  }

  saved = tab.stored(:local, "shower-block") else panic("nothing was saved")
  Choices { shed, field, .. } = json.decode<Choices>(saved)
  hers = try_out(Plan(shed, field))
  for (part, other) in neighbours(shed) {
    verdict = try_out(Plan(other, field))
    is_cheaper = total_price(Plan(other, field)) < total_price(Plan(shed, field))
    if verdict.happy > hers.happy or (verdict.is_perfect() and is_cheaper) {
      expect tab.has_text(css(".tips"), "the {part} aside")
    }
  }
}
