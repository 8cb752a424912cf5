import json
import test_tabs { css, open_tab, wait }
import ../helpers { click_each, link_to, open_and_click, open_design, open_small_morning }
import ../rules/choices { Choices, Field, Shed, cubicle_counts }
import ../rules/equipment { ColdTank, Head, Heater, HotTank, RoomHeater, Sink, Timer }
import ../rules/outcome { try_out }
import ../rules/plan { Plan }
import ../rules/shopping { total_price }

with test_tabs

test "the first tip does what it says" {
  tab = open_tab("/")
  wait(1s)
  promised = tab.texts(css(".tip small"))[0].cut(' ').0
  expect tab.count(css(".tip")) == 3 and tab.is_visible("What would help most?")

  tab.click(css(".tip:first-child"))
  expect tab.texts(css(".verdict h2")) == ["{promised} of 20 campers get a good shower"]
}

// The 6 kW immersion and the 300 L tank would help too, but less.
test "each part of the shed offers its best change, and the best three of those are shown" {
  tab = open_tab("/")
  wait(1s)
  expect tab.texts(css(".tip strong"))
    == ["Fit eco heads", "Switch to the LPG boiler", "Use a 500 L hot tank"]
  expect tab.texts(css(".tip small"))
    == ["10 good showers, £30 more", "9 good showers, £1,540 more", "8 good showers, £860 more"]
}

test "a shed that pleases everyone is offered savings, largest first" {
  tab = open_small_morning()
  wait(1s)
  expect tab.is_visible("Could it be cheaper?")
  expect tab.texts(css(".tip strong")) == ["Use a 120 L hot tank", "Fit standard heads"]
  expect tab.texts(css(".tip small")) == ["5 good showers, £160 less", "5 good showers, £15 less"]
}

test "tips for an earlier shed can't be taken" {
  tab = open_small_morning()
  wait(1s)
  tab.click("Cubicles: 2")
  expect tab.is_disabled("Use a 120 L hot tank")
  wait(1s)
  expect tab.is_enabled("Build 1 cubicle")
}

// Both heaters are ruled out, so the two sheds are built alike. But without the pump, 40 amps would
// carry the immersion.
test "the tips are tried again when one heater that's ruled out gives way to another" {
  field = Field { cable: :amps_40, hookups: 0 }
  tab = open_design(Choices { shed: Shed { heater: :instant_11, cold_tank: :small }, field })
  tab.visit(link_to(Choices { shed: Shed { heater: :immersion_9, cold_tank: :small }, field }))
  wait(1s)
  expect tab.is_enabled("Do without a cold tank")

  tab.click("Undo")
  expect tab.is_disabled("Do without a cold tank")
  wait(1s)
  expect not tab.is_visible("Do without a cold tank")
}

test "the search builds a shed that pleases everyone" {
  tab = open_tab("/")
  tab.click("Find the cheapest that works")
  wait(1s)
  expect tab.texts(css(".verdict h2")) == ["All 20 campers get a good shower"]
  expect tab.has_text(css(".toast"), "This is the cheapest shed to buy that pleases everyone")
  wait(1s)
  expect tab.texts(css(".tips"))
    == ["Leaving the sink aside, no one change saves money and still pleases everyone."]
}

test "the search owns up when the best that it finds doesn't please everyone" {
  tab = open_small_morning()
  click_each(tab, ["Timers: 3 min", "Find the cheapest that works"])
  wait(1s)
  expect tab.texts(css(".verdict h2")) == ["3 of 5 campers get a good shower"]
  expect tab.has_text(css(".toast"), "No shed pleases everyone")
}

test "a choice that's made during the search stands" {
  tab = open_tab("/")
  tab.click("Find the cheapest that works")
  expect tab.is_disabled("Trying sheds…")
  tab.click("Cubicles: 1")
  wait(1s)
  expect tab.is_checked("Cubicles: 1") and tab.is_enabled("Find the cheapest that works")
}

test "the search says so when no heater fits" {
  tab = open_and_click(["The field", "Each hookup: 16 A", "Find the cheapest that works"])
  wait(1s)
  expect tab.has_text(css(".toast"), "No heater fits this cable")
  expect tab.is_visible("Leaving the sink aside, no one change gives more good showers.")
}

// The tips leave the sink alone. Here its tap takes the pressure from two of the showers.
test "with no tips, she isn't told that a change of sink couldn't help" {
  tab = open_design(Choices {
    shed: Shed { cubicles: 4, head: :eco, timer: :five, heater: :gas_instant },
    field: Field { pipe_flow: 9, party: 1, season: :easter, pace: :lazy },
  })

  wait(1s)
  expect tab.texts(css(".verdict h2")) == ["3 of 5 campers get a good shower"]
  expect tab.texts(css(".tips"))
    == ["Leaving the sink aside, no one change gives more good showers."]

  tab.click("Washing-up sink: None")
  expect tab.texts(css(".verdict h2")) == ["All 5 campers get a good shower"]
}

// Every shed that differs in one part, with that part's name. A new part stops this from compiling.
fn neighbours(shed: Shed) -> List<(Str, Shed)> {
  Shed {
    cubicles: _,
    head: _,
    timer: _,
    heater: _,
    hot_tank: _,
    cold_tank: _,
    sink: _,
    room_heater: _,
  } = shed

  cubicle_counts.map(cubicles => ("cubicles", Shed { ..shed, cubicles }))
    + Head.all.map(head => ("heads", Shed { ..shed, head }))
    + Timer.all.map(timer => ("timers", Shed { ..shed, timer }))
    + Heater.all.map(heater => ("heater", Shed { ..shed, heater }))
    + HotTank.all.map(hot_tank => ("hot tank", Shed { ..shed, hot_tank }))
    + ColdTank.all.map(cold_tank => ("cold tank", Shed { ..shed, cold_tank }))
    + Sink.all.map(sink => ("sink", Shed { ..shed, sink }))
    + RoomHeater.all.map(room_heater => ("room heater", Shed { ..shed, room_heater }))
}

test "once she has taken every tip, the page names any part that could still do better" {
  set_time_limit(120s)
  tab = open_and_click(["Washing-up sink: {each(Sink.all).label}", "The field"])
  tab.type("Water pipe", each("6", "20"))
  tab.click("People on each pitch: {each(1, 3)}")
  wait(1s)
  while tab.count(css(".tip")) > 0 {
    tab.click(css(".tip:first-child"))
    wait(1s)
  }

  saved = tab.stored(:local, "shower-block") else panic("nothing was saved")
  Choices { shed, field, .. } = json.decode<Choices>(saved)
  hers = try_out(Plan(shed, field))
  for (part, other) in neighbours(shed) {
    verdict = try_out(Plan(other, field))
    is_cheaper = total_price(Plan(other, field)) < total_price(Plan(shed, field))
    if verdict.happy > hers.happy or (verdict.is_perfect() and is_cheaper) {
      expect tab.has_text(css(".tips"), "the {part} aside")
    }
  }
}

// A 6 litre pipe is just where a cold tank would help most.
test "with her cold tank ruled out, there are tips for the rest, and taking one doesn't forget it" {
  tab = open_design(Choices {
    shed: Shed { heater: :gas_instant, cold_tank: :medium },
    field: Field { cable: :amps_32, pipe_flow: 6 },
  })

  wait(1s)
  expect not tab.has_text(css(".tips"), "cold tank")
  promised = tab.texts(css(".tip small"))[0].cut(' ').0
  tab.click(css(".tip:first-child"))
  expect tab.texts(css(".verdict h2"))[0].starts_with("{promised} of 20")

  click_each(tab, ["The field", "Power cable: 40 A", "The shed"])
  expect tab.is_checked("Cold tank: 250 L")
}
