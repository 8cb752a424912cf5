import test_tabs { BrowserTab, css, open_tab, wait }
import ./helpers {
  add_bank_holiday, click_each, clock, enter, open_and_click, open_design, open_small_morning,
  verdict_costs, year_totals,
}
import ./rules/choices { Choices }
import ./rules/year { Row, Year }

with test_tabs

test "the search builds a shed that pleases everyone" {
  tab = open_tab("/")
  tab.click("Find the cheapest that works")
  wait(1s)
  expect tab.texts(css(".verdict h2")) == ["All 20 campers get a good shower"]
  expect tab.has_text(css(".toast"), "This is the cheapest shed to buy that pleases everyone")
  wait(1s)
  expect tab.texts(css(".tips"))
    == ["Leaving the sink aside, no one change saves money and still pleases everyone."]
}

test "the search owns up when the best that it finds doesn't please everyone" {
  tab = open_small_morning()
  click_each(tab, ["Timers: 3 min", "Find the cheapest that works"])
  wait(1s)
  expect tab.texts(css(".verdict h2")) == ["3 of 5 campers get a good shower"]
  expect tab.has_text(css(".toast"), "No shed pleases everyone")
}

test "a choice that's made during the search stands" {
  tab = open_tab("/")
  tab.click("Find the cheapest that works")
  expect tab.is_disabled("Trying sheds…")
  tab.click("Cubicles: 1")
  wait(1s)
  expect tab.is_checked("Cubicles: 1") and tab.is_enabled("Find the cheapest that works")
}

test "a new rate doesn't stop the search for the cheapest, and is kept" {
  tab = open_and_click(["Find the cheapest that works"])
  enter(tab, "Electricity, pence a kWh", "30")
  expect tab.is_disabled("Trying sheds…")
  wait(1s)
  expect verdict_costs(tab) == ["£3,400", "£8.84 a day"]
  expect tab.value("Electricity, pence a kWh") == "30" and tab.count(css(".toast")) == 1
}

test "a change to the shed stops the search for the cheapest, with no message" {
  tab = open_and_click(["Find the cheapest that works", "Timers: 5 min"])
  wait(1s)
  expect verdict_costs(tab) == ["£2,110", "£9.13 a day"]
  expect tab.is_enabled("Find the cheapest that works") and tab.count(css(".toast")) == 0
}

test "the search says so when no heater fits" {
  tab = open_and_click(["The field", "Each hookup: 16 A", "Find the cheapest that works"])
  wait(1s)
  expect tab.has_text(css(".toast"), "No heater fits this cable")
  expect tab.is_visible("Leaving the sink aside, no one change gives more good showers.")
}

const for_year = "Find the best for my year"

// One row of five campers keeps a whole search short.
fn open_short_year() -> BrowserTab {
  row = Row { season: :easter, party: 1, pace: :lazy, days: 9 }
  open_design(Choices { year: Year { rows: [row] } })
}

test "the best shed for her year pleases everyone, and is one step to undo" {
  set_time_limit(120s)
  tab = open_tab("/")
  tab.click(for_year)
  wait(2s)
  for choice in [
    "Cubicles: 4",
    "Shower heads: Eco",
    "Heater: 2.8 kW heat pump",
    "Hot tank: 500 L",
    "Cold tank: None",
  ] {
    expect tab.is_checked(choice)
  }

  expect tab.texts(css("#equipment .total strong")) == ["£5,500"]
  expect year_totals(tab) == ["1,700 of 1,700", "£579.80", "£8,399.00"]
  expect tab.has_text(css(".toast"), "This shed pleases everyone all year")
  expect not tab.has_text(css("#year"), "are understated") and tab.count(css("#year .danger")) == 0

  tab.click("Undo")
  expect tab.is_disabled("Start again") and tab.is_disabled("Undo")
  expect tab.has_text(css("#year"), "are understated")
}

test "the year's search names the row that falls short, and no other" {
  set_time_limit(120s)
  tab = open_tab("/")
  add_bank_holiday(tab)
  tab.click(for_year)
  wait(2s)
  for choice in [
    "Cubicles: 4", "Shower heads: Eco", "Heater: LPG boiler", "Hot tank: 500 L", "Cold tank: 250 L",
  ] {
    expect tab.is_checked(choice)
  }

  expect year_totals(tab)[0] == "1,742 of 1,775" and year_totals(tab)[2] == "£10,395.10"
  expect tab.has_text(css(".toast"), "falls short on August, 5 a pitch, Rush (14 of 25).")
}

test "the year's search says so when no heater fits, and changes nothing" {
  tab = open_and_click(["The field", "Each hookup: 16 A"])
  before = tab.stored(:local, "shower-block")
  tab.click(for_year)
  wait(2s)
  expect tab.has_text(css(".toast"), "No heater fits this cable")
  expect tab.stored(:local, "shower-block") == before
}

test "any change during the year's search stops it, and is kept" {
  set_time_limit(120s)
  tab = open_short_year()
  before = tab.stored(:local, "shower-block")
  tab.click(for_year)
  wait(5ms)
  expect tab.is_disabled("Trying every shed…")
  match each("shed", "field", "rate", "years", "row", "show", "undo", "other tab") {
    "shed" => tab.click("Cubicles: 3")
    "field" => click_each(tab, ["The field", "Season: October"])
    "rate" => enter(tab, "Water, pence a m³", "210.01")
    "years" => enter(tab, "Years I'll keep the shed", "6")
    "row" => enter(tab, "Days, row 1", "10")
    "show" => tab.click("Show this morning, row 1")
    "undo" => tab.click("Undo")
    else => tab.store(:local, "shower-block", `{"tariff":{"evening":51}}`)
  }

  changed = tab.stored(:local, "shower-block")
  wait(2s)
  expect changed != before and tab.stored(:local, "shower-block") == changed
  expect tab.is_enabled(for_year) and tab.has_text(css(".toast"), "has stopped")
}

test "she can look around during the year's search, and what she's typing outlasts it" {
  set_time_limit(120s)
  tab = open_short_year()
  click_each(tab, [for_year, "The field", "Download"])
  tab.type("Time of day", "30")
  tab.type("Days, row 1", "12")
  expect tab.is_disabled("Trying every shed…") and clock(tab) == "7:30"
  wait(2s)
  expect year_totals(tab)[0] == "45 of 45" and tab.has_text(css(".toast"), "everyone all year")
  tab.press("enter")
  expect year_totals(tab)[0] == "60 of 60"
}

test "when both searches run at once, the first to finish stands" {
  set_time_limit(120s)
  tab = open_and_click([for_year, "Find the cheapest that works"])
  wait(2s)
  expect tab.is_checked("Heater: LPG instant") and tab.is_enabled(for_year)
  tab.click("Undo")
  expect tab.is_disabled("Undo")
}
