import test_tabs { BrowserTab, css, wait }
import ./helpers {
  click_each, enter, open_and_click, open_design, reloaded_and_linked, verdict_costs,
  verdict_figure, year_totals,
}
import ./rules/choices { Choices, Field, Shed }

with test_tabs

fn price(tab: BrowserTab) -> Text { tab.texts(css("#equipment .total strong"))[0] }

// The last two cells of each of the room heater's rows, in "#equipment" or "#running-cost".
fn its_figures(tab: BrowserTab, table: Str) -> List<Text> {
  var found = List<Text>()
  for row in tab.texts(css("{table} td")).chunks(3) {
    if row[0].starts_with("Room heater") { found.extend(row[1..]) }
  }

  found
}

fn day_costs(tab: BrowserTab) -> List<Text> {
  tab.texts(css("#sheet-year td:last-child")).map(cost => cost.replace(" (understated)", ""))
}

test "in August it's bought but not run, and it's one step to undo" {
  tab = open_and_click(["Room heater: 2 kW"])
  expect its_figures(tab, "#equipment") == ["1", "£70"] and price(tab) == "£1,990"
  expect tab.texts(css(".verdict h2")) == ["6 of 20 campers get a good shower"]
  expect verdict_figure(tab, "First lukewarm").starts_with("7:59")
  expect verdict_costs(tab) == ["£1,990", "£9.95 a day"]
  expect its_figures(tab, "#running-cost").is_empty()

  tab.click("Undo")
  expect tab.is_checked("Room heater: None") and tab.is_disabled("Undo")
  expect its_figures(tab, "#equipment").is_empty() and price(tab) == "£1,920"
}

test "at Easter it runs, on the page, in the download and in print" {
  tab = open_and_click(["Room heater: 2 kW", "Show this morning, row 1", "Download"])
  expect tab.texts(css(".verdict h2")) == ["4 of 15 campers get a good shower"]
  expect year_totals(tab) == ["560 of 1,700", "£1,058.00", "£7,280.00"]
  for words in [
    "1 × Room heater (2 kW, on the wall, with a time switch; takes 2,000 W): £70\n",
    "Total: £1,990\n",
    "Room heater, 8.0 kWh: £2.16\n",
    "Total: £11.87\nThis is understated, since",
    "£11.87 (understated)\n- August",
    "£9.95 (understated)\n- October",
    "£11.18 (understated)\nGood showers in the year: 560 of 1,700\n",
    "running cost: £1,058.00\nCost to own for 5 years: £7,280.00\nBoth costs are understated",
  ] {
    expect tab.downloads()[0].text().contains(words)
  }

  tab.set_printing(each(false, true))
  expect its_figures(tab, "#equipment") == ["1", "£70"]
  expect its_figures(tab, "#running-cost") == ["8.0 kWh", "£2.16"]
  expect tab.texts(css(".sheet .total strong")) == ["£1,990", "£11.87"]
  expect day_costs(tab) == ["£11.87", "£9.95", "£11.18"]
  expect tab.texts(css("#sheet-year dd")) == ["560 of 1,700", "£1,058.00", "£7,280.00"]
}

test "a reload and a link keep it, and Start again gives none" {
  tab = open_and_click(["Room heater: 1 kW"])
  for opened in reloaded_and_linked(tab) {
    expect opened.is_checked("Room heater: 1 kW") and price(opened) == "£1,965"
    expect day_costs(opened) == ["£10.79", "£9.95", "£10.10"]
    expect year_totals(opened)[1..] == ["£1,014.80", "£7,039.00"]
  }

  tab.click("Start again")
  expect tab.is_checked("Room heater: None") and price(tab) == "£1,920"
}

test "it's run at her electricity rate, whatever the evening's share" {
  tab = open_and_click(["Room heater: 2 kW", "The field", "Season: Easter"])
  enter(tab, "Evening, % of morning", "200")
  expect its_figures(tab, "#running-cost") == ["8.0 kWh", "£2.16"]
  enter(tab, "Electricity, pence a kWh", "24.57")
  expect its_figures(tab, "#running-cost") == ["8.0 kWh", "£1.97"]
}

test "it's still paid for as electricity beside an LPG heater" {
  tab = open_and_click(["Room heater: 2 kW", "Heater: LPG instant"])
  expect day_costs(tab) == ["£11.73", "£10.56", "£9.41"]
}

test "she's told its hours" {
  tab = open_and_click(["How it's worked out"])
  expect tab.has_text(css(".assumptions"), "from six until ten on Easter and October mornings")
}

// The hookups, the lights and the immersion take 10,050 W.
test "it counts against the cable, even in August" {
  tab = open_and_click(["Room heater: 2 kW"])
  expect tab.texts(css("[name=room-heater] ~ small")) == ["4.3 A · £45", "8.7 A · £70"]
  expect tab.texts(css(".load")) == ["63 A cable, carrying 52.4 A with everything on"]
  expect tab.has_text(css("#site-summary"), "carries 52.4 A with everything on")
  expect tab.texts(css(".cable-bar .room")) == ["Room"]
  expect tab.texts(css(".cable-meter small"))
    == ["The 63 A cable has 32.3 A left for a heater. The room heater takes 8.7 A of that."]
}

test "the electrician is asked about both heaters, on the page, in print and in the download" {
  (heater, room_heater, load) = each(
    ("3 kW immersion", "2 kW", "21.7"),
    ("3 kW immersion", "1 kW", "17.4"),
    ("LPG instant", "2 kW", "9.0"),
  )
  tab = open_and_click(["Room heater: {room_heater}", "Heater: {heater}", "Download"])
  tab.set_printing(each(false, true))
  for sheet in [tab.texts(css("#questions"))[0], tab.downloads()[0].text()] {
    expect sheet.contains("Will an electrician pass {load} A of heating over this length of cable?")
    expect not sheet.contains(" A heater")
    expect sheet.contains("Where can the flue") == (heater == "LPG instant")
  }
}

// A 6 kW immersion leaves 1,440 W.
test "one that would overload the cable is ruled out, and comes back with the power" {
  tab = open_and_click([
    "Room heater: 2 kW",
    "Show this morning, row 1",
    "Heater: 6 kW immersion",
    "Download",
  ])
  expect tab.is_checked("Heater: 6 kW immersion") and tab.is_enabled("Room heater: 1 kW")
  expect tab.is_disabled("Room heater: 2 kW") and not tab.is_checked("Room heater: 2 kW")
  expect tab.texts(css(".verdict .alert")) == [
    "The 2 kW room heater is ruled out. It needs 8.7 A, and the hookups and the rest of the shed leave 6.3 A.",
  ]
  for sheet in [tab.texts(css("#faults"))[0], tab.downloads()[0].text()] {
    expect sheet.contains("The 2 kW room heater that I chose is ruled out")
  }

  expect tab.has_text(css("#questions"), "pass a 26.1 A heater over")
  expect price(tab) == "£2,050" and its_figures(tab, "#running-cost").is_empty()
  expect tab.texts(css(".load")) == ["63 A cable, carrying 56.7 A with everything on"]

  tab.reload()
  click_each(tab, ["The field", "Power cable: 80 A", "The shed"])
  expect tab.is_checked("Room heater: 2 kW") and tab.count(css(".verdict .alert, #faults")) == 0
  expect price(tab) == "£2,120" and its_figures(tab, "#running-cost") == ["8.0 kWh", "£2.16"]
}

// Both 1,000 W and what's left come to 4.3 A.
test "when it misses by too little to show in amps, the reason is in watts" {
  reason = "The 1 kW room heater is ruled out. It needs 1,000 W, and the hookups and the rest of the shed leave"
  tab = open_and_click(["Room heater: 1 kW", "Heater: 6 kW immersion", "Cold tank: 100 L"])
  expect tab.texts(css(".verdict .alert")) == ["{reason} 990 W."]
  click_each(tab, ["Cold tank: None", "The field", "Pitches with a hookup: 2", "Each hookup: 16 A"])

  expect tab.texts(css(".verdict .alert")) == ["{reason} 980 W."]
}

test "a link can't add one to a cable that's overloaded, and None forgets it" {
  tab = open_design(Choices {
    shed: Shed { room_heater: :one_kw },
    field: Field { hookup: :amps_16 },
  })

  expect tab.texts(css(".verdict .alert"))[1..]
    == ["The 1 kW room heater is ruled out, since the cable is 17.7 A over without it."]
  expect price(tab) == "£1,150"
  tab.click("Room heater: None")
  expect tab.count(css(".verdict .alert")) == 1
}

test "both searches keep it" {
  set_time_limit(120s)
  tab = open_and_click(["Room heater: 2 kW", "Find the cheapest that works"])
  wait(1s)
  for choice in ["Cubicles: 4", "Shower heads: Eco", "Heater: LPG instant", "Room heater: 2 kW"] {
    expect tab.is_checked(choice)
  }

  expect price(tab) == "£3,470"
  expect tab.has_text(css(".toast"), "with your timers, sink and choice of room heater.")

  click_each(tab, ["Undo", "Find the best for my year"])
  wait(2s)
  for choice in [
    "Cubicles: 4",
    "Shower heads: Eco",
    "Heater: 2.8 kW heat pump",
    "Hot tank: 500 L",
    "Room heater: 2 kW",
  ] {
    expect tab.is_checked(choice)
  }

  expect price(tab) == "£5,570" and year_totals(tab) == ["1,700 of 1,700", "£666.20", "£8,901.00"]
}

test "where no shed could carry it, the search still finds one, and doesn't forget it" {
  tab = open_and_click([
    "Room heater: 2 kW",
    "The field",
    "Power cable: 32 A",
    "Find the cheapest that works",
  ])
  wait(1s)
  expect price(tab) == "£3,400" and tab.has_text(css(".verdict .alert"), "room heater is ruled out")
  tab.click("Power cable: 40 A")
  expect price(tab) == "£3,470"
}

test "every tip keeps it, and she isn't then told that doing without couldn't save money" {
  tab = open_and_click(["Room heater: 2 kW", "The field", "People on each pitch: 1", "The shed"])
  wait(1s)
  expect tab.count(css(".tip")) > 0
  while tab.count(css(".tip")) > 0 {
    tab.click(css(".tip:first-child"))
    expect tab.is_checked("Room heater: 2 kW")
    wait(1s)
  }

  expect tab.texts(css(".tips")) == [
    "Leaving the sink aside and keeping the room heater, no one change saves money and still pleases everyone.",
  ]
}
