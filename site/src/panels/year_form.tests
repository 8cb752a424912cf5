import test_tabs { BrowserTab, css, open_tab, wait }
import ../helpers {
  add_bank_holiday, enter, open_and_click, open_design, reloaded_and_linked, verdict_costs,
  verdict_figure, year_totals,
}
import ../rules/choices { Choices, Shed, Tariff }
import ../words { pounds_and_pence }

with test_tabs

const starting_totals: List<Text> = ["560 of 1,700", "£971.60", "£6,778.00"]

// A row's good showers, first lukewarm shower, longest wait and day's cost.
fn figures(tab: BrowserTab, row: Int) -> List<Text> {
  tab.texts(css("#year tbody tr:nth-child({row}) td"))[1..]
}

fn entries(tab: BrowserTab) -> List<Text> {
  List.filled_by(tab.count(css("#year tbody tr")), at => {
    ["Season", "People on each pitch", "Pace", "Days"]
      .map(label => tab.value("{label}, row {at + 1}"))
      .join(" ")
  })
}

fn is_understated(tab: BrowserTab) -> Bool {
  tab.has_text(css("#year"), "Both costs are understated")
}

test "the starting year, and what it comes to" {
  tab = open_tab("/")
  expect entries(tab) == ["easter 3 busy 20", "summer 4 busy 60", "autumn 2 lazy 20"]
  expect figures(tab, 1) == ["4 of 15", "7:57", "6 min", "£9.71 (understated)"]
  expect figures(tab, 2) == ["6 of 20", "7:59", "21 min", "£9.95 (understated)"]
  expect figures(tab, 3) == ["6 of 10", "8:18", "0 min", "£9.02 (understated)"]
  expect tab.value(years_label) == "5" and year_totals(tab) == starting_totals
  expect is_understated(tab)

  enter(tab, "Electricity, pence a kWh", "24.5")
  expect year_totals(tab) == ["560 of 1,700", "£906.20", "£6,451.00"]
}

test "August's cheapest shed lets Easter down, and she can go and see that morning" {
  tab = open_tab("/")
  tab.click("Find the cheapest that works")
  wait(1s)
  for choice in ["Cubicles: 4", "Shower heads: Eco", "Heater: LPG instant"] {
    expect tab.is_checked(choice)
  }

  totals = year_totals(tab)
  expect totals == ["1,380 of 1,700", "£806.80", "£7,434.00"] and is_understated(tab)
  expect tab.texts(css("#year .danger")) == ["2 of 15", "7 of 10"]
  expect tab.texts(css("#year .success")) == ["20 of 20"]

  tab.click("Show this morning, row 1")
  expect tab.texts(css(".verdict h2")) == ["2 of 15 campers get a good shower"]
  expect verdict_costs(tab) == ["£3,400", "£7.92 a day"]
  expect year_totals(tab) == totals
    and tab.count(css("#year tr:first-child [aria-current=true]")) == 1

  tab.click("Undo")
  expect tab.texts(css(".verdict h2")) == ["All 20 campers get a good shower"]
  expect verdict_figure(tab, "Equipment") == "£3,400"
}

test "the morning under The field never changes her year, but a new row copies it" {
  tab = open_tab("/")
  for step in ["The field", "Season: October", "People on each pitch: 6", "Morning: Rush"] {
    tab.click(step)
    expect year_totals(tab) == starting_totals
  }

  tab.click("Add a row")
  expect entries(tab)
    == ["easter 3 busy 20", "summer 4 busy 60", "autumn 2 lazy 20", "autumn 6 rush 1"]
}

test "a row that she adds is counted, and a reload and a link keep it" {
  tab = open_tab("/")
  add_bank_holiday(tab)
  for opened in reloaded_and_linked(tab) {
    expect entries(opened)[3..] == ["summer 5 rush 3"]
    expect year_totals(opened)[..2] == ["575 of 1,775", "£1,004.45"]
  }
}

test "with one cubicle, only August's longest wait is unfinished" {
  tab = open_and_click(["Cubicles: 1", "Download"])
  expect figures(tab, 1)[2] == "57 min" and figures(tab, 2)[2] == "at least 94 min"
  expect year_totals(tab)[0] == "440 of 1,700" and year_totals(tab)[2] == "£6,715.00"

  year = tab.downloads()[0].text().cut_text("MY YEAR\n").1 else panic("the year is missing")
  expect year.lines()[0].contains("wait 57 min") and year.lines()[1].contains("at least 94 min")
}

test "a year with no heater is cheap, and marked as understated" {
  tab = open_and_click(["The field", "Each hookup: 16 A"])
  expect year_totals(tab) == ["0 of 1,700", "£290.20", "£2,601.00"] and is_understated(tab)
}

test "a year of 365 days is taken, and then has no room for a row" {
  tab = open_tab("/")
  enter(tab, "Days, row 2", "325")
  expect year_totals(tab)[..2] == ["2,150 of 7,000", "£3,608.35"]
  tab.click("Add a row")
  expect entries(tab).size == 3 and tab.has_text(css(".toast"), "365 days in all")
}

test "days or years outside the limits change nothing, and she's told what's allowed" {
  (box, too_many, allowed) = each(
    ("Days, row 2", "326", "Give a whole number from 1 to 325, for at most 365 days in all."),
    ("Years I'll keep the shed", "21", "Give a whole number from 1 to 20."),
  )
  tab = open_tab("/")
  shown = tab.value(box)
  enter(tab, box, each(too_many, "0", "2.5", "-1", "", "lots", "99999999999999999999"))
  expect tab.has_text(css(".toast"), allowed) and tab.value(box) == shown
  expect year_totals(tab) == starting_totals and tab.is_disabled("Undo")
}

test "she can have from one row to six, and is told so at each end" {
  tab = open_tab("/")
  tab.click("Remove row 2")
  expect entries(tab) == ["easter 3 busy 20", "autumn 2 lazy 20"]
  for _ in 0..2 { tab.click("Remove row 1") }
  expect entries(tab) == ["autumn 2 lazy 20"] and tab.has_text(css(".toast"), "at least one row")
  expect year_totals(tab) == ["120 of 200", "£180.40", "£2,822.00"]

  for _ in 0..6 { tab.click("Add a row") }
  expect entries(tab).size == 6 and tab.has_text(css(".toast"), "at most 6 rows")
  expect year_totals(tab) == ["150 of 300", "£230.15", "£3,070.75"]
}

test "each edit is one step to undo, and Start again resets the year" {
  tab = open_tab("/")
  before = entries(tab)
  match each("season", "party", "pace", "days", "years", "add", "remove") {
    "season" => tab.type("Season, row 1", "October")
    "party" => tab.type("People on each pitch, row 1", "1 a pitch")
    "pace" => tab.type("Pace, row 1", "Rush")
    "days" => enter(tab, "Days, row 1", "125")
    "years" => enter(tab, years_label, "20")
    "add" => tab.click("Add a row")
    else => tab.click("Remove row 1")
  }

  edited = year_totals(tab)
  expect edited != starting_totals
  tab.click("Undo")
  expect entries(tab) == before and tab.value(years_label) == "5" and tab.is_disabled("Undo")
  tab.click("Redo")
  expect year_totals(tab) == edited
  tab.click("Start again")
  expect entries(tab) == before and year_totals(tab) == starting_totals
}

test "whatever the design, a row reads as the page does once it shows that morning" (
  choices: Choices,
) {
  set_time_limit(120s)
  tab = open_design(choices)
  row = choices.year.rows.size
  [good, lukewarm, longest_wait, cost] = figures(tab, row) else panic("a figure is missing")
  tab.click("Show this morning, row {row}")

  (happy, everyone) = good.cut_text(" of ")
  headline =
    tab.texts(css(".verdict h2"))[0].replace("None of the", "0 of").replace("All", "{happy} of")
  expect headline.starts_with("{happy} of {everyone else ""} ")

  expect verdict_figure(tab, "First lukewarm").cut(',').0 == lukewarm
  expect verdict_figure(tab, "Longest wait") == longest_wait
  mark = if tab.count(css("#running-cost .caveat")) > 0 { " (understated)" } else { "" }
  expect verdict_figure(tab, "Running cost").replace(" a day", mark) == cost
}

test "at any width, nothing in the year has to be scrolled sideways" {
  tab = open_design(Choices { shed: Shed { cubicles: 1 } })
  for width in [320, 360, 660, 830, 1000, 1200, 1210, 1400] {
    tab.resize(width, 800)
    expect not tab.overflows_horizontally(css("html"))
    for id in ["#year", "#sheet-year"] {
      room = tab.bounding_box(css("{id} .year-totals"))
      for cell in tab.bounding_boxes(css("{id} td > *, {id} td:last-child")) {
        expect cell.x + cell.width <= room.x + room.width + 12.0
      }
    }
  }
}

test "the fullest year can be kept for the longest, at the highest rates" {
  easter = Row { season: :easter, party: 6, pace: :rush, days: 60 }
  tab = open_design(Choices {
    year: Year { rows: List.filled(5, easter) + [Row { ..easter, days: 65 }], years_kept: 20 },
    tariff: Tariff { electricity: 9999, lpg: 9999, water: 9999, evening: 200 },
  })

  day = figures(tab, 6)[3].replace("£", "").replace(",", "").replace(".", "").cut(' ').0
  pence = day.to_int() else panic("the day has no cost")
  expect pence > 100_000 and year_totals(tab)[0].ends_with(" of 10,950")
  expect year_totals(tab)[1..]
    == [pounds_and_pence(365 * pence), pounds_and_pence(192_000 + 20 * 365 * pence)]
}
