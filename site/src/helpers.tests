import json
import test_tabs { BrowserTab, css, open_blank_tab, open_tab }
import ./rules/choices { Choices }

pub fn click_each(tab: BrowserTab, targets: [Str]) {
  for target in targets { tab.click(target) }
}

// Opens the page as a first visit would, and clicks each target in turn.
pub fn open_and_click(targets: [Str]) -> BrowserTab {
  tab = open_tab("/")
  click_each(tab, targets)
  tab
}

pub fn link_to(design: Choices) -> Text { "/?design={json.encode(design)}" }

// Opens a link to the design in a new tab.
pub fn open_design(design: Choices) -> BrowserTab { open_tab(link_to(design)) }

// Presses "Copy link", and returns an address that a tab can open.
pub fn copy_its_link(tab: BrowserTab) -> Text {
  tab.click("Copy link")
  query = tab.copied()?.cut('?').1 else panic("no design was copied")
  "/?{query}"
}

// The tab after a reload, and then its link as it opens in another browser.
pub fn reloaded_and_linked(tab: BrowserTab) -> List<BrowserTab> {
  link = copy_its_link(tab)
  tab.reload()
  [tab, open_tab(link, browser: "van")]
}

// A morning that's small enough to work out by hand. Five campers rush for one cubicle, at 6 litres
// a minute, and there's no sink.
//
//            comes    goes in  water runs           leaves
//   Alun     7:20:00  7:20:00  7:21:00 for 5 min    7:29:00
//   Bethan   7:32:30  7:32:30  7:33:30 for 7 min    7:43:30
//   Dai      7:37:00  7:43:30  7:44:30 for 4 min    7:51:30
//   Carys    7:42:30  7:51:30  7:52:30 for 6 min    8:01:30
//   Elin     7:52:20  8:01:30  8:02:30 for 8 min    8:13:30
pub fn open_small_morning() -> BrowserTab {
  open_and_click([
    "The field",
    "People on each pitch: 1",
    "Morning: Rush",
    "The shed",
    "Cubicles: 1",
    "Shower heads: Eco",
    "Washing-up sink: None",
  ])
}

// The same with two cubicles and 12 litre heads. Bethan and Dai are both under the water from 7:38
// to 7:40:30, when the pressure falls to 3 / (1 + 3 × (24/14)²) bar, which is 0.30.
pub fn open_weak_morning() -> BrowserTab {
  tab = open_small_morning()
  click_each(tab, ["Cubicles: 2", "Shower heads: Drench", "Hot tank: 500 L"])
  tab
}

pub fn open_on_touch_screen(width: Int) -> BrowserTab {
  tab = open_blank_tab()
  tab.add_touch_screen()
  tab.resize(width, 800)
  tab.visit("/")
  tab
}

pub fn clock(tab: BrowserTab) -> Text { tab.texts(css(".clock")).join("") }

// The figure that the verdict gives under a label, such as "Longest wait".
pub fn verdict_figure(tab: BrowserTab, label: Str) -> Text {
  at = tab.texts(css(".verdict dt")).find(label) else panic("the verdict has no {label}")
  tab.texts(css(".verdict dd"))[at]
}

pub fn verdict_costs(tab: BrowserTab) -> List<Text> {
  [verdict_figure(tab, "Equipment"), verdict_figure(tab, "Running cost")]
}

// The good showers in the year, its running cost and the cost to own.
pub fn year_totals(tab: BrowserTab) -> List<Text> { tab.texts(css("#year dd")) }

// Types in a box, and presses Enter.
pub fn enter(tab: BrowserTab, box: Str, typed: Str) {
  tab.type(box, typed)
  tab.press("enter")
}

pub fn add_bank_holiday(tab: BrowserTab) {
  tab.click("Add a row")
  tab.type("People on each pitch, row 4", "5 a pitch")
  tab.type("Pace, row 4", "Rush")
  enter(tab, "Days, row 4", "3")
}
