import json
import test_tabs { BrowserTab, css, open_tab, wait }
import ./helpers { click_each, link_to, open_and_click, open_design }
import ./rules/choices { Cubicles }

with test_tabs

test "sliding the pipe's flow is one step" {
  tab = open_tab("/")
  tab.click("The field")
  for flow in 15..=20 { tab.type("Water pipe", "{flow}") }
  tab.click("Season: Easter")
  tab.type("Water pipe", "9")
  tab.click("Undo")
  expect tab.value("Water pipe") == "20" and tab.is_checked("Season: Easter")
  tab.click("Undo")
  tab.click("Undo")
  expect tab.value("Water pipe") == "14" and tab.is_disabled("Undo")
}

test "two drags of the pipe's slider are two steps" {
  tab = open_tab("/")
  tab.click("The field")
  for (from, to) in [(120.0, 200.0), (200.0, 40.0)] {
    tab.point_at("Water pipe", from, 5.0)
    tab.pointer_down()
    tab.point_at("Water pipe", (from + to) / 2.0, 5.0)
    tab.point_at("Water pipe", to, 5.0)
    tab.pointer_up()
  }

  expect tab.value("Water pipe") == "7"
  tab.click("Undo")
  expect tab.value("Water pipe") == "21"
  tab.click("Undo")
  expect tab.value("Water pipe") == "14" and tab.is_disabled("Undo")
}

type Gesture = drag | arrow_keys | tile | rate

// Each `turn` sets a value that the others don't.
fn make(gesture: Gesture, turn: Int, tab: BrowserTab) {
  match gesture {
    :drag => {
      tab.fire_event("Water pipe", "pointerdown")
      for flow in [10 * turn - 1, 10 * turn] { tab.type("Water pipe", "{flow}") }
      tab.fire_event("Water pipe", "pointerup")
    }
    :arrow_keys => {
      for control in ["The field", "Water pipe"] { tab.focus(control) }
      for flow in [10 * turn - 1, 10 * turn] { tab.type("Water pipe", "{flow}") }
    }
    :tile => tab.click("People on each pitch: {turn}")
    :rate => {
      tab.type("LPG, pence a kWh", "{turn}")
      tab.press("enter")
    }
  }
}

test "whichever two changes she makes in a row, Undo and Redo stop between them" {
  tab = open_and_click(["The field", "Season: Easter"])
  before = tab.stored(:local, "shower-block")
  make(each(Gesture.all), 1, tab)
  between = tab.stored(:local, "shower-block")
  make(each(Gesture.all), 2, tab)
  after = tab.stored(:local, "shower-block")
  expect before != between and between != after

  for (step, design) in [("Undo", between), ("Undo", before), ("Redo", between), ("Redo", after)] {
    tab.click(step)
    expect tab.stored(:local, "shower-block") == design
  }
}

test "the design is still there after a reload" {
  tab = open_tab("/")
  tab.click("Heater: 2.8 kW heat pump")
  tab.reload()
  expect tab.is_checked("Heater: 2.8 kW heat pump")
}

test "the page still works if nothing can be saved" {
  tab = open_tab("/")
  tab.set_storage_full(true)
  tab.click("Cubicles: 4")
  expect tab.count(css(".door")) == 4
}

test "two tabs show the same design, and neither can undo the other's work" {
  (first, second) = (open_tab("/"), open_tab("/"))
  first.click("Cubicles: 3")
  second.click("Timers: 5 min")
  wait(1s)
  expect first.is_checked("Timers: 5 min") and second.is_checked("Cubicles: 3")
  expect first.is_disabled("Undo")
}

test "whatever a link leaves out is as it is in the starting design" {
  tab = open_tab(`/?design={"shed":{"cubicles":1},"field":{"party":1},"year":{"years_kept":9}}`)
  wanted = Choices {
    shed: Shed { cubicles: 1 },
    field: Field { party: 1 },
    year: Year { years_kept: 9 },
  }

  expect tab.stored(:local, "shower-block") == json.encode(wanted)
}

test "a link can't smuggle in a heater that overloads the cable" {
  tab = open_design(Choices { shed: Shed { heater: :instant_11 } })
  expect tab.has_text(css(".verdict .alert"), "The 10.8 kW instant is ruled out.")
  expect not tab.has_text(css("#equipment"), "instant")
}

test "looking at a link in another tab leaves her own design as it was" {
  hers = open_and_click(["Cubicles: 3", "Timers: 5 min"])

  looking = open_design(Choices { shed: Shed { cubicles: 1 } })
  expect looking.is_checked("Cubicles: 1")
  wait(1s)
  looking.close()
  expect hers.is_checked("Cubicles: 3") and hers.is_enabled("Undo")

  hers.reload()
  expect hers.is_checked("Cubicles: 3") and hers.is_checked("Timers: 5 min")
}

fn open_link_over_her_own() -> BrowserTab {
  tab = open_tab("/")
  tab.click("Cubicles: 3")
  expect tab.count(css(".link-notice")) == 0
  tab.visit(link_to(Choices { shed: Shed { cubicles: 1 } }))
  tab
}

test "a link's design keeps its changes over a reload, and she can still go back to her own" {
  tab = open_link_over_her_own()
  tab.click("Timers: 5 min")
  tab.reload()
  expect tab.is_checked("Cubicles: 1") and tab.is_checked("Timers: 5 min")

  tab.click("Back to mine")
  expect tab.is_checked("Cubicles: 3") and tab.is_checked("Timers: None")
  tab.click("Undo")
  expect tab.is_checked("Timers: 5 min") and tab.count(css(".link-notice")) == 1
  tab.click("Redo")
  tab.reload()
  expect tab.is_checked("Cubicles: 3") and tab.count(css(".link-notice")) == 0
}

test "keeping a link's design saves it in place of hers, and that can be undone" {
  tab = open_link_over_her_own()
  click_each(tab, ["Timers: 5 min", "Keep this in place of mine"])
  other = open_tab("/")
  expect other.is_checked("Cubicles: 1") and other.is_checked("Timers: 5 min")
  expect tab.count(css(".link-notice")) == 0

  tab.click("Undo")
  wait(1s)
  expect other.is_checked("Cubicles: 3") and tab.is_checked("Cubicles: 1")
}

test "she can work on her own design in one tab, and on a link's in another" {
  linked = open_link_over_her_own()
  hers = open_tab("/")
  hers.click("Cubicles: 4")
  linked.click("Timers: 5 min")
  wait(1s)
  expect hers.is_checked("Timers: None") and linked.is_checked("Cubicles: 1")

  linked.click("Back to mine")
  expect linked.is_checked("Cubicles: 4") and linked.is_checked("Timers: None")
}

test "someone with no design of their own keeps the link's" {
  open_design(Choices { shed: Shed { cubicles: 1 } }).close()
  tab = open_tab("/")
  expect tab.is_checked("Cubicles: 1") and tab.count(css(".link-notice")) == 0
}

// Chromium's Back and Forward bring a page back from memory, just as it was left. Asking for a
// layout moves a test there.
fn open_in_chromium() -> BrowserTab {
  tab = open_tab("/")
  _ = tab.bounding_box(css("html"))
  tab
}

test "after Back from one link to another, a reload keeps the design and its changes" {
  tab = open_in_chromium()
  tab.click("Cubicles: 3")
  tab.visit(link_to(Choices { shed: Shed { cubicles: 1 } }))
  tab.click("Timers: 5 min")
  tab.visit(link_to(Choices { shed: Shed { cubicles: 4 } }))
  tab.back()
  expect tab.is_checked("Cubicles: 1") and tab.is_checked("Timers: 5 min")
  tab.reload()
  expect tab.is_checked("Cubicles: 1") and tab.is_checked("Timers: 5 min")
  tab.click("Back to mine")
  expect tab.is_checked("Cubicles: 3") and tab.is_checked("Timers: None")
}

test "after Back from a link to her own design, a reload keeps hers" {
  tab = open_in_chromium()
  tab.click("Cubicles: 3")
  tab.visit(link_to(Choices { shed: Shed { cubicles: 1 } }))
  tab.back()
  tab.click("Timers: 5 min")
  expect tab.is_checked("Cubicles: 3") and tab.count(css(".link-notice")) == 0
  tab.reload()
  expect tab.is_checked("Cubicles: 3") and tab.is_checked("Timers: 5 min")
  expect tab.count(css(".link-notice")) == 0
}

type Move = back | forward | refresh

const journeys: List<List<Move>> = [
  [:back],
  [:back, :back],
  [:back, :back, :forward],
  [:refresh, :back],
  [:back, :refresh, :forward],
]

// The design, whether it's a link's, and how many sections are open.
fn on_show(tab: BrowserTab) -> (List<Text>, Int, Int) {
  picked = tab.texts(css(".tile:has(:checked)"))
  (picked, tab.count(css(".link-notice")), tab.count(css("details[open]")))
}

test "wherever Back and Forward lead, a reload keeps what's on show, and her own design is safe" {
  set_time_limit(120s)
  keep = "Keep this in place of mine"
  last_step = each("Timers: 7 min", "Back to mine", keep, "How it's worked out")
  tab = open_in_chromium()
  tab.click("Cubicles: 3")
  for (cubicles, step) in [(1, "Timers: 5 min"), (4, last_step)] {
    tab.visit(link_to(Choices { shed: Shed { cubicles } }))
    tab.click(step)
  }

  for move in each(journeys) {
    match move {
      :back => tab.back()
      :forward => tab.forward()
      :refresh => tab.reload()
    }
  }

  shown = on_show(tab)
  tab.reload()
  expect on_show(tab) == shown

  if tab.is_visible("Back to mine") { tab.click("Back to mine") }
  expect tab.is_checked(if last_step == keep { "Cubicles: 4" } else { "Cubicles: 3" })
  expect tab.is_checked("Timers: None")
}

type Dabble = follow(Choices) | pick(Cubicles) | slide(PipeFlow) | start_again | reload
type Dabbles = List<Dabble> where it.size <= 5

test "nothing that she does with a link changes her own design, unless she keeps it" (
  link: Choices,
  dabbles: Dabbles,
) {
  set_time_limit(120s)
  tab = open_tab("/")
  tab.click("Timers: 5 min")
  hers = tab.stored(:local, "shower-block")
  for dabble in [Dabble.follow(link)] + dabbles {
    match dabble {
      :follow(choices) => tab.visit(link_to(choices))
      :pick(count) => click_each(tab, ["The shed", "Cubicles: {count}"])
      :slide(flow) => {
        tab.click("The field")
        tab.type("Water pipe", "{flow}")
      }
      :start_again => if tab.is_enabled("Start again") { tab.click("Start again") }
      :reload => tab.reload()
    }

    expect tab.stored(:local, "shower-block") == hers
  }
}
