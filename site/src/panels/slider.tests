import test_tabs { BrowserTab, css, wait }
import ../helpers { open_on_touch_screen, year_totals }

with test_tabs

const pipe = "Water pipe"
const charts = "Time of day"

fn clock(tab: BrowserTab) -> Text { tab.texts(css(".clock"))[0] }

// The figure that's shown, and where the knob is.
fn shows_flow(tab: BrowserTab, flow: Int) -> Bool {
  tab.texts(css("output")) == ["{flow} L/min"] and tab.value(pipe) == "{flow}"
}

// Puts a finger `share` of the way along a slider, takes it through each of `moves`, which are
// pixels right and down from there, and lifts it. Returns how far the page scrolled meanwhile.
fn stroke(tab: BrowserTab, slider: Str, share: F64, moves: [(F64, F64)]) -> F64 {
  size = tab.bounding_box(slider)
  (x, y) = (size.width * share, size.height / 2.0)
  tab.finger_down(slider, x, y)
  began = tab.bounding_box(slider)
  for (right, down) in moves {
    tab.finger_move(slider, x + right, y + down + began.y - tab.bounding_box(slider).y)
  }

  tab.finger_up()
  began.y - tab.bounding_box(slider).y
}

test "a swipe up or down from the pipe's slider scrolls, and leaves the pipe alone" {
  set_time_limit(120s)
  tab = open_on_touch_screen(390)
  tab.tap("The field")
  for (share, down) in [(0.9, -100.0), (0.39, -100.0), (0.1, 100.0)] {
    expect stroke(tab, pipe, share, [(0.0, down)]) / -down > 0.5
    expect shows_flow(tab, 14) and tab.is_disabled("Undo")
  }

  tab.reload()
  tab.tap("The field")
  expect shows_flow(tab, 14)

  for step in ["The shed", "Find the best for my year"] { tab.tap(step) }
  wait(2s)
  expect tab.is_checked("Cubicles: 4") and tab.texts(css("#equipment .total strong")) == ["£5,500"]
  expect year_totals(tab)[2] == "£8,399.00"
}

test "a swipe up from the charts scrolls, and the clock still follows the first lukewarm shower" {
  tab = open_on_touch_screen(390)
  expect stroke(tab, charts, 0.85, [(0.0, -100.0)]) > 50.0
  expect clock(tab) == "7:59" and tab.value(charts) == "59"
  tab.tap("Hot tank: 300 L")
  expect clock(tab) == "8:14"
}

test "a tap or a sideways drag sets a slider, and each is one step to undo" {
  tab = open_on_touch_screen(390)
  tab.tap(charts)
  expect clock(tab) == "8:30"
  _ = stroke(tab, charts, 0.5, [(-170.0, 10.0)])
  expect clock(tab) == "7:00"

  for step in ["The field", pipe] { tab.tap(step) }
  expect shows_flow(tab, 17)
  _ = stroke(tab, pipe, 0.5, [(175.0, 0.0)])
  expect shows_flow(tab, 30)
  for flow in [17, 14] {
    tab.tap("Undo")
    expect shows_flow(tab, flow)
  }
}
