import test_tabs { BoundingBox, BrowserTab, css, wait }
import ../helpers { clock, open_on_touch_screen, year_totals }

with test_tabs

const pipe = "Water pipe"
const charts = "Time of day"

// The figure that's shown, and where the knob is.
fn shows_flow(tab: BrowserTab, flow: Int) -> Bool {
  tab.texts(css("output")) == ["{flow} L/min"] and tab.value(pipe) == "{flow}"
}

// This leaves a finger room, and is clear of the drawing, which stays at the top of the window.
fn scroll_to_middle(tab: BrowserTab, control: BoundingBox) {
  tab.scroll_by(css("body"), 0.0, control.y - 500.0)
}

// Puts a finger `share` of the way along a slider, takes it through each of `moves`, which are
// pixels right and down from there, and lifts it. Returns how far the page scrolled meanwhile.
fn stroke(tab: BrowserTab, slider: Str, share: F64, moves: [(F64, F64)]) -> F64 {
  size = tab.bounding_box(slider)
  scroll_to_middle(tab, size)
  (x, y) = (size.width * share, size.height / 2.0)
  tab.finger_down(slider, x, y)
  began = tab.bounding_box(slider)
  for (right, down) in moves {
    tab.finger_move(slider, x + right, y + down + began.y - tab.bounding_box(slider).y)
  }

  tab.finger_up()
  began.y - tab.bounding_box(slider).y
}

test "a swipe up or down from the pipe's slider scrolls, and leaves the pipe alone" {
  set_time_limit(120s)
  tab = open_on_touch_screen(390)
  tab.tap("The field")
  for (share, down) in [(0.9, -100.0), (0.39, -100.0), (0.1, 100.0)] {
    expect stroke(tab, pipe, share, [(0.0, down)]) / -down > 0.5
    expect shows_flow(tab, 14) and tab.is_disabled("Undo")
  }

  tab.reload()
  tab.tap("The field")
  expect shows_flow(tab, 14)

  for step in ["The shed", "Find the best for my year"] { tab.tap(step) }
  wait(2s)
  expect tab.is_checked("Cubicles: 4") and tab.texts(css("#equipment .total strong")) == ["£5,500"]
  expect year_totals(tab)[2] == "£8,399.00"
}

test "a swipe up from the charts scrolls, and the clock still follows the first lukewarm shower" {
  tab = open_on_touch_screen(390)
  expect stroke(tab, charts, 0.85, [(0.0, -100.0)]) > 50.0
  expect clock(tab) == "7:59" and tab.value(charts) == "59"
  tab.tap("Hot tank: 300 L")
  expect clock(tab) == "8:14"
}

test "a tap or a sideways drag sets a slider, and each is one step to undo" {
  tab = open_on_touch_screen(390)
  tab.tap(charts)
  expect clock(tab) == "8:30"
  _ = stroke(tab, charts, 0.5, [(-170.0, 10.0)])
  expect clock(tab) == "7:00"

  for step in ["The field", pipe] { tab.tap(step) }
  expect shows_flow(tab, 17)
  _ = stroke(tab, pipe, 0.5, [(175.0, 0.0)])
  expect shows_flow(tab, 30)
  for flow in [17, 14] {
    tab.tap("Undo")
    expect shows_flow(tab, flow)
  }
}

test "after a swipe or a touch that's interrupted, the keys and the mouse still set a slider" {
  tab = open_on_touch_screen(390)
  tab.tap("The field")
  _ = stroke(tab, pipe, 0.9, [(0.0, -60.0)])
  tab.press_in(pipe, "right")
  expect shows_flow(tab, 15)

  tab.finger_down(pipe, 30.0, 12.0)
  tab.cancel_touch()
  expect shows_flow(tab, 15)
  tab.click(pipe)
  expect shows_flow(tab, 17)
}

// All that a change to the design or the clock would show in.
fn state(tab: BrowserTab) -> (Text?, Bool, Text) {
  (tab.stored(:local, "shower-block"), tab.is_disabled("Undo"), tab.texts(css(".transport"))[0])
}

// A finger may slip sideways as it lands, and then stray by nearly as much as it rises or falls.
test "no swipe that's more upright than level sets a slider, however crooked" {
  set_time_limit(120s)
  (slider, down) = (each(pipe, charts), each(-60.0, 60.0))
  tab = open_on_touch_screen(390)
  tab.tap("The field")
  before = (state(tab), tab.value(slider))
  swipes: List<List<(F64, F64)>> = [
    [(-56.0, down)],
    [(56.0, down)],
    [(-12.0, 0.0), (-12.0, down)],
    [(12.0, 0.0), (0.0, down)],
    [(0.0, down), (-60.0, down), (60.0, 0.0)],
  ]
  for share in [0.2, 0.8] {
    for moves in swipes {
      _ = stroke(tab, slider, share, moves)
      expect (state(tab), tab.value(slider)) == before
    }
  }
}

test "a swipe changes neither the design nor the clock, whichever control it starts on" {
  set_time_limit(120s)
  (form, part) = each(("The shed", ".forms"), ("The field", ".forms"), ("The shed", ".results"))
  tab = open_on_touch_screen(390)
  tab.tap(form)
  before = state(tab)
  controls = css("{part} :is(input, select, button, summary)")
  for at in 0..tab.bounding_boxes(controls).size {
    scroll_to_middle(tab, tab.bounding_boxes(controls)[at])
    (control, page) = (tab.bounding_boxes(controls)[at], tab.bounding_box(css("body")))
    (x, y) = (control.x + control.width * 0.8, control.y + control.height / 2.0 - page.y)
    tab.finger_down(css("body"), x, y)
    tab.finger_move(css("body"), x, y + if at % 2 == 0 { 40.0 } else { -40.0 })
    tab.finger_up()
    expect state(tab) == before
  }
}
