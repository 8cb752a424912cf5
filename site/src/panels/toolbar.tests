import test_tabs { css, open_tab }
import ../helpers { click_each, copy_its_link, open_and_click }

with test_tabs

test "Undo and Redo step through the choices, and Start again can be undone too" {
  tab = open_tab("/")
  expect tab.is_disabled("Undo") and tab.is_disabled("Start again")
  click_each(tab, ["Cubicles: 3", "Timers: 5 min", "Undo"])
  expect tab.is_checked("Cubicles: 3") and tab.is_checked("Timers: None")

  click_each(tab, ["Redo", "Start again"])
  expect tab.is_checked("Cubicles: 2") and tab.is_disabled("Redo")
  tab.click("Undo")
  expect tab.is_checked("Cubicles: 3") and tab.is_checked("Timers: 5 min")
}

test "a link opens the design for the plumber, who can get his own back" {
  link = copy_its_link(open_and_click(["Cubicles: 4"]))
  plumber = open_tab("/", browser: "van")
  plumber.click("Cubicles: 1")
  plumber.visit(link)
  expect plumber.is_checked("Cubicles: 4")
  plumber.click("Undo")
  plumber.reload()
  expect plumber.is_checked("Cubicles: 1")
}

test "a damaged link changes nothing" {
  design = each(`{"shed":{"cubicles":9}}`, `{"field":{"pipe_flow":0}}`, `{"shed`)
  tab = open_tab("/?design={design}")
  expect tab.has_text(css(".toast"), "That link is damaged") and tab.is_disabled("Start again")
}
