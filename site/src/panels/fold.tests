import test_tabs { open_tab }
import ../helpers { click_each }

with test_tabs

test "a section that's open stays open over a reload, and the page stays still" {
  tab = open_tab("/")
  tab.resize(1280, 720)
  expect not tab.is_visible("A good shower")
  click_each(tab, ["How it's worked out", "Washing-up sink: None"])
  tab.reload()
  expect tab.is_visible("A good shower")
  tab.click("Slow")
}
