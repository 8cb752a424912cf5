import test_tabs { open_tab }
import ../helpers { click_each }

with test_tabs

test "a section that's open stays open over a reload, and the page stays still" {
  tab = open_tab("/")
  tab.resize(1280, 720)
  expect not tab.is_visible("A good shower")
  click_each(tab, ["How it's worked out", "Washing-up sink: None"])
  tab.reload()
  expect tab.is_visible("A good shower")
  tab.click("Slow")
}

test "however often a section is folded, a reload leaves it as it was" {
  tab = open_tab("/")
  for is_open in [true, false, true] {
    tab.click("How it's worked out")
    tab.reload()
    expect tab.is_visible("A good shower") == is_open
  }

  tab.double_click("How it's worked out")
  expect tab.is_visible("A good shower")
  tab.reload()
  expect tab.is_visible("A good shower")
}

test "a section still folds if nothing can be saved" {
  tab = open_tab("/")
  tab.set_storage_full(true)
  for is_open in [true, false, true] {
    tab.click("How it's worked out")
    expect tab.is_visible("A good shower") == is_open
  }
}
