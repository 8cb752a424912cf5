import test_tabs { css, open_tab }

with test_tabs

test "she's told what the running cost overstates and leaves out" {
  tab = open_tab("/")
  tab.click("How it's worked out")
  expect tab.has_text(css(".assumptions"), "may bill more heat than a small heater could make")
  expect tab.has_text(css(".assumptions"), "an LPG heater's own electricity are left out")
  expect tab.has_text(css(".assumptions"), "aren't listed cost nothing, and prices never rise")
}
