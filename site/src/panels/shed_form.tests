import test_tabs { open_tab }

with test_tabs

test "an instant heater has no hot tank to choose" {
  tab = open_tab("/")
  expect not tab.is_disabled("Hot tank: 300 L")
  tab.click("Heater: LPG instant")
  expect tab.is_disabled("Hot tank: 300 L")
}
