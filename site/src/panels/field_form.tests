import test_tabs { css, open_tab }

with test_tabs

test "the pipe's flow is explained with a bucket" {
  tab = open_tab("/")
  tab.click("The field")
  tab.type("Water pipe", "20")
  expect tab.texts(css("output")) == ["20 L/min"]
  expect tab.has_text(css("#bucket-test"), "in 30 seconds")
}
