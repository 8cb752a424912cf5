import test_tabs { css, open_tab }
import ../helpers { open_and_click }

with test_tabs

test "the pipe's flow is explained with a bucket" {
  tab = open_tab("/")
  tab.click("The field")
  tab.type("Water pipe", "20")
  expect tab.texts(css("output")) == ["20 L/min"]
  expect tab.has_text(css("#bucket-test"), "in 30 seconds")
}

test "the starting field gives its bucket, its campers and each pace's times" {
  tab = open_and_click(["The field"])
  expect tab.has_text(css("#bucket-test"), "in 43 seconds") and tab.is_visible("20 campers in all")
  expect tab.texts(css("[name=pace] ~ span")) == ["Lazy", "Busy", "Rush"]
  expect tab.texts(css("[name=pace] ~ small")) == ["7:05–9:20", "7:10–8:45", "7:20–8:05"]
}
