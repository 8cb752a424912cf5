import test_tabs { css, open_tab, wait }
import ./helpers { clock }

with test_tabs

// Each wait runs a little over, so that the clock isn't read on the turn of a minute.
test "the morning plays from seven at three minutes a second, and waits while it's paused" {
  tab = open_tab("/")
  tab.click("Play the morning")
  wait(2200ms)
  tab.click("Pause")
  wait(5s)
  expect clock(tab) == "7:06"

  tab.click("Slow")
  tab.click("Play on")
  wait(3s)
  expect clock(tab) == "7:09"
}

test "it stops at ten, and can be played again" {
  tab = open_tab("/")
  tab.set_frame_rate(5)
  tab.click("Fast")
  tab.click("Play the morning")
  wait(25s)
  expect clock(tab) == "10:00"

  tab.click("Play the morning")
  expect clock(tab) == "7:00" and tab.is_visible("Pause")
}

test "a change to the shed redraws it, and the morning plays on" {
  tab = open_tab("/")
  tab.click("Play the morning")
  wait(1200ms)
  expect tab.count(css(".door")) == 2
  tab.click("Cubicles: 4")
  wait(1s)
  expect tab.count(css(".door")) == 4 and clock(tab) == "7:06"
}
