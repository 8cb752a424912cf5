// These texts are what earlier versions really wrote, so they stay word for word.
import test_tabs { BrowserTab, css, open_tab }

with test_tabs

type Place = her_own | link_followed | link_already_open

// The test is run once for each place that a design can come from.
fn reopen_from_each_place(tab: BrowserTab, saved: Str) {
  match each(Place.all) {
    :her_own => tab.store(:local, "shower-block", saved)
    :link_followed => tab.visit("/?design={saved}")
    :link_already_open => tab.store(:session, "shower-block-link", saved)
  }

  tab.reload()
}

// This is how a design was saved and linked while rates were whole pence.
const with_whole_pence =
  `{"shed":{"cubicles":2,"head":"standard","timer":"untimed","heater":"immersion_3",`
    + `"hot_tank":"medium","cold_tank":"no_tank","sink":"single"},`
    + `"field":{"pipe_flow":14,"cable":"amps_63","hookups":5,"hookup":"amps_6","party":4,`
    + `"season":"summer","pace":"busy"},`
    + `"tariff":{"electricity":30,"lpg":9999,"water":210,"evening":50}}`

test "a design with rates in whole pence opens at those rates, wherever it was kept" {
  tab = open_tab("/")
  reopen_from_each_place(tab, with_whole_pence)
  expect tab.value("Electricity, pence a kWh") == "30" and tab.value("LPG, pence a kWh") == "9999"
  expect tab.value("Water, pence a m³") == "210" and tab.value("Evening, % of morning") == "50"
  expect tab.texts(css("#running-cost .total strong")) == ["£10.72"]
}

// This is how a design was saved and linked before it had a year.
const with_no_year =
  `{"shed":{"cubicles":2,"head":"standard","timer":"untimed","heater":"immersion_3",`
    + `"hot_tank":"medium","cold_tank":"no_tank","sink":"single"},`
    + `"field":{"pipe_flow":14,"cable":"amps_63","hookups":5,"hookup":"amps_6","party":4,`
    + `"season":"summer","pace":"busy"},`
    + `"tariff":{"stet_version":2,"electricity":24.50,"lpg":15.00,"water":210.00,"evening":50}}`

test "a design from before there were years opens with the starting one, wherever it was kept" {
  tab = open_tab("/")
  reopen_from_each_place(tab, with_no_year)
  expect tab.texts(css("#running-cost .total strong")) == ["£9.31"]
  expect tab.texts(css("#sheet-year dd")) == ["560 of 1,700", "£906.20", "£6,451.00"]
}

// This is how a design was saved and linked before it had a room heater.
const with_no_room_heater =
  `{"shed":{"cubicles":2,"head":"standard","timer":"untimed","heater":"immersion_3",`
    + `"hot_tank":"medium","cold_tank":"no_tank","sink":"single"},`
    + `"field":{"pipe_flow":14,"cable":"amps_63","hookups":5,"hookup":"amps_6","party":3,`
    + `"season":"easter","pace":"busy"},`
    + `"tariff":{"stet_version":2,"electricity":27.00,"lpg":15.00,"water":210.00,"evening":50},`
    + `"year":{"rows":[{"season":"easter","party":3,"pace":"busy","days":20},`
    + `{"season":"summer","party":4,"pace":"busy","days":60},`
    + `{"season":"autumn","party":2,"pace":"lazy","days":20}],"years_kept":5}}`

test "a design from before there were room heaters opens with none, wherever it was kept" {
  tab = open_tab("/")
  tab.click("Room heater: 2 kW")
  reopen_from_each_place(tab, with_no_room_heater)
  expect tab.is_checked("Room heater: None")
  expect tab.texts(css(".sheet .total strong")) == ["£1,920", "£9.71"]
  expect tab.texts(css("#year td:last-child"))[0] == "£9.71 (understated)"
  expect tab.texts(css("#sheet-year dd")) == ["560 of 1,700", "£971.60", "£6,778.00"]
}
